.building { stroke: var(--ink); stroke-width: 1.2; stroke-linejoin: round; stroke-linecap: round; }
.shadow { fill: #23401f30; stroke: none; pointer-events: none; }

.plaster { fill: #fff1d6; }
.white { fill: #fffdf8; }
.glass { fill: #cdeaf5; }
.timber { fill: #b07d4f; }
.brick { fill: #cf7358; }
.slate { fill: #5d6678; }
.red { fill: #dd5444; }
.gold { fill: #f2bd4b; }
.green { fill: #5a9e4b; }
.teal { fill: #2fa39a; }
.blue { fill: #4a7fc4; }
.purple { fill: #9468c4; }
.pink { fill: #f08db4; }

.cottage { stroke: #6b5d48; stroke-width: 0.9; }
.variety-0 .roof { fill: #d08a6a; }
.variety-1 .roof { fill: #8d99a8; }
.variety-2 .roof { fill: #d6b36b; }
