@import "stet/look";

@palette { color: #c4432f; gray: warm }

:root {
  --ink: #37302b;
  --paper: #fffaf0;
  --line: #e6dcc6;
  --font-heading: "Iowan Old Style", "Palatino Linotype", Palatino, Georgia, serif;
  --font-size: 15px;
  --radius: 10px;
}

/* What's scrolled into view stays clear of a visit's banner. */
:root:has(#visit) { scroll-padding-top: 52px; }

h1, h2, h3, p { margin: 0; }
h2 { font-family: var(--font-heading); }

/* Each rider has the same colors wherever they're drawn or named. */
.rider-mama { --shirt: #dd5444; --skin: #b9794e; --hair: #33231d; }
.rider-theo { --shirt: #2fa39a; --skin: #d39a6c; --hair: #3d2a20; }
.rider-bea { --shirt: #9468c4; --skin: #c98a5c; --hair: #33231d; }
.rider-otto { --shirt: #eea92b; --skin: #e8b68b; --hair: #a5532a; }
.rider-juno { --shirt: #5a9e4b; --skin: #dba578; --hair: #6b3d22; }
.rider-pip { --shirt: #f08db4; --skin: #dba578; --hair: #6b3d22; }
.rider-papa { --shirt: #4a7fc4; --skin: #f2c7a1; --hair: #a5532a; }
