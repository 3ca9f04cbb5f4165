@import "stet/look";

@palette { color: #c4432f; gray: warm }

:root {
  --ink: #37302b;
  --paper: #fffaf0;
  --line: #e6dcc6;
  --font-heading: "Iowan Old Style", "Palatino Linotype", Palatino, Georgia, serif;
  --font-size: 15px;
  --radius: 10px;
}
