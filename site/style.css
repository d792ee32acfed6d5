@import "stet/look";

@palette { color: #17705a; gray: warm }

:root {
  color-scheme: light;
  --font-heading: "Iowan Old Style", "Palatino Linotype", Palatino, Georgia, serif;
  --radius: 12px;
  --paper: #fbf5e4;
  --ink: #2b3a30;
  --faint-ink: #5d6657;
  --nectar: #f2b01e;
  --ember: #cf5530;
  --leaf: #2c8a66;
}

main {
  position: fixed;
  inset: 0;
  overflow: hidden;
  color: var(--ink);
  background: #b9d3a8;
}

#garden {
  display: block;
  width: 100%;
  height: 100%;
}
