@import "stet/look";

@palette { color: #c8402e; gray: warm }

:root {
  color-scheme: light;
  --font-heading: "Iowan Old Style", "Palatino Linotype", Palatino, Georgia, "Liberation Serif", serif;
  --radius: 10px;
  --ledge: #f3e6cd;
}

.world {
  --sun: #fff6dc;
  --far-range: #b4c3dc;
  --near-range: #93a8c4;

  position: relative;
  height: 100dvh;
  overflow: clip;
  background: linear-gradient(#8fbfe3, #cfe0ea 40%, #fbe6c8 70%);
}

.scene { width: 100%; height: 100%; overflow: visible }
