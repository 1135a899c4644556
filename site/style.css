/* What the whole page shares. Each view's own rules are beside it in src/, and src/app.css has the
   layouts that they all go by. */
@import "stet/look";

@palette { color: #c8402e; gray: warm }

:root {
  color-scheme: light;
  --font-heading: "Iowan Old Style", "Palatino Linotype", Palatino, Georgia, "Liberation Serif", serif;
  --radius: 10px;
  --paper: #fdf8ee;
  --shaded-paper: #f3ebda;
  --ink: #252b45;
}

dialog { background: var(--paper) }
h1, h2, h3 { margin: 0; color: var(--ink); font-family: var(--font-heading) }
p { margin: 0; text-wrap: wrap }

.kind-tidy { --kind: #17766f }
.kind-tangled { --kind: #7a45a8 }
.kind-leaping { --kind: #a35f00 }

.headline { display: grid; gap: 0.4rem }
.headline h2 { font-size: clamp(1.7rem, 5vw, 2.4rem); line-height: 1.1 }
.headline p { font-size: 1rem }

.eyebrow {
  color: var(--muted-foreground);
  font-size: 0.75rem;
  font-weight: 600;
  letter-spacing: 0.05em;
  text-transform: uppercase;
}

/* The buttons at the foot of the guide or of a sheet. A dialog isn't in main, and keeps its own. */
main footer button { min-height: 2.75rem; font-size: 1rem }

@container cramped (width) {
  main footer button { min-height: 2.25rem; padding: 0 0.3rem; font-size: 0.85rem; white-space: normal }
  dialog { padding: 0.6rem; font-size: 0.85rem }
}
