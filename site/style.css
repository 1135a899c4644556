@import "stet/look";

@palette { color: #c8402e; gray: warm }

:root {
  color-scheme: light;
  --font-heading: "Iowan Old Style", "Palatino Linotype", Palatino, Georgia, "Liberation Serif", serif;
  --radius: 10px;
  --paper: #fdf8ee;
  --shaded-paper: #f3ebda;
  --ink: #252b45;
}

dialog { background: var(--paper) }
h1, h2, h3 { margin: 0; color: var(--ink); font-family: var(--font-heading) }
p { margin: 0; text-wrap: wrap }

.kind-tidy { --kind: #17766f }
.kind-tangled { --kind: #7a45a8 }
.kind-leaping { --kind: #a35f00 }

.world {
  --sun: #fff6dc;
  --far-range: #b4c3dc;
  --near-range: #93a8c4;
  --ledge: #f3e6cd;

  container: world / size;
  position: relative;
  height: 100dvh;
  overflow: clip;
  background: linear-gradient(#8fbfe3, #bcd9ec 35%, #fbe6c8 70%);
}

/* The way down is at sunset, as a reminder that the order has changed. */
.world.evening {
  --sun: #ffe0b0;
  --far-range: #b796bb;
  --near-range: #8f7fae;
  --ledge: #ffdcc0;

  background: linear-gradient(#b9a6d8, #f3b3ad 30%, #ffd49a 60%);
}

.world > header {
  position: absolute;
  z-index: 2;
  inset: 0 0 auto;
  display: flex;
  align-items: center;
  gap: 0.25rem;
  padding: 1rem 1.5rem;
  pointer-events: none;

  & button { color: var(--ink) }
  & > * { pointer-events: auto }
  & h1 { margin-right: auto; font-size: 1.75rem }
}

/* Beside the guide, the cliff always keeps a share of the width. */
.world > main {
  --guide-width: 23rem;

  display: grid;
  grid-template: 100% / minmax(0, 54rem) min(var(--guide-width), 62%);
  justify-content: center;
  height: 100%;
  padding-inline: 1.5rem;
}

.guide {
  z-index: 1;
  align-self: center;
  display: flex;
  flex-direction: column;
  gap: 0.75rem;
  min-height: 13rem;
  max-height: calc(100% - 8rem);
  overflow: auto;
  padding: 1.5rem;
  border-radius: 18px;
  outline: none;
  background: var(--paper);
  box-shadow: 0 12px 40px #252b4540;
  font-size: 1rem;

  & h2 { display: flex; align-items: baseline; justify-content: space-between; font-size: 1.65rem }
  & h2 small { font: 500 1rem var(--font-sans); color: var(--muted-foreground) }
  & footer { display: flex; gap: 0.5rem; margin-top: auto; padding-top: 0.25rem; position: sticky; bottom: 0 }
  & footer button { flex: auto; min-height: 2.75rem; font-size: 1rem }
}

.headline { display: grid; gap: 0.4rem }
.headline h2 { font-size: clamp(1.7rem, 5vw, 2.4rem); line-height: 1.1 }
.headline p { font-size: 1rem }

.eyebrow {
  color: var(--muted-foreground);
  font-size: 0.75rem;
  font-weight: 600;
  letter-spacing: 0.05em;
  text-transform: uppercase;
}

/* These limits are in rem, since large text needs as much care as a small window. */
@container world (max-height: 32.5rem) {
  .world > header { padding: 0.25rem 0.75rem }
  .world > header h1 { font-size: 1.1rem; pointer-events: none }
  .world > main { --guide-width: 20rem }
  .guide { align-self: end; max-height: calc(100% - 3.5rem); margin-bottom: 0.5rem; padding: 1rem }
}

/* On an upright screen the guide is a sheet below the cliff. Between routes it grows over the cliff
   when it needs more room, so that the ledges never move. */
@container world (orientation: portrait) {
  .world > header { padding: 0.25rem 0.5rem 0.25rem 1rem }
  .world > header h1 { font-size: 1.25rem }

  .world > main {
    --guide-height: 10.5rem;

    grid-template: 100% / 100%;
    padding: 2.5rem 0 var(--guide-height);
  }

  .guide {
    position: absolute;
    inset: auto 0 0;
    gap: 0.3rem;
    min-height: var(--guide-height);
    max-height: calc(100% - 3rem);
    margin: 0;
    padding: 0.8rem max(1rem, 50% - 16rem);
    border-radius: 18px 18px 0 0;
    font-size: 0.95rem;

    & h2 { font-size: 1.35rem }
  }

  .guide.mid-route { height: var(--guide-height); line-height: 1.15 }
}

/* A small phone has room for five buttons only if the title takes two lines. */
@container world (max-width: 26rem) {
  .world > header { gap: 0; padding-inline: 0.75rem 0.125rem }
  .world > header h1 { font-size: 1.1rem; line-height: 1; text-wrap: balance }
}

/* Any narrower, and it has no room for the title. */
@container world (width < 20rem) {
  .world > header { justify-content: end; padding-inline: 0.125rem }
  .world > header h1 { position: absolute; width: 1px; height: 1px; overflow: clip; clip-path: inset(50%) }
  .world > header > button { flex: 0 1 2.75rem; min-width: 0; padding-inline: 0 }
}

/* Where the guide is cramped, its words close up, so that the cliff needn't. */
@container world (width < 20rem) or (height < 18rem)
  or ((width < 32rem) and ((height < 24rem) or (orientation: landscape))) {
  /* A cliff of 156 pixels has targets of 24 by 18. */
  .world > main { --guide-height: clamp(6rem, 100cqh - 2.5rem - 156px, 8.5rem) }

  .guide {
    gap: 0.2rem;
    min-height: var(--guide-height);
    padding: 0.4rem 0.5rem;
    font-size: 0.8rem;
    line-height: 1.15;

    & .eyebrow { font-size: 0.7rem; letter-spacing: 0; text-transform: none }
    & h2 { font-size: 1.05rem; line-height: 1.15 }
    & h2 small { font-size: 0.8rem }
    & footer { gap: 0.25rem; padding-top: 0; background: var(--paper); box-shadow: 0 0.4rem var(--paper) }
    & div.review { grid-template-columns: 2fr 3fr; gap: 0.4rem }
    & :is(.notes, .notes *, p.standing) { font-size: 0.8rem; line-height: 1.15 }
  }

  .world main footer button { min-height: 2.25rem; padding: 0 0.3rem; font-size: 0.85rem; white-space: normal }
  .world .paper footer { gap: 0.25rem; padding-block: 0.3rem }
  .world dialog { padding: 0.6rem; font-size: 0.85rem }
}

@container world (width < 32rem) and (orientation: landscape) {
  .world > main { grid-template-columns: 1fr 58%; padding: 2.5rem 0.25rem 0 }
  .guide { max-height: calc(100% - 1rem) }
}
