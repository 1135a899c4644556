/* A window has exactly one of three layouts:

     wide      It's wider than it's tall, and the guide is beside the middle of the cliff.
     low       The same, but short, so the header shrinks and the guide goes to the bottom.
     upright   It's at least as tall as it's wide, and the guide is a sheet below the cliff.

   A low or an upright window may also be:

     short     The header may lie over the cliff. Every low window is short.
     cramped   The words and buttons close up, so that the cliff needn't.

   The queries here choose among those words, and give them to .world as its container's names. So
   any sheet can write `@container upright (width)`, where the test of the width is always true.
   In each sheet, the rules outside a query are for a wide window, and the cramped ones come last.

   The limits are in rem, since large text needs as much care as a small window. */
.window { container: window / size; height: 100dvh }

.world {
  --layout: wide;
  --height: tall;
  --room: roomy;

  container: world var(--layout) var(--height) var(--room) / size;
}

@container window (height <= 32.5rem) {
  .world { --height: short }
  @container window (orientation: landscape) { .world { --layout: low } }
}

@container window (orientation: portrait) { .world { --layout: upright } }

@container window (width < 20rem) or (height < 18rem)
  or ((width < 32rem) and ((height < 24rem) or (orientation: landscape))) {
  .world { --room: cramped }
}

.world {
  --sun: #fff6dc;
  --far-range: #b4c3dc;
  --near-range: #93a8c4;
  --ledge: #f3e6cd;

  position: relative;
  height: 100%;
  overflow: clip;
  background: linear-gradient(#8fbfe3, #bcd9ec 35%, #fbe6c8 70%);
}

/* The way down is at sunset, as a reminder that the order has changed. */
.world.evening {
  --sun: #ffe0b0;
  --far-range: #b796bb;
  --near-range: #8f7fae;
  --ledge: #ffdcc0;

  background: linear-gradient(#b9a6d8, #f3b3ad 30%, #ffd49a 60%);
}

/* This shares the room between the cliff and the guide. The guide is at least --guide-height tall,
   and may grow until it leaves just --guide-clearance. Beside it, the cliff always keeps a share of
   the width. */
main {
  --guide-width: 23rem;
  --guide-height: 13rem;
  --guide-clearance: 8rem;

  display: grid;
  grid-template: 100% / minmax(0, 54rem) min(var(--guide-width), 62%);
  justify-content: center;
  height: 100%;
  padding-inline: 1.5rem;
}

@container low (width >= 32rem) {
  main { --guide-width: 20rem; --guide-clearance: 3.5rem }
}

@container low (width < 32rem) {
  main { --guide-clearance: 1rem; grid-template-columns: 1fr 58%; padding: 2.5rem 0.25rem 0 }
}

@container upright (width) {
  main {
    --guide-height: 10.5rem;
    --guide-clearance: 3rem;

    grid-template: 100% / 100%;
    padding: 2.5rem 0 var(--guide-height);
  }
}

/* A cliff of 156 pixels has targets of 24 by 18. */
@container cramped (width) {
  main { --guide-height: clamp(6rem, 100cqh - 2.5rem - 156px, 8.5rem) }
}
