/* app.css says which layouts there are, and how much room the guide has in each. The heading and the
   footer are :global, since a review brings its own. */
.guide {
  z-index: 1;
  align-self: center;
  display: flex;
  flex-direction: column;
  gap: 0.75rem;
  min-height: var(--guide-height);
  max-height: calc(100% - var(--guide-clearance));
  overflow: auto;
  padding: 1.5rem;
  border-radius: 18px;
  outline: none;
  background: var(--paper);
  box-shadow: 0 12px 40px #252b4540;
  font-size: 1rem;
}

.guide :global(h2) { display: flex; align-items: baseline; justify-content: space-between; font-size: 1.65rem }
.guide :global(footer) { display: flex; gap: 0.5rem; margin-top: auto; padding-top: 0.25rem; position: sticky; bottom: 0 }
.guide :global(footer button) { flex: auto }
h2 small { font: 500 1rem var(--font-sans); color: var(--muted-foreground) }

@container low (width) {
  .guide { align-self: end; margin-bottom: 0.5rem; padding: 1rem }
}

/* Between routes it grows over the cliff when it needs more room, so that the ledges never move. */
@container upright (width) {
  .guide {
    position: absolute;
    inset: auto 0 0;
    gap: 0.3rem;
    padding: 0.8rem max(1rem, 50% - 16rem);
    border-radius: 18px 18px 0 0;
    font-size: 0.95rem;
  }

  .guide.mid-route { height: var(--guide-height); line-height: 1.15 }
  .guide :global(h2) { font-size: 1.35rem }
}

@container cramped (width) {
  .guide { gap: 0.2rem; padding: 0.4rem 0.5rem; font-size: 0.8rem; line-height: 1.15 }
  .guide :global(h2) { font-size: 1.05rem; line-height: 1.15 }
  .guide :global(footer) { gap: 0.25rem; padding-top: 0; background: var(--paper); box-shadow: 0 0.4rem var(--paper) }
  h2 small { font-size: 0.8rem }
  .eyebrow { font-size: 0.7rem; letter-spacing: 0; text-transform: none }
}
