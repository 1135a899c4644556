.desk { position: absolute; inset: 4.25rem 0 0; overflow: auto; padding: 0 0.5rem }

.paper {
  --background: var(--paper);

  display: grid;
  grid-template-columns: 100%;
  gap: 1.6rem;
  max-width: 54rem;
  margin: 0 auto 2rem;
  padding: clamp(1rem, 4vw, 2.25rem);
  padding-bottom: 0;
  border-radius: 18px;
  outline: none;
  background: var(--paper);
  box-shadow: 0 20px 30px -10px #252b4560;
}

.paper > .eyebrow { margin-bottom: -1.2rem }

/* A card and the logbook bring their own sections, which all look alike on paper. */
.paper :global(section) { display: grid; grid-template-columns: 100%; gap: 0.75rem }
.paper :global(h3) { display: flex; flex-wrap: wrap; align-items: baseline; gap: 0 0.6rem; font-size: 1.25rem }
.paper :global(h3 small) { color: var(--muted-foreground); font: 400 0.85rem var(--font-sans) }

footer {
  position: sticky;
  bottom: 0;
  display: flex;
  flex-wrap: wrap;
  gap: 0.5rem;
  padding: 0.75rem 0;
  border-top: 1px solid #e2d7bf;
  background: var(--paper);
}

/* app.css says which layouts there are. These two have a smaller header. */
@container low (width) { .desk { top: 3rem } }
@container upright (width) { .desk { top: 3rem } }

@container cramped (width) {
  footer { gap: 0.25rem; padding-block: 0.3rem }
}
