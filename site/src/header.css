header {
  position: absolute;
  z-index: 2;
  inset: 0 0 auto;
  display: flex;
  align-items: center;
  gap: 0.25rem;
  padding: 1rem 1.5rem;
  pointer-events: none;
}

header > * { pointer-events: auto }
h1 { margin-right: auto; font-size: 1.75rem }
button { color: var(--ink) }

.pace-control { position: relative; display: grid }

/* It's as wide for every pace, so that nothing moves under her finger. */
.pace-button { flex-direction: column; gap: 0; min-width: 3.6rem; padding: 0; line-height: 1.1 }
.pace-button:not(:hover) { background: #ffffff50 }
.pace-button small { color: inherit; font-size: 0.7rem; font-weight: 400 }

.pace-note {
  position: absolute;
  top: 100%;
  right: -1.75rem;
  padding: 0 0.35rem;
  border-radius: 6px;
  background: var(--ink);
  color: var(--paper);
  font-size: 0.72rem;
  white-space: nowrap;
  pointer-events: none;
}

/* app.css says which layouts there are. */
@container short (width) {
  h1 { pointer-events: none }
}

@container low (width) {
  header { padding: 0.25rem 0.75rem }
  h1 { font-size: 1.1rem }
}

@container upright (width) {
  header { padding: 0.25rem 0.5rem 0.25rem 1rem }
  h1 { font-size: 1.25rem }
}

/* In either of those, a small phone has room for five buttons only if the title takes two lines. */
@container world (20rem <= width <= 26rem) {
  header { gap: 0; padding-inline: 0.75rem 0.125rem }
  h1 { font-size: 1.1rem; line-height: 1; text-wrap: balance }
}

/* Any narrower, and it has no room for the title. */
@container world (width < 20rem) {
  header { justify-content: end; gap: 0; padding-inline: 0.125rem }
  header > button { flex: 0 1 2.75rem; min-width: 0; padding-inline: 0 }
  h1 { position: absolute; width: 1px; height: 1px; overflow: clip; clip-path: inset(50%) }
}
