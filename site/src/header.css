.pace-control { position: relative; display: grid }

/* It's as wide for every pace, so that nothing moves under her finger. */
.pace-button { flex-direction: column; gap: 0; min-width: 3.6rem; padding: 0; line-height: 1.1 }
.pace-button:not(:hover) { background: #ffffff50 }
.pace-button small { color: inherit; font-size: 0.7rem; font-weight: 400 }

.pace-note {
  position: absolute;
  top: 100%;
  right: -1.75rem;
  padding: 0 0.35rem;
  border-radius: 6px;
  background: var(--ink);
  color: var(--paper);
  font-size: 0.72rem;
  white-space: nowrap;
  pointer-events: none;
}
