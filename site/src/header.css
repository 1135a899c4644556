/* It's as wide for every pace, so that nothing moves under her finger. */
.pace-button { flex-direction: column; gap: 0; min-width: 3.6rem; padding: 0; line-height: 1.1 }
.pace-button small { color: inherit; font-size: 0.7rem; font-weight: 400 }
