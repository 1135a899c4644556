.review, .notes { display: grid; gap: 0.6rem; align-content: start }
.review :global(.sketch) { max-height: max(10rem, 100dvh - 30.5rem) }
.standing + .review :global(.sketch) { max-height: max(10rem, 100dvh - 32.75rem) }
.measures span { white-space: nowrap }
.measures { color: var(--muted-foreground); font-size: 0.875rem }
.measures strong { display: block; color: var(--kind); font-size: 1rem }
.standing { font-size: 0.9rem; font-weight: 600 }
.slips { margin: 0; padding: 0; list-style: none; font-size: 0.9rem }
.slips li { margin: 0 }
.key { color: var(--primary-text); font-size: 0.8rem }

/* The sketch goes beside the notes unless the window is wide and has the height for both. */
@container world (orientation: portrait) or (max-height: 38.75rem) {
  .review { grid-template-columns: 1fr 1fr; gap: 0.75rem }
  .notes { gap: 0.3rem; line-height: 1.3 }
}

@container cramped (width) {
  .review { grid-template-columns: 2fr 3fr; gap: 0.4rem }
  .notes, .measures, .measures strong, .slips, .key, .standing { font-size: 0.8rem; line-height: 1.15 }
}
