.score { display: flex; gap: 0.75rem; margin: 0 }
.score > div { flex: 1; padding: 0.6rem 0.9rem; border-radius: 10px; background: var(--shaded-paper) }

dt { color: var(--kind, var(--muted-foreground)); font-size: 0.85rem; font-weight: 600 }
dd { margin: 0; color: var(--ink); font: 700 2rem / 1.2 var(--font-heading) }
