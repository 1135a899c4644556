.rounds { display: grid; grid-template-columns: repeat(auto-fill, minmax(6.2rem, 1fr)); gap: 1rem 0.6rem }
.round { display: grid; gap: 0.4rem; text-align: center }

h4 { margin: 0; font-size: 0.85rem }
h4 .eyebrow { display: block }
figure { margin: 0 }
figcaption { margin-top: 0.1rem; color: var(--muted-foreground); font-size: 0.75rem }
.fell { --shaded-paper: #fadfd5 }
.fell figcaption { color: var(--primary-text); font-weight: 600 }

.pace {
  margin-top: 0.3rem;
  padding: 0.2rem 0.7rem;
  border-radius: 1rem;
  background: var(--shaded-paper);
  font: 600 0.85rem var(--font-sans);
}
