.help { display: grid; gap: 0.8rem; font-size: 0.95rem }
.examples { display: grid; grid-template-columns: repeat(3, 1fr); gap: 0.6rem }

h2 { outline: none; font-size: 1.65rem }
figure { margin: 0 }
figcaption { margin-top: 0.25rem; font-size: 0.8rem; text-align: center }
strong { display: block; color: var(--kind); font-size: 0.95rem }
