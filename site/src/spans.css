.spans { display: grid; grid-template-columns: 3fr 2fr; gap: clamp(0.75rem, 4vw, 2.5rem) }
.range { display: grid; grid-template-rows: 1fr auto; gap: 0.25rem; margin: 0; text-align: center }

dl { display: flex; gap: 0; margin: 0 }
dl > div { display: flex; flex: 1; flex-direction: column-reverse; min-width: 0 }
dt { padding-top: 0.3rem; border-top: 2px solid var(--ink); color: var(--kind); font-weight: 600 }
dd { margin: 0 }
strong { color: var(--ink); font: 700 2rem / 1.2 var(--font-heading) }

.peak { display: block; width: 100%; transform-origin: bottom; animation: rise 700ms ease-out }
.slope { fill: var(--kind) }
.snow { fill: #fff; opacity: 0.8 }
.shade { fill: var(--ink); opacity: 0.25 }

@keyframes rise { from { transform: scaleY(0) } }

@media (prefers-reduced-motion: reduce) {
  .peak { animation: none }
}
