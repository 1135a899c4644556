.hopper {
  --hop-time: 440ms;

  pointer-events: none;
  transition: transform var(--hop-time) cubic-bezier(0.3, 0.1, 0.6, 1);
  animation: appear 400ms;
}

.hopper:has(:global(.climber)) { --hop-time: 280ms }

.facing-left { transform: scaleX(-1) }
.hopping { --tilt: -20deg; animation: hop var(--hop-time) linear, land 220ms var(--hop-time) }
.dropping { --tilt: 14deg }
.hopping :global(.fore) { animation: tuck var(--hop-time) }
.hopping :global(.hind) { animation: kick var(--hop-time) }
.hopping :global(.leg) { transform-box: fill-box; transform-origin: top }

@keyframes appear { from { opacity: 0 } }
@keyframes land { 40% { transform: scale(1.06, 0.9) } }
@keyframes tuck { 40% { transform: rotate(-60deg) } }
@keyframes kick { 40% { transform: rotate(50deg) } }

@keyframes hop {
  25% { transform: translateY(-28px) rotate(var(--tilt)) }
  50% { transform: translateY(-40px) rotate(calc(var(--tilt) / 2)) }
  75% { transform: translateY(-28px) }
}

@media (prefers-reduced-motion: reduce) {
  .hopper { transition: none }
  .hopping, .hopping :global(.leg) { animation: none }
}
