svg {
  display: block;
  width: 100%;
  height: 100%;
  overflow: visible;
  user-select: none;
  touch-action: manipulation;
  -webkit-tap-highlight-color: transparent;
}

.scene :global(.ledge), .goal { cursor: pointer }

.shows-hover :global(.ledge:hover) { --ledge: #fff }
.shows-cursor :global(.ledge:focus-visible) { --cursor: #fff }

.reach { fill: transparent }
.sign { fill: var(--primary); stroke: #fff; stroke-width: 3 }
.goal { outline: none }
.goal:focus-visible .sign { stroke: var(--ink); stroke-width: 5 }
.goal text { fill: #fff; font-size: 22px; font-weight: 700; text-anchor: middle }

.rope { stroke: #ffd95e; stroke-width: 3; transform-origin: 0 6px; animation: pay-out 700ms }
.falling { transform: translate(-26px, 88px) rotate(52deg); animation: fall 700ms }
.swinging { animation: swing 2.4s 500ms ease-in-out infinite }
.teetering { animation: teeter 900ms 280ms ease-out }
.cheering { animation: cheer 420ms 400ms 3 }

@keyframes pay-out {
  0% { transform: scaleY(0); animation-timing-function: ease-in }
  60% { transform: scaleY(1.3) }
}

@keyframes fall {
  0% { transform: translate(0, 0) rotate(0); animation-timing-function: ease-in }
  60% { transform: translate(-30px, 100px) rotate(70deg) }
}

@keyframes swing { 25% { transform: rotate(9deg) } 75% { transform: rotate(-9deg) } }
@keyframes cheer { 50% { transform: translateY(-16px) } }

@keyframes teeter {
  20% { transform: rotate(13deg) }
  50% { transform: rotate(-9deg) }
  75% { transform: rotate(4deg) }
}

@media (prefers-reduced-motion: reduce) {
  .rope, .falling, .swinging, .teetering, .cheering { animation: none }
}
