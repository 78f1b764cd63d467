svg { display: block; width: 100%; user-select: none; touch-action: none; cursor: pointer }

.wood { stroke: #f3b57e; stroke-width: 1.2; stroke-linejoin: round }
.grain { fill: none; stroke: #4a1a08; stroke-opacity: 0.2; stroke-width: 1 }
.grain:nth-child(3n) { stroke-opacity: 0.12; stroke-width: 4 }
.limit { fill: none; stroke: #ffe9cf; stroke-opacity: 0.7; stroke-dasharray: 3 6 }
.limit-label { fill: #2b0e03; font-size: 13px }

.steel { fill: #6f7b84; stroke: #c7d2da; stroke-width: 1.2; stroke-linejoin: round }
.cutting .steel { fill: #98a6b0; stroke: white }
.handle { fill: #4b3222; stroke: #7b5a40 }
.rivet { fill: var(--brass) }

.curl {
  fill: none;
  stroke: #f6c48f;
  stroke-width: 3;
  stroke-linecap: round;
  opacity: 0;
  animation: fall 0.9s ease-in;
}
@keyframes fall {
  0%, 60% { opacity: 1 }
  100% { translate: var(--drift) 90px; rotate: var(--spin) }
}
