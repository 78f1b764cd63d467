svg { display: block; width: 100%; user-select: none; touch-action: none; cursor: pointer }

/* It stays put if the advice beside it needs another line. */
svg { align-self: start }

.wood { stroke: #f3b57e; stroke-width: 1.2; stroke-linejoin: round }
.grain { fill: none; stroke: #4a1a08; stroke-opacity: 0.2; stroke-width: 1 }
.grain:nth-child(3n) { stroke-opacity: 0.12; stroke-width: 4 }
.limit { fill: none; stroke: #ffe9cf; stroke-opacity: 0.7; stroke-dasharray: 3 6 }
.limit-label { fill: #2b0e03; font-size: 13px }
.hint { fill: #fff3e2; font: italic 21px var(--font-heading); text-anchor: middle }
#suggestion { fill: var(--good); stroke: #12301c; stroke-width: 1.5; stroke-linejoin: round }

.steel { fill: #6f7b84; stroke: #c7d2da; stroke-width: 1.2; stroke-linejoin: round }
.cutting .steel { fill: #98a6b0; stroke: white }
.handle { fill: #4b3222; stroke: #7b5a40 }
.rivet { fill: var(--brass) }

.mallet { pointer-events: none }
.mallet line { stroke: #d8b98a; stroke-width: 5; stroke-linecap: round }
.mallet circle { fill: #4b93a8 }
.mallet path { fill: none; stroke: #9bd3e2; stroke-opacity: 0.6 }
.swinging { animation: rebound 0.3s ease-out }
@keyframes rebound { from { translate: 0 20px } }

.curl {
  pointer-events: none;
  fill: none;
  stroke: #f6c48f;
  stroke-width: 3;
  stroke-linecap: round;
  opacity: 0;
  animation: fall 0.9s ease-in;
}
@keyframes fall {
  0%, 60% { opacity: 1 }
  100% { translate: var(--drift) 90px; rotate: var(--spin) }
}

@media (width < 62rem) {
  svg { width: calc(100% - 1.2rem); margin-inline: auto }
}

@media (width < 36rem) {
  .hint { font-size: 26px }
  .limit-label { font-size: 20px }
}
