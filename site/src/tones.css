.legend { padding-block: 0.3rem; border-top: 1px solid var(--rule) }
.legend small:not(:first-child) { text-align: center }
small { color: var(--muted-foreground); font-size: 0.78rem }

.tone { border-top: 1px solid var(--rule) }
.tone-main { --tone: #f5b85c }
.tone-first { --tone: #6fc9e6 }
.tone-second { --tone: #c7a4f5 }

.line { display: flex; justify-content: space-between; align-items: baseline; gap: 0.4rem; white-space: nowrap }
.name { display: block; width: 100%; padding: 2px 0; cursor: pointer }
.name:hover { filter: brightness(1.2) }
.name b { color: var(--tone) }

.chart { display: block; width: 100% }
.cursor { fill: #ffffff14 }
.axis { stroke: #ffffff26 }
.shift { fill: currentColor; opacity: 0.85 }
.helps { color: var(--good) }
.harms { color: var(--bad) }
.harmless { color: #8a8076 }

/* A harmful column is hollow too, for people who can't tell red from green. */
.shift.harms { fill-opacity: 0.2; stroke: currentColor }
.chart text { fill: var(--foreground); font-size: 12px; text-anchor: middle; translate: 0 -7px }
.chart .below { translate: 0 16px }

.track { position: relative; height: 12px; margin-block: 6px 4px; border-radius: 6px; background: #ffffff14 }
.allowance, .needle { position: absolute; left: 50%; translate: -50% }
.allowance { height: 100%; background: #86d9a040; border-inline: 1px solid var(--good) }
.needle {
  inset-block: -4px;
  width: 4px;
  border-radius: 2px;
  background: var(--tone);
  box-shadow: 0 0 8px var(--tone);
  transition: left 0.12s;
}
.true { --tone: var(--good); color: var(--good) }

/* Forced colors remove backgrounds, unless they're the theme's, and leave drawings as they are. */
@media (forced-colors: active) {
  .track { padding-block: 5px; border-radius: 0; background: CanvasText content-box }
  .allowance { top: 0; background: Highlight }
  .needle { background: CanvasText; outline: 2px solid Canvas }

  .chart text { fill: CanvasText }
  .cursor { fill: CanvasText; opacity: 0.08 }
  .shift { fill: color-mix(in srgb, currentColor 60%, CanvasText); opacity: 1 }
  .shift.harms { stroke: color-mix(in srgb, currentColor 60%, CanvasText) }
}

@media (width < 62rem) {
  .aside { display: none }
  .line { flex-wrap: wrap; gap: 0 0.4rem; font-size: 0.78rem }
  small { font-size: 0.72rem }
}

@media (width < 36rem) {
  .legend { padding-block: 0.1rem }
  .legend, .legend small, .line, .line small { line-height: 1.2 }

  /* The figure has a strip of its own above the columns. Its size is in the chart's units, which
     shrink with the screen, so it takes more of them on a narrower one. */
  .chart { margin-top: 1.1rem; overflow: visible }
  .chart text, .chart .below { font-size: calc(46px - 4.5vw); translate: 0 -34px }

  /* The pitch goes beside the picture, since there's no room for it beside the name. */
  .name { display: grid; grid-template-columns: 3.5rem minmax(0, 1fr); align-items: center }
  .name .line { display: contents }
  .name b { grid-column: 1 / -1; white-space: normal }
}
