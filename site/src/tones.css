.legend { padding-block: 0.3rem; border-top: 1px solid var(--rule) }
.legend small:not(:first-child) { text-align: center }
small { color: var(--muted-foreground); font-size: 0.78rem }

.tone { border-top: 1px solid var(--rule) }
.tone-main { --tone: #f5b85c }
.tone-first { --tone: #6fc9e6 }
.tone-second { --tone: #c7a4f5 }

.line { display: flex; justify-content: space-between; align-items: baseline; gap: 0.4rem; white-space: nowrap }
.name { display: block; width: 100%; padding: 2px 0; cursor: pointer }
.name:hover { filter: brightness(1.2) }
.name b { color: var(--tone) }

.chart { display: block; width: 100% }
.cursor { fill: #ffffff14 }
.axis { stroke: #ffffff26 }
.shift { fill: currentColor; opacity: 0.85 }
.helps { color: var(--good) }
.harms { color: var(--bad) }
.harmless { color: #8a8076 }

/* A harmful column is hollow too, for people who can't tell red from green. */
.shift.harms { fill-opacity: 0.2; stroke: currentColor }
.chart text { fill: var(--foreground); font-size: 12px; text-anchor: middle }

.track { position: relative; height: 12px; margin-block: 6px 4px; border-radius: 6px; background: #ffffff14 }
.allowance, .needle { position: absolute; left: 50%; translate: -50% }
.allowance { height: 100%; background: #86d9a040; border-inline: 1px solid var(--good) }
.needle {
  inset-block: -4px;
  width: 4px;
  border-radius: 2px;
  background: var(--tone);
  box-shadow: 0 0 8px var(--tone);
  transition: left 0.12s;
}
.true { --tone: var(--good); color: var(--good) }

@media (width < 62rem) {
  .aside { display: none }
  .line { flex-wrap: wrap; gap: 0 0.4rem; font-size: 0.78rem }
  small { font-size: 0.72rem }
}

@media (width < 36rem) {
  .chart text { font-size: 20px }
}
