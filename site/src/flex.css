svg { display: block; width: 100%; height: 2.3rem; fill: var(--tone) }
.other-end { opacity: 0.16 }

@media (forced-colors: active) {
  svg { fill: color-mix(in srgb, var(--tone) 60%, CanvasText) }
}

@media (width < 36rem) {
  svg { height: 1.3rem }
}
