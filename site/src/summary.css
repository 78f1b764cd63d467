.summary { display: grid; gap: 0.7rem }
.summary small { display: block; font: 0.8rem var(--font-sans); color: var(--muted-foreground); letter-spacing: 0 }
.summary h2 { font-size: 3rem; line-height: 1 }
.summary b { font-size: 1.35rem }
.summary.tuned b { color: var(--good) }
.summary em { color: var(--bad); font-style: normal }
.summary-end { display: grid; gap: 0.4rem }
.listen { display: flex; gap: 0.4rem }

/* Its height is fixed, so that the bar doesn't move under the scraper as the words change. */
#outlook { height: 3lh; font-size: 0.85rem; line-height: 1.25 }
.on-course { color: var(--good) }
.off-course { color: var(--bad) }

@media (width < 62rem) {
  .summary { grid-template-columns: auto auto 1fr; gap: 0.5rem 0.9rem; padding: 0.6rem 0.6rem 0; font-size: 0.8rem }
  .summary small { font-size: 0.7rem }
  .summary h2 { font-size: 1.7rem }
  .summary b { font-size: 1rem }
  .summary-end { grid-column: 1 / -1; grid-template-columns: auto 1fr; gap: 0.6rem; align-items: center }
  .listen { order: -1 }
  #outlook { height: 1lh; align-content: center }
}

@media (width < 36rem) {
  .summary { row-gap: 0.1rem; padding-top: 0.3rem }
  #outlook { height: 3lh; font-size: 0.75rem; line-height: 1.1 }
}

@media (width < 22rem) {
  #outlook { height: 4lh }
}
