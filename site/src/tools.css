.tools { display: grid; gap: 0.4rem; padding-block: 0.6rem }
.history, .retreat { display: flex; flex-wrap: wrap; justify-content: space-between }

.advice { display: grid; gap: 0.4rem; padding: 0.75rem; border-radius: 10px; background: #ffffff0a }
h3 { font-size: 1.1rem }

/* The words always have room for two lines, so that the buttons stay under the pointer. */
p { min-height: 2lh; color: var(--muted-foreground); font-size: 0.82rem }

#search { font-size: 0.78rem; line-height: 1.2; color: var(--foreground) }
.retreat { gap: 0.25rem }
.retreat button { flex: auto; padding-inline: 0.4rem }
.retreat [aria-pressed="true"] { background: var(--pressed); color: var(--pressed-text) }

.stage-stuck h3 { color: var(--bad) }
.stage-tuned, .stage-finished { background: #86d9a01a; color: var(--good) }
.next { background: var(--good); color: #0e2415 }

@media (width < 62rem) {
  .tools { order: 1; padding-inline: 0.6rem }
}

/* The buttons come before the words, so that they're on a phone's first screen. */
@media (width < 36rem) {
  .tools { grid-template-columns: repeat(2, minmax(0, 1fr)); row-gap: 0.15rem; padding-top: 0.2rem }
  .advice { display: contents }
  .advice button { padding-inline: 0.25rem; font-size: 0.85rem; line-height: 1.1; white-space: normal }
  .advice > div { order: 1; padding: 0.4rem 0.75rem; border-radius: inherit; background: inherit }
  .advice > div, .history, .retreat, #search { grid-column: 1 / -1 }
  .retreat { gap: 0.4rem }
  .retreat button { flex: 1 }
  #search { min-height: 1lh; font-size: 0.72rem; text-align: center }
}
