.tunes { display: grid; gap: 0.4rem }
button { justify-content: start }
button[aria-pressed="true"] { background: var(--pressed); color: var(--pressed-text) }
label { margin-top: 0.2rem; font-weight: normal }
