.tunes { display: grid; gap: 0.4rem }
button { justify-content: start }
button[aria-pressed="true"] { background: #f2c06b26; color: var(--brass) }
label { margin-top: 0.2rem; font-weight: normal }
