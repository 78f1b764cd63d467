@import "stet/look";

@palette { color: #e9a94f; gray: warm }

:root {
  --font-heading: "Iowan Old Style", "Palatino Linotype", Palatino, Georgia, serif;
  --brass: #f2c06b;
  --good: #86d9a0;
  --bad: #e0785f;
  --rule: #ffffff14;
  --pressed: #f2c06b26;
  --pressed-text: var(--brass);
}

/* The look keeps forced colors off a pressed button, so it has to ask for the theme's own. */
@media (forced-colors: active) {
  :root { --pressed: Highlight; --pressed-text: HighlightText }
}

html { background: #16110e }
body { background: radial-gradient(70rem 34rem at 50% 8rem, #33231a, transparent) no-repeat #16110e }

main { background: none; max-width: 84rem; margin-inline: auto; padding: 0.75rem 1.25rem 2rem }
h1, h2, h3, p { margin: 0 }
h2 { font-size: 1.25rem }
b, strong, small { font-variant-numeric: tabular-nums }

/* A phone would lay a blue patch over the bar just as it flexes. */
main { -webkit-tap-highlight-color: transparent }

.masthead { display: flex; flex-wrap: wrap; align-items: baseline; gap: 0 1.25rem; padding: 0 1rem 0.6rem }
.masthead h1 { font-size: 1.9rem; color: var(--brass) }
.masthead p { flex: 1; color: var(--muted-foreground) }

.workbench { border: 1px solid var(--rule); border-radius: 14px; background: #0d090766 }

/* Every band has the same columns, so that the charts line up under the bar. */
.band {
  display: grid;
  grid-template-columns: 12rem minmax(0, 1fr) 15.5rem;
  gap: 0.5rem;
  align-items: center;
  padding-inline: 1rem;
}
.stage { margin-top: 1rem }

.guide {
  display: grid;
  grid-template-columns: repeat(auto-fit, minmax(min(16rem, 100%), 1fr));
  gap: 2rem 3rem;
  margin-top: 1.5rem;
  padding: 1.5rem 1rem 0;
  border-top: 1px solid var(--rule);
}
.guide h2 { color: var(--brass) }
.guide p { margin-block: 0.6rem; color: var(--muted-foreground) }

/* This floats, so that the bar doesn't move under the scraper when it appears. */
.unsaved {
  position: fixed;
  inset: auto 1rem 1rem auto;
  z-index: 2;
  margin-left: 1rem;
  background: var(--bad);
  color: #2b0e03;
  font-weight: 600;
  pointer-events: none;
}

@media (width < 62rem) {
  main { padding-inline: 0.5rem }
  .masthead, .band { padding-inline: 0.6rem }
  .masthead h1 { flex: 1; font-size: 1.55rem }
  .masthead p { flex-basis: 100%; order: 1 }

  /* The middle column takes a row of its own, above the other two. */
  .band { grid-template-columns: minmax(0, 4fr) minmax(0, 6fr); gap: 0 0.75rem }
  .band > :nth-child(2) { grid-area: 1 / 1 / 2 / 3 }
  .stage { row-gap: 0.75rem }

  /* The gauges come straight under the bar, so that they're in sight while it's carved. */
  .workbench { display: flex; flex-direction: column }
  .workbench > :first-child { display: contents }
}

@media (width < 36rem) {
  .masthead p { font-size: 0.72rem; line-height: 1.2 }
  main { padding-top: 0.25rem }
  .masthead { padding-bottom: 0.25rem }
  .stage > * { grid-column: 1 / -1 }

  /* At the foot of the screen it would hide Undo. */
  .unsaved { inset: 0.5rem 0.5rem auto; margin: 0 }
}

@media (prefers-reduced-motion: reduce) {
  main * { animation: none !important; transition: none !important }
}
