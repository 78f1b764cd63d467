.frame {
  --bar-height: 9.5rem;
  position: relative;
  display: grid;
  grid-template-columns: repeat(8, minmax(0, 1fr));
  gap: 2.8%;
  padding-inline: 4%;
}

/* The two rails close in toward the short bars, under the points where the bars are still. */
.frame::before, .frame::after {
  content: "";
  position: absolute;
  inset-inline: 1%;
  height: 8px;
  border-radius: 4px;
  background: linear-gradient(#5c4534, #33251b);
}
.frame::before { top: calc(var(--bar-height) * 0.24); rotate: 1.1deg }
.frame::after { top: calc(var(--bar-height) * 0.71); rotate: -1.1deg }

.slot { position: relative; display: grid; grid-template: var(--bar-height) auto auto / 100%; gap: 3px; place-items: center }

.bar {
  --wood: color-mix(in oklab, #b84a1c var(--polish), #86705c);
  position: relative;
  z-index: 1;
  display: grid;
  place-content: center;
  justify-items: center;
  gap: 2px;
  width: 100%;
  min-width: 0;
  padding: 0;
  border-radius: 7px;
  color: #fff6ea;
  background:
    radial-gradient(circle at 50% 16%, #1c120c 2.5px, transparent 3.5px),
    radial-gradient(circle at 50% 84%, #1c120c 2.5px, transparent 3.5px),
    linear-gradient(100deg, #fff3, transparent 35%, #0003),
    repeating-linear-gradient(91deg, transparent 0 5px, #2a0e0418 6px 7px, transparent 8px 13px),
    var(--wood);
  box-shadow: inset 0 1px #fff5, 0 5px 10px #0008;
  cursor: pointer;
  user-select: none;
  touch-action: manipulation;
}
.bar b { font: 600 1.15rem var(--font-heading); text-shadow: 0 1px 2px #0009 }
.bar[aria-pressed="true"] { box-shadow: 0 0 0 2px var(--background), 0 0 0 4px var(--brass) }
.bar kbd { min-width: 1.4rem; text-align: center; border: 0; background: #0005; color: inherit; box-shadow: none }

.flash {
  position: absolute;
  inset: 0;
  border-radius: inherit;
  background: radial-gradient(closest-side, #ffe3a8cc, #ffc46633);
  box-shadow: 0 0 22px #ffb65c99;
  opacity: 0;
  pointer-events: none;
  animation: flash 0.5s ease-out;
}
@keyframes flash { from { opacity: 1 } }

svg { width: 100%; margin-top: 4px; fill: #8a6a50 }
.state { color: var(--muted-foreground); font-size: 0.75rem; white-space: nowrap }
.tuned > svg { fill: #d0703a }
.tuned .state { color: var(--good) }

/* This lies over the foot of the bar, so that nothing moves when it appears. */
.mark {
  position: absolute;
  z-index: 1;
  top: calc(var(--bar-height) - 1.5rem);
  display: flex;
  flex-wrap: wrap;
  place-content: center;
  align-items: center;
  gap: 0 2px;
  padding: 2px 3px;
  border-radius: 5px;
  background: #ffe9cf;
  color: #8a1f06;
  font-size: 0.7rem;
  font-weight: 600;
  line-height: 1;
  text-align: center;
  pointer-events: none;
}

.pitch { display: grid; gap: 0.25rem; max-width: 24rem; margin-top: 0.6rem }
.pitch button { flex: 1; padding-inline: 0.25rem }
.pitch [aria-pressed="true"] { background: var(--pressed); color: var(--pressed-text) }

@media (width < 36rem) {
  .frame { --bar-height: 8rem; gap: 1.6%; padding-inline: 0 }
  .mark { top: calc(var(--bar-height) - 2.1rem); padding-inline: 1px; font-size: 0.62rem }
  .state { display: grid; place-items: center; width: 2.3rem; font-size: 0.7rem; line-height: 1.2; text-align: center; white-space: normal }
}
