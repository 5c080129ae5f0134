@import "stet/look";
@palette { color: #e0a440; gray: cool }

:root { --font-size: 14px; --font-heading: "Iowan Old Style", Palatino, Georgia, serif; }
html, body, main { background: #0d1016; }
main { display: flex; height: 100dvh; }

.stage { position: relative; flex: 1; container-type: size; }
canvas { position: absolute; width: 100%; height: 100%; touch-action: none; cursor: crosshair; }
canvas:focus-visible { outline-offset: -3px; }
canvas:not(:focus-visible) ~ :is(.key-cursor, #key-help) { display: none; }
.key-cursor { position: absolute; inset: 0; width: 4cqmin; height: 4cqmin; margin: auto; border: 2px solid #fff; border-radius: 50%; box-shadow: 0 0 0 2px #0d1016; pointer-events: none; }
.key-cursor.down { border-color: #ffd98f; background: #ffd98f55; }
#key-help { position: absolute; top: 0.6rem; left: 0.8rem; max-width: 11rem; margin: 0; font-size: 0.82rem; color: var(--muted-foreground); pointer-events: none; }
.no-gpu { position: absolute; inset: 45% 0 auto; text-align: center; }

/* The score sits in the gap at the bottom of the ring, which scales with the stage's shorter side. */
.score { position: absolute; inset: calc(50% + 45.9cqmin) 0 auto; margin: 0; display: flex; justify-content: center; align-items: baseline; gap: 1.2cqmin; line-height: 1; pointer-events: none; }
.score strong { font: 3.4cqmin/1 var(--font-heading); font-variant-numeric: lining-nums tabular-nums; }
.score span { font-size: max(1.8cqmin, 10px); letter-spacing: 0.12em; color: var(--muted-foreground); }
.jam-notice { position: absolute; inset: auto 0 calc(50% - 36cqmin); width: fit-content; max-width: calc(100% - 2rem); margin: 0 auto; pointer-events: none; }

/* The panel closes up on a short window, so that all of it shows on a laptop. */
.panels { --between: clamp(0.45rem, 3.5dvh - 1.1rem, 1.2rem); }
.panels { position: relative; width: 22rem; overflow-y: auto; background: #12161e; border-left: 1px solid #222936; }
aside { display: flex; flex-direction: column; justify-content: safe center; gap: var(--between); padding: 0.7rem 1.3rem; }
aside h1 { font-size: 1.65rem; font-weight: 400; color: #f1cf8e; }
.panels h2 { font-size: 1.1rem; font-weight: 400; line-height: 1.1; color: #f1cf8e; }
aside section { display: grid; gap: calc(var(--between) / 2); padding-top: var(--between); border-top: 1px solid #222936; }
aside section > * { margin: 0; }
.panels header { display: flex; justify-content: space-between; align-items: baseline; }
.panels header span, .panels p, .trial-progress span { font-size: 0.82rem; color: var(--muted-foreground); font-variant-numeric: tabular-nums; }

.slider { grid-template-columns: 3rem minmax(0, 1fr) 4.2rem; align-items: center; font-weight: 400; }
.slider > * { grid-column: auto; }
.slider span { text-align: end; color: var(--muted-foreground); font-variant-numeric: tabular-nums; }
.buttons { display: flex; gap: 0.35rem; }
.buttons button { flex: auto; min-height: 2rem; padding: 0 0.4rem; font-size: 0.82rem; font-weight: 400; }
.motor button { gap: 0.2rem; padding: 0; }
.buttons button[aria-pressed="true"] { color: #ffd98f; border-color: #b98a3a; background: #e0a4401f; }

.chart { width: 100%; height: clamp(2.8rem, 7dvh, 6rem); background: #0d1016; border-radius: 6px; }
.chart * { vector-effect: non-scaling-stroke; }
.chart polygon { fill: #f1cf8e1c; }
.chart polyline { fill: none; stroke: #f1cf8e; stroke-width: 1.5; }
.chart line { stroke: #3fe6b499; stroke-dasharray: 3 4; }

.swatches { display: flex; gap: 0.6rem; padding: 3px; }
.swatches button { flex: 1; height: 1.6rem; min-height: 0; border-radius: 1rem; }
.swatches button[aria-pressed="true"] { box-shadow: 0 0 0 2px #12161e, 0 0 0 3.5px #f1cf8e; }
.swatch-saffron { background: linear-gradient(110deg, #ffb52e 50%, #2458c4 51%); }
.swatch-pepper { background: linear-gradient(110deg, #ffe6bd 50%, #c21f45 51%); }
.swatch-blossom { background: linear-gradient(110deg, #ff9fc0 50%, #0f8068 51%); }
.swatch-pearl { background: #d8d2c8; }
.swatch-stripes { background: linear-gradient(90deg, #8a4be0 20%, #f0416c 0 40%, #ffb52e 0 60%, #2fd0a0 0 80%, #2f7cf0 0); }
.swatch-motion { background: linear-gradient(195deg, #fff0b8 10%, #ff7a22 30%, #962a48 50%, #39435a 53%); }

.trials { display: flex; flex-direction: column; gap: 0.5rem; padding: 0.9rem 1.3rem; border-top: 1px solid #222936; }
.trials > * { flex: none; margin: 0; }
.trial-progress { align-items: center; gap: 0.6rem; min-height: 2rem; }
.trial-progress progress { flex: 1; min-width: 0; }
.trial-progress button { flex: none; padding: 0 0.8rem; }
.panels .trials-purpose { font-size: inherit; text-wrap: pretty; }
.panels .trial-news { min-height: 2lh; color: var(--foreground); }

.curves { width: 100%; max-height: 14rem; background: #0d1016; border-radius: 6px; font-size: 10px; }
.curves text { fill: var(--muted-foreground); dominant-baseline: central; }
.curves line { stroke: #222936; }
.curves .blended line { stroke: #3fe6b499; stroke-dasharray: 3 4; }
.curves .blended text { fill: #3fe6b4; }
.curve polyline { fill: none; stroke: currentColor; stroke-linejoin: round; }
.curve :is(text, circle) { fill: currentColor; font-size: 11px; }
.curve .pointer { stroke-width: 0.6; stroke-dasharray: 1 2; }
.curve.shown { font-weight: 700; }
.curve.shown .scores { stroke-width: 2.2; }

.results { font-variant-numeric: tabular-nums; }
.results tbody tr:has(.design) { display: grid; grid-template: "design result result" "settings settings again" / auto 1fr auto; align-items: center; gap: 0.2rem 0.5rem; margin: 0; padding: 0.5rem 0.2rem; font-size: 0.82rem; }
.results td { width: auto; min-width: 0; margin: 0; padding: 0; white-space: normal; }
.results td::before { display: none; }
.results td:has(.design) { grid-area: design; display: flex; align-items: center; gap: 0.35rem; }
.results td:has(.trial-result) { grid-area: result; }
.results td:has(.trial-settings) { grid-area: settings; color: var(--muted-foreground); }
.results td:has(.again) { grid-area: again; }
.results .again { padding: 0 0.4rem; font-size: inherit; font-weight: 400; }
.trial-number { min-width: 1.9rem; padding: 0 0.3rem; font-weight: 700; }
.trial-number[aria-pressed="true"] { box-shadow: inset 0 0 0 1.5px currentColor; }
.trial-result strong { font-size: 1.05rem; }
.trial-story { text-wrap: balance; }
.trial-settings { font-size: 0.72rem; line-height: 1.35; }
.trial-settings span { white-space: nowrap; }
.design { width: 2.6rem; fill: none; }
.design circle { fill: #0d1016; stroke: #b98a3a; stroke-width: 8; }
.design polyline { stroke: #d5d9e2; stroke-width: 8; stroke-linecap: round; }

/* A wide window has room for the trials beside the panel. In others they come after it. */
@media (min-width: 1080px) {
  .panels { display: flex; width: 38.5rem; }
  aside { flex: 20; padding-inline: 1rem; overflow-y: auto; }
  .trials .results { flex: 1; min-height: 9rem; overflow-y: auto; }
  .trials { flex: 18.5; padding-inline: 1rem; overflow-y: auto; border-top: none; border-left: 1px solid #222936; }
}

@media (max-aspect-ratio: 1/1) {
  main { flex-direction: column; }
  .stage { flex: none; height: min(104vw, 60dvh); }
  .panels { flex: 1; width: auto; border-left: none; border-top: 1px solid #222936; }
}
