@import "stet/look";
@palette { color: #e0a440; gray: cool }

:root { --font-size: 14px; --font-heading: "Iowan Old Style", Palatino, Georgia, serif; }
html, body, main { background: #0d1016; }
main { display: flex; height: 100dvh; }

.stage { position: relative; flex: 1; container-type: size; }
canvas { position: absolute; width: 100%; height: 100%; }
.no-gpu { position: absolute; inset: 45% 0 auto; text-align: center; }

/* The score sits in the gap at the bottom of the ring, which scales with the stage's shorter side. */
.score { position: absolute; inset: calc(50% + 45.4cqmin) 0 auto; margin: 0; display: flex; justify-content: center; align-items: baseline; gap: 1.2cqmin; line-height: 1; pointer-events: none; }
.score strong { font: 3.6cqmin/1 var(--font-heading); font-variant-numeric: lining-nums tabular-nums; }
.score span { font-size: max(1.8cqmin, 10px); letter-spacing: 0.12em; color: var(--muted-foreground); }
