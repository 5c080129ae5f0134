@import "stet/look";
@palette { color: #e0a440; gray: cool }

:root { --font-size: 14px; --font-heading: "Iowan Old Style", Palatino, Georgia, serif; }
html, body, main { background: #0d1016; }
main { display: flex; height: 100dvh; }

.stage { position: relative; flex: 1; container-type: size; }
canvas { position: absolute; width: 100%; height: 100%; }
.no-gpu { position: absolute; inset: 45% 0 auto; text-align: center; }
