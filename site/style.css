@import "stet/look";
@palette { color: #d9a441; gray: warm }

:root { --font-size: 14px; --font-heading: "Iowan Old Style", Palatino, Georgia, serif; }
html, body { height: 100%; overflow: hidden; }

.sand { --tint: #d8b073; }
.clay { --tint: #6f6672; }
.silica { --tint: #6fa3d8; }
.calcite { --tint: #eba628; }
.iron { --tint: #d9432f; }
.copper { --tint: #0fae8a; }
.manganese { --tint: #a85bc4; }

/* The picture fills the window, apart from the panel at its side. */
main { --beside: 320px; display: grid; grid-template: 100dvh / minmax(0, 1fr) var(--beside); }
.stage { position: relative; container-type: size; min-height: 0; background: black; }
canvas { position: absolute; inset: 0; width: 100%; height: 100%; touch-action: none; cursor: crosshair; }
/* The marker shows where the keys press, while they're being used on the picture. */
canvas:focus-visible { outline-offset: -3px; }
.marker { display: none; position: absolute; width: 22px; height: 22px; translate: -50% -50%; border: 2px solid white; border-radius: 50%; box-shadow: 0 0 0 2px #000a; pointer-events: none; }
canvas:focus-visible + .marker { display: block; }
.stage .lens { position: absolute; inset: 0; }
.lens .zoomable-frame { background: none; border: none; border-radius: 0; }
.glass { width: 100cqw; height: 100cqh; }
.clock { position: absolute; top: 10px; left: 16px; margin: 0; font: 1.7rem var(--font-heading); color: white; text-shadow: 0 1px 8px #000a; pointer-events: none; }
.advice { position: absolute; inset: auto 0 12px; width: fit-content; max-width: calc(100% - 110px); margin: 0 auto; padding: 4px 14px; border-radius: 16px; color: white; background: #000a; text-align: center; pointer-events: none; }
/* The zoom buttons have the bottom right corner. The advice stays centered while there's room. */
.lens ~ .advice { --corner: max(120px, 7.5rem); right: var(--corner); left: clamp(8px, 100% - 520px, var(--corner)); max-width: none; }
.no-gpu { position: absolute; inset: 40% 1rem auto; text-align: center; }

aside { display: flex; flex-direction: column; gap: 14px; padding: 18px 20px 12px; overflow-y: auto; border-left: 1px solid var(--border); }
aside > * { flex: none; }
aside section { display: grid; gap: 10px; }
h1 { margin: 0; font-size: 1.55rem; font-weight: 500; }
h2 { margin: 4px 0 0; font: 600 0.72rem var(--font-sans); letter-spacing: 0.1em; text-transform: uppercase; color: var(--muted-foreground); }
aside footer { display: flex; flex-wrap: wrap; align-items: center; gap: 4px; margin-top: auto; }
aside footer label { flex-basis: 100%; margin: 4px 0; }
aside p { margin: 0; }
aside .segmented { display: flex; }
aside .segmented button { flex: 1; }
progress { width: 100%; }

.choices { display: grid; gap: 3px; }
.choice { display: flex; align-items: center; gap: 10px; padding: 6px 10px; border: 1px solid transparent; border-radius: var(--radius); text-align: start; }
.choice:hover { background: var(--muted); }
.choice[aria-pressed=true] { border-color: var(--tint); background: color-mix(in srgb, var(--tint) 18%, transparent); }
.choice b { font-weight: 600; }
.choice small { margin-inline-start: auto; color: var(--muted-foreground); }
.swatch { flex: none; width: 18px; height: 18px; border-radius: 50%; background: radial-gradient(circle at 32% 28%, #fffa, transparent 55%), var(--tint); }

.race { display: flex; height: 12px; border-radius: 6px; overflow: hidden; }
.race i { flex-basis: 0; }
.race .copied { display: flex; }
.race .copied i { background: var(--tint); }
.race .fresh { background: #e9dcc3; }
.race .rotted { background: #54382a; }
/* The third figure has a row that's kept for it, so the buttons below don't move when it goes. */
aside .figures { display: grid; grid-template: auto minmax(1lh, auto) / auto auto; margin-top: -5px; font-variant-numeric: tabular-nums; }
.figures :nth-child(2) { text-align: end; }
.figures :nth-child(3) { grid-column: span 2; text-align: center; }
.gauges { display: grid; grid-template-columns: 1fr 1fr; gap: 14px; font-variant-numeric: tabular-nums; }
.history { display: grid; grid-template: 100% / repeat(60, 1fr); align-items: end; height: 30px; border-radius: 3px; background: var(--muted); overflow: hidden; }
.history i { background: var(--tint); }

aside .grade { font: italic 1.7rem var(--font-heading); color: var(--primary-text); }
.minerals { display: flex; flex-wrap: wrap; gap: 4px 14px; margin: 0; padding: 0; list-style: none; font-variant-numeric: tabular-nums; }
.minerals li { display: flex; align-items: center; gap: 6px; margin: 0; }
.minerals .swatch { width: 14px; height: 14px; }

dialog.ledger { width: min(46rem, 94vw); max-width: none; font-variant-numeric: tabular-nums; }

/* The notice has the picture's top right corner, and even a tall dialog stays clear of that. */
.notice { position: fixed; inset: 4px calc(var(--beside) + 8px) auto auto; max-width: calc(100% - var(--beside) - 16px); margin: 0; padding: 3px 12px; border: none; border-radius: 12px; font-size: 14px; line-height: 18px; color: black; background: #f3d9a0; text-align: center; pointer-events: none; }
dialog { --above: 32px; inset-block: var(--above) 4px; max-height: calc(100dvh - var(--above) - 4px); }
@media (max-width: 800px) {
  /* The notice may take two lines here. */
  dialog { --above: 50px; }
}

/* On a phone, or in any window too narrow for both, the panel goes under the picture. */
@media (max-aspect-ratio: 1/1), (max-width: 560px) {
  main { --beside: 0px; height: 100dvh; grid-template: min(88vw, 58dvh) minmax(0, 1fr) / 100%; }
  .advice { bottom: 5px; padding: 2px 10px; font-size: 0.75rem; line-height: 1.3; }
  .clock { font-size: 1.2rem; }
  aside { padding: 12px 16px; border-left: none; }
}
