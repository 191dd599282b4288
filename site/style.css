@import "stet/look";
@palette { color: #d9a441; gray: warm }

:root { --font-size: 14px; --font-heading: "Iowan Old Style", Palatino, Georgia, serif; }
:root { --brass: #c9a45c; --bright-brass: #f3d9a0; --brass-edge: color-mix(in srgb, var(--brass) 53.3%, transparent); }
html, body { height: 100%; overflow: hidden; }

.sand { --tint: #d8b073; }
.clay { --tint: #6f6672; }
.silica { --tint: #6fa3d8; }
.calcite { --tint: #eba628; }
.iron { --tint: #d9432f; }
.copper { --tint: #0fae8a; }
.manganese { --tint: #a85bc4; }

/* The picture fills the window, apart from the panel at its side and any request below it. */
main { --beside: 320px; display: grid; grid-template: minmax(0, 1fr) auto / minmax(0, 1fr) var(--beside); height: 100dvh; }
main > aside { grid-area: 1 / 2 / span 2; }
.stage { position: relative; container-type: size; min-height: 0; background: black; }
canvas { position: absolute; inset: 0; width: 100%; height: 100%; touch-action: none; cursor: crosshair; }
/* The marker shows where the keys press, while they're being used on the picture. */
canvas:focus-visible { outline-offset: -3px; }
.marker { display: none; position: absolute; width: 22px; height: 22px; translate: -50% -50%; border: 2px solid white; border-radius: 50%; box-shadow: 0 0 0 2px #000a; pointer-events: none; }
canvas:focus-visible + .marker { display: block; }
.stage .lens { position: absolute; inset: 0; }
.lens .zoomable-frame { background: none; border: none; border-radius: 0; }
.glass { width: 100cqw; height: 100cqh; }
.clock { position: absolute; top: 10px; left: 16px; margin: 0; font: 1.7rem var(--font-heading); color: white; text-shadow: 0 1px 8px #000a; pointer-events: none; }
.advice { position: absolute; inset: auto 0 12px; width: fit-content; max-width: calc(100% - 110px); margin: 0 auto; padding: 4px 14px; border-radius: 16px; color: white; background: #000a; text-align: center; pointer-events: none; }
/* The zoom buttons have the bottom right corner. The advice stays centered while there's room. */
.lens ~ .advice { --corner: max(120px, 7.5rem); right: var(--corner); left: clamp(8px, 100% - 520px, var(--corner)); max-width: none; }
.no-gpu { position: absolute; inset: 40% 1rem auto; text-align: center; }

aside { display: flex; flex-direction: column; gap: 14px; padding: 18px 20px 12px; overflow-y: auto; border-left: 1px solid var(--border); }
aside > * { flex: none; }
aside section { display: grid; gap: 10px; }
h1 { margin: 0; font-size: 1.55rem; font-weight: 500; }
h2 { margin: 4px 0 0; font: 600 0.72rem var(--font-sans); letter-spacing: 0.1em; text-transform: uppercase; color: var(--muted-foreground); }
aside footer { display: flex; flex-wrap: wrap; align-items: center; gap: 4px; margin-top: auto; }
aside footer label { flex-basis: 100%; margin: 4px 0; }
aside footer .to-cabinet { flex-basis: 100%; }
aside p { margin: 0; }
.invitation { padding: 8px 12px; border: 1px solid #d9a44155; border-radius: var(--radius); background: #d9a44114; }
aside .segmented { display: flex; }
aside .segmented button { flex: 1; }
progress { width: 100%; }

.choices { display: grid; gap: 3px; }
.choice { display: flex; align-items: center; gap: 10px; padding: 6px 10px; border: 1px solid transparent; border-radius: var(--radius); text-align: start; }
.choice:hover { background: var(--muted); }
.choice[aria-pressed=true] { border-color: var(--tint); background: color-mix(in srgb, var(--tint) 18%, transparent); }
.choice b { font-weight: 600; }
.choice small { margin-inline-start: auto; color: var(--muted-foreground); }
.swatch { flex: none; width: 18px; height: 18px; border-radius: 50%; background: radial-gradient(circle at 32% 28%, #fffa, transparent 55%), var(--tint); }

/* The ages have the most controls, which all have to fit in a window that's 720 high. */
aside .soaking { gap: 8px; }
.soaking .choice { padding-block: 4px; }
.rinse { display: flex; align-items: center; gap: 10px; }
.rinse button { flex: none; }
.rinse small { line-height: 1.2; color: var(--muted-foreground); }

.race { display: flex; height: 12px; border-radius: 6px; overflow: hidden; }
.race i { flex-basis: 0; }
.race .copied { display: flex; }
.race .copied i { background: var(--tint); }
.race .fresh { background: #e9dcc3; }
.race .rotted { background: #54382a; }
/* The third figure has a row that's kept for it, so the buttons below don't move when it goes. */
aside .figures { display: grid; grid-template: auto minmax(1lh, auto) / auto auto; margin-top: -5px; font-variant-numeric: tabular-nums; }
.figures :nth-child(2) { text-align: end; }
.figures :nth-child(3) { grid-column: span 2; text-align: center; }
.gauges { display: grid; grid-template-columns: 1fr 1fr; gap: 14px; font-variant-numeric: tabular-nums; }
.history { display: grid; grid-template: 100% / repeat(60, 1fr); align-items: end; height: 30px; border-radius: 3px; background: var(--muted); overflow: hidden; }
.history i { background: var(--tint); }

aside .grade { font: italic 1.7rem var(--font-heading); color: var(--primary-text); }
.minerals { display: flex; flex-wrap: wrap; gap: 4px 14px; margin: 0; padding: 0; list-style: none; font-variant-numeric: tabular-nums; }
.minerals li { display: flex; align-items: center; gap: 6px; margin: 0; }
.minerals .swatch { width: 14px; height: 14px; }
.next { display: flex; gap: 8px; }
.next button { flex: 1; }

.request, .verdict { --mark: #b0866a; }
.met { --mark: #6fd39a; }
.request { grid-area: 2 / 1; container-type: inline-size; display: grid; grid-template-columns: auto 1fr auto; align-items: center; gap: 6px 14px; max-height: 36dvh; padding: 8px 14px 10px; overflow-y: auto; border-top: 1px solid var(--brass-edge); background: #1f1710; }
.request h2 { margin: 0; font: 500 1.2rem var(--font-heading); letter-spacing: 0; text-transform: none; color: var(--bright-brass); }
.request p { margin: 0; font-size: 13px; line-height: 1.3; color: #d3c8b6; }
.request ul { grid-column: 1 / -1; display: grid; grid-template-columns: repeat(auto-fit, minmax(144px, 1fr)); gap: 4px; margin: 0; padding: 0; list-style: none; font-size: 13px; line-height: 1.3; font-variant-numeric: tabular-nums; }
.request li { position: relative; margin: 0; padding: 3px 0 3px 6px; border-left: 3px solid var(--mark); border-radius: 3px; background: color-mix(in srgb, var(--mark) 14%, transparent); white-space: nowrap; }
.request b { font-weight: 600; }
.request small { display: flex; align-items: center; gap: 3px; font-size: 12px; }
.request svg { flex: none; width: 13px; height: 13px; stroke-width: 3; color: var(--mark); }
/* In less room, the hint has its own row, and the tick or the cross does without its words. */
@container (max-width: 640px) {
  .request p { grid-area: 2 / 1 / auto / -1; font-size: 12px; }
  .request button { grid-column: 3; }
  .request ul { grid-template-columns: repeat(auto-fit, minmax(118px, 1fr)); gap: 3px; font-size: 11.5px; }
  .request li { padding: 2px 0 2px 3px; border-left-width: 2px; }
  .request b { font-weight: 400; }
  .request .answer { position: absolute; width: 1px; overflow: hidden; clip-path: inset(50%); }
}
.verdict { padding: 6px 10px; border-left: 3px solid var(--mark); border-radius: 3px; background: color-mix(in srgb, var(--mark) 14%, transparent); }
.verdict p { display: flex; align-items: center; gap: 8px; font: 1.15rem var(--font-heading); }
.verdict svg { color: var(--mark); }
.verdict ul { margin: 2px 0 0; padding: 0; list-style: none; font-size: 12.5px; line-height: 1.35; }
.verdict li { margin: 0; }

/* A title only has the focus so that its dialog opens at the top. */
dialog h3:focus { outline: none; }
dialog.help dl > * { padding-block: 4px; }
dialog.ledger { width: min(46rem, 94vw); max-width: none; font-variant-numeric: tabular-nums; }

/* The cabinet is a walnut case with brass trim, in a dark gallery that hides the exhibit. */
dialog.cabinet::backdrop, dialog.close-up::backdrop { background: radial-gradient(ellipse at 50% 30%, #2a221b, #080605 75%); backdrop-filter: none; }
dialog.cabinet { width: min(1200px, 100vw - 8px); max-width: none; padding: 0 14px 14px; scroll-padding-top: 80px; border: 1px solid #7a5a30; border-radius: 8px; background: repeating-linear-gradient(90deg, #0000 0 5px, #00000014 5px 6px, #0000 6px 17px, #ffffff05 17px 20px), linear-gradient(#47291a, #2b180f); box-shadow: inset 0 0 0 3px #1a0e08, inset 0 0 0 4px color-mix(in srgb, var(--brass) 33.3%, transparent), 0 20px 60px black; }
.cabinet > header { position: sticky; top: 0; z-index: 1; display: flex; flex-wrap: nowrap; align-items: center; gap: 8px; margin: 0 -14px 10px; padding: 8px 16px; border-bottom: 1px solid var(--brass-edge); background: linear-gradient(#52311e, #382013); box-shadow: 0 2px 8px #000a; }
.cabinet hgroup { flex: 1; display: flex; flex-flow: row wrap; align-items: baseline; gap: 0 16px; }
.cabinet hgroup h3 { margin: 0; font: 500 1.5rem var(--font-heading); letter-spacing: 0.02em; color: var(--bright-brass); text-shadow: 0 1px 0 black; }
.cabinet hgroup p { margin: 0; color: #dcc7a1; }
.places { display: grid; grid-template-columns: repeat(auto-fill, minmax(min(290px, 100%), 1fr)); gap: 12px; margin: 0; padding: 0; list-style: none; }
.place { display: flex; flex-direction: column; margin: 0; border: 1px solid var(--brass); border-radius: 3px; background: #16110d; box-shadow: 0 0 0 2px #1a0e08; overflow: hidden; }
.niche { position: relative; flex: none; height: clamp(150px, 50dvh - 200px, 280px); background: radial-gradient(ellipse 55% 75% at 50% 55%, #262a33, #07080b); }
/* A lamp shines down on each place, through its glass. */
.niche::after { content: ""; position: absolute; inset: 0; background: radial-gradient(ellipse 26px 4px at 50% 0, #fff6dc 70%, #0000), radial-gradient(ellipse 42% 95% at 50% 0, #ffdf9a38, #0000), linear-gradient(115deg, #0000 12%, #ffffff0c 12% 20%, #0000 20% 23%, #ffffff08 23% 25%, #0000 25%); box-shadow: inset 0 0 22px black; pointer-events: none; }
button.niche { display: block; width: 100%; padding: 0; border-radius: 0; cursor: zoom-in; }
button.niche canvas { pointer-events: none; }
button.niche > svg { position: absolute; right: 8px; bottom: 8px; width: 20px; height: 20px; color: var(--bright-brass); }
button.niche:hover canvas { filter: brightness(1.15); }
button.niche:focus-visible::after { outline: 3px solid var(--bright-brass); outline-offset: -3px; }
.vacant { display: grid; place-content: center; justify-items: center; gap: 6px; font: italic 0.95rem var(--font-heading); color: #b5a98f; }
.vacant svg { width: 68px; height: 68px; stroke-width: 0.6; stroke-dasharray: 1 1.2; }
.placard { flex: 1; display: grid; grid-template: auto auto 1fr / 1fr auto; align-items: center; gap: 5px 8px; padding: 8px 12px 10px; border-top: 3px solid; border-image: linear-gradient(90deg, #6d5226, var(--bright-brass), #6d5226) 1; }
.placard h4 { margin: 0; font: 500 1.2rem var(--font-heading); color: var(--bright-brass); }
.placard button { grid-area: 1 / 2; }
.placard p, .wants { grid-column: span 2; align-self: start; margin: 0; font-size: 12.5px; line-height: 1.3; }
.placard p { color: #c4b8a5; }
.wants { display: flex; flex-wrap: wrap; gap: 3px; padding: 0; list-style: none; }
.wants li { margin: 0; padding: 1px 6px; border-radius: 3px; font-size: 12px; background: color-mix(in srgb, var(--brass) 14.9%, transparent); }
dialog.close-up[open] { display: grid; grid-template: 100% / minmax(0, 1fr) var(--beside); gap: 0; width: calc(100vw - 8px); max-width: none; height: 100dvh; padding: 0; overflow: hidden; border: 1px solid var(--brass); border-radius: 8px; background: #16110d; }
dialog.close-up > * { margin: 0; }
.close-up h3 { margin: 0; font: 500 1.55rem var(--font-heading); color: var(--bright-brass); }
.close-up .next button { flex: auto; }

/* The notice has the picture's top right corner, and even a tall dialog stays clear of that. */
.notice { position: fixed; inset: 4px calc(var(--beside) + 8px) auto auto; max-width: calc(100% - var(--beside) - 16px); margin: 0; padding: 3px 12px; border: none; border-radius: 12px; font-size: 14px; line-height: 18px; color: black; background: var(--bright-brass); text-align: center; pointer-events: none; }
dialog { --above: 32px; inset-block: var(--above) 4px; max-height: calc(100dvh - var(--above) - 4px); }
@media (max-width: 800px) {
  /* The notice may take two lines here. */
  dialog { --above: 50px; }
}

/* A finger gets larger text and buttons. In a low window, such as a kiosk's, the room for those comes from the gaps between them, and from wrapping less. */
@media (pointer: coarse) and (aspect-ratio > 1) and (width >= 1000px) and (height < 860px) {
  main { --beside: 360px; }
  main > aside { gap: 8px; padding-block: 10px 8px; }
  aside h2 { margin-top: 0; }
  aside .soaking { gap: 5px; }
  aside .bench { gap: 7px; }
  aside label, aside .figures, .bench p { line-height: 1.2; }
  aside .figures { margin-top: 0; }
  .history { height: 20px; }
  dialog.help { width: 40rem; max-width: none; }
  dialog.help dl { columns: 2; column-gap: 32px; }
  .cabinet > header { padding-block: 4px; }
  .placard { row-gap: 3px; padding-block: 4px 6px; }
}

/* On a phone, or in any window too narrow for both, the panel goes under the picture. */
@media (max-aspect-ratio: 1/1), (max-width: 560px) {
  main { --beside: 0px; --picture: min(88vw, 58dvh); grid-template: var(--picture) auto minmax(0, 1fr) / 100%; }
  main > aside { grid-area: 3 / 1; }
  dialog.close-up[open] { grid-template: min(88vw, 50dvh) minmax(0, 1fr) / 100%; }
  .advice { bottom: 5px; padding: 2px 10px; font-size: 0.75rem; line-height: 1.3; }
  .clock { font-size: 1.2rem; }
  aside { padding: 12px 16px; border-left: none; }
}

/* A short phone has no room to keep a request in view, so that scrolls away with the panel. */
@media (max-height: 740px) and ((max-aspect-ratio: 1/1) or (max-width: 560px)) {
  main:has(.request) { display: block; overflow-y: auto; scroll-padding-top: var(--picture); }
  main:has(.request) > .stage { position: sticky; top: 0; z-index: 1; height: var(--picture); }
  .request { max-height: none; }
}

/* On its side, a phone has the request above the panel, and the picture keeps its whole height. */
@media (max-height: 500px) and (aspect-ratio > 1) and (width > 560px) {
  main:has(.request) { display: block; overflow-y: auto; padding-left: calc(100% - var(--beside)); }
  main:has(.request) > .stage { position: fixed; inset: 0 var(--beside) 0 0; }
  .request { max-height: none; }
}
