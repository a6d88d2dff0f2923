@import "stet/look";

@palette { color: #d6336c; gray: warm }

:root {
  --radius: 14px;
  --font-sans: ui-rounded, "SF Pro Rounded", "Nunito", "Varela Round", system-ui, sans-serif;
  --ink: #351431;
  --paper: #fffaf0;
  --gold: #ffd166;
}

/* The page is a stage, with a curtain behind the banner. */
body {
  min-height: 100dvh;
  background:
    radial-gradient(ellipse 75% 65% at 50% 38%, #ff9ec033, transparent),
    repeating-linear-gradient(90deg, #3a0f33, #531648 38px, #3a0f33 84px);
}

main {
  display: grid;
  grid-template-columns: minmax(0, 1fr);
  gap: 18px;
  /* The banner and its controls fit the window together. */
  width: min(100%, max(900px, (100dvh - 285px) * 2.4), 1560px);
  margin: 0 auto;
  padding: 18px;
  background: none;
}

main > header {
  display: flex;
  flex-wrap: wrap;
  gap: 8px 20px;
  align-items: center;
  justify-content: space-between;
  color: var(--paper);
}

hgroup p { margin: 0; color: #f3cfe2; font-size: 0.875rem }
h1 { margin: 0; font-size: 1.3rem; font-weight: 800; color: var(--gold) }

.history button { color: var(--paper) }
.history button:hover { background: #ffffff22 }

[role="tablist"] { gap: 4px; padding: 4px; border: 0; border-radius: 99px; background: #0005; box-shadow: none; counter-reset: step }

[role="tab"] {
  margin: 0;
  padding: 7px 18px;
  border: 0;
  border-radius: 99px;
  color: var(--paper);
  font-size: 1rem;
  font-weight: 700;
  box-shadow: none;
}

[role="tab"]::before { counter-increment: step; content: counter(step) / ""; opacity: 0.65 }
[role="tab"]::after { content: none }
[role="tab"][aria-selected="true"] { background: var(--gold); color: var(--ink) }
[role="tabpanel"] { display: grid; grid-template-columns: minmax(0, 1fr); gap: 14px; padding: 0; margin: 0 }

/* The banner hangs by an eyelet at each top corner. */
.paper {
  --eyelet: #4a1341 5px, #d9a441 5.5px 9px, transparent 9.5px;
  position: relative;
  padding-bottom: 14px;
  border-radius: 8px;
  background:
    radial-gradient(circle at 20px 20px, var(--eyelet)),
    radial-gradient(circle at calc(100% - 20px) 20px, var(--eyelet)),
    var(--paper);
  box-shadow: 0 14px 40px #0008;
}

.board { display: block; width: 100%; user-select: none; -webkit-user-select: none }
.board path { stroke-linecap: round; stroke-linejoin: round }
.writing { touch-action: none; cursor: crosshair }

.tally {
  position: absolute;
  right: 14px;
  bottom: 8px;
  margin: 0;
  color: #7a5a70;
  font-size: 0.875rem;
  pointer-events: none;
}

.controls {
  position: relative;
  display: flex;
  flex-wrap: wrap;
  gap: 12px 16px;
  align-items: center;
  min-height: 6rem;
  padding: 14px 20px;
  border-radius: 18px;
  background: var(--card);
  color: var(--foreground);
}

.hint { flex: 1 1 18rem; margin: 0 }

/* Writing */

.rule { stroke: #e3cfc0; stroke-width: 2 }
.rule.faint { stroke-dasharray: 2 12 }
.invitation { fill: #c4a9ae; font-size: 64px; font-weight: 700; text-anchor: middle }
.skin { stroke-width: 0.45 }
.line { fill: none; stroke: var(--ink); stroke-width: 0.9 }
.wet-ink { fill: none; stroke: var(--ink); stroke-width: 4 }

/* Pumping */

.pumping .letter { cursor: pointer; touch-action: none }
.outline { fill: none; stroke: var(--ink); stroke-width: 1.3 }
.shade { fill: none }
.shines { fill: white; opacity: 0.92 }
.creases { fill: var(--ink); opacity: 0.6 }

.pump {
  height: auto;
  padding: 8px 22px 8px 14px;
  border: 3px solid var(--ink);
  border-radius: 20px;
  background: var(--gold);
  color: var(--ink);
  font-size: 1.15rem;
  font-weight: 800;
  box-shadow: 0 5px 0 var(--ink);
}

.pump:hover { background: #ffdc8a }
.pump:active { translate: 0 4px; box-shadow: 0 1px 0 var(--ink) }
.pump, .valve { touch-action: none; user-select: none; -webkit-user-select: none }
.pump svg { width: 76px; height: 76px; stroke: var(--ink); stroke-width: 3.5; stroke-linecap: round }

@media (prefers-reduced-motion: no-preference) {
  .working .plunger { animation: plunge 0.2s ease-in-out infinite alternate }
}

@keyframes plunge { to { translate: 0 21px } }

.pressure { display: grid; gap: 6px; justify-items: center; min-width: 8.5rem }
.pressure p { margin: 0 }
.pressure output { font-size: 1.6rem; font-weight: 800; font-variant-numeric: tabular-nums }

.favors { display: flex; flex: 1 1 15rem; flex-flow: row wrap; gap: 4px 10px; min-width: 0; margin: 0; padding: 0; border: 0 }
.favors legend { margin-bottom: 6px; padding: 0; font-size: 0.9rem; font-weight: 400 }
.favors label { display: grid; gap: 2px; justify-items: center; width: 58px }
.favors svg { width: 40px; height: 30px; fill: none; stroke-width: 10; stroke-linecap: round; stroke-linejoin: round }
.favors input { width: 100% }

.onward { display: grid; gap: 8px }

/* Tidying */

.handle { fill: none; stroke: transparent; stroke-width: 34; outline: none; cursor: pointer }
.handle.hovered { stroke: #35143118 }
.handle[aria-pressed="true"] { stroke: #35143155 }
.handle:focus-visible { stroke: #2280de55 }
.handle[aria-pressed="true"]:focus-visible { stroke: #12306e88 }

.leader { stroke-width: 2.5; stroke-dasharray: 1 5; stroke-linecap: round; pointer-events: none }
.label { fill: none; stroke-width: 2.5; pointer-events: none }
.label text { fill: var(--ink); stroke: none; font-size: 17px; font-weight: 700; text-anchor: middle }
.label .pin { fill: #e5243b; stroke: var(--ink) }

/* Arranging */

.arranging { outline: none; touch-action: none }
.arranging .handle { cursor: grab }
.tools { display: flex; flex: 1 1 100%; flex-wrap: wrap; gap: 8px 24px }
.tools > div { display: flex; gap: 8px }

/* Saving */

.plan path { fill: none; vector-effect: non-scaling-stroke }
.plan .outline { stroke-width: 2.5 }
.plan .details { stroke: var(--ink); stroke-width: 1 }
.measures path { stroke: #7a5a70 }
.measures text { fill: #7a5a70; font-weight: 700; text-anchor: middle }

.size { display: grid; grid-template-columns: auto auto; gap: 0 8px; align-items: end }
.size input { width: 8.5rem }
.size select { width: auto }
.size p { grid-column: 1 / -1; margin: 0; color: #b3142b; font-size: 0.875rem }
.size p:not(:empty) { margin-top: 4px }
.controls:has(.size) { align-content: center; align-items: end }
.with-details { padding-bottom: 6px; white-space: nowrap }

/* There's always room for the count, so that nothing moves when it comes or goes. */
.brush { display: flex; flex: 1 1 19rem; gap: 8px; align-items: end }
.brush select { width: auto }
.brush p { margin: 0; padding-bottom: 6px; color: #7a5a70; font-size: 0.875rem }
.outputs { display: flex; flex-wrap: wrap; gap: inherit; margin-inline-start: auto }

.tile { stroke: #4cb8ff88; stroke-dasharray: 3 5 }
.pages { display: none }

.turn-phone { display: none }

@media screen and (max-width: 640px) {
  main { gap: 10px; padding: 10px 8px }
  h1 { font-size: 1.05rem }
  main > header { gap: 8px 0 }
  hgroup p { display: none }
  .history button { gap: 0; min-width: 44px; min-height: 40px; font-size: 0 }
  .history svg { width: 20px; height: 20px }
  [role="tablist"] { order: 1; gap: 0; width: 100% }
  [role="tab"] { flex: 1; justify-content: center; padding-inline: 6px; font-size: 0.9rem }
  [role="tab"]::before { content: none }
  .paper { padding-bottom: 26px; background: var(--paper) }
  .controls { gap: 12px 8px; padding: 14px }
  .controls > button, .onward, .outputs, .outputs button { flex: 1 1 auto }
  .tools > div, .tools button { flex: 1 1 auto }
  .pump { padding: 6px 10px; font-size: 1rem }
  .pump svg { width: 56px; height: 56px }
  .pressure { min-width: 0 }
  .turn-phone { display: block }
}

/* A phone on its side gives all of its height to the board. */
@media screen and (max-height: 480px) {
  main { gap: 6px; width: min(100%, (100dvh - 55px) * 2.4); padding-block: 6px }
  hgroup { display: none }
  [role="tab"] { padding-inline: 12px }
  [role="tab"]::before { content: none }
}

@page { margin: 10mm }

@media print {
  :root, body { background: none }
  main:has(.pages) { display: block; width: auto; padding: 0 }
  main:has(.pages) > :not(.pages), .controls, main > header { display: none }
  .pages { display: block }
  .pages > svg { position: absolute }
  .pages figure { margin: 0; break-inside: avoid }
  .pages figure + figure { break-before: page }
  .pages figure svg { display: block; max-width: none; outline: 0.2mm dashed gray; outline-offset: -0.2mm }
  .pages figcaption { margin: 1mm 0 0; font-size: 9pt }
  #stencil .outline { stroke: black; stroke-width: 1.2 }
  #stencil .details { fill: none; stroke: black; stroke-width: 0.4 }
}
