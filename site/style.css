@import "stet/look";

@palette { color: #1f5673; gray: warm }

:root {
  --font-heading: "Iowan Old Style", "Palatino Linotype", Palatino, Georgia, "Liberation Serif", serif;
  --radius: 8px;
  --paper: #f3eee3;
  --ink: #2b2620;
  --rule: #d9d1c0;
  --untouchable: #c22d1b;
  --good: #2f7546;
  --caution: #9a5b00;
}

/* The frame */

:root, body { margin: 0; background: var(--paper) }
.app { background: none; max-width: 96rem; margin: auto; padding: 0 1.5rem 2rem }
.definitions { position: absolute; width: 0; height: 0 }
.masthead { display: flex; flex-wrap: wrap; gap: 0.5rem 1rem; align-items: center; justify-content: space-between; padding: 1rem 0 }
.app :is(h2, h3) { margin: 0; font-family: var(--font-heading) }
.masthead h1 { font-size: 1.75rem }
.app > main { display: grid; grid-template-columns: minmax(0, 9fr) minmax(0, 11fr); gap: 2rem; align-items: start }

/* What things are made of, in every drawing */

.paint-object { --paint: #b9a58c }
.holds-clock .paint-object, .holds-beetle .paint-object { --paint: #8a5438 }
.holds-painting .paint-object { --paint: #c79b3f }
.holds-relief .paint-object { --paint: #d8cfba }
.paint-polyether { --paint: #e6c742 }
.paint-polyester { --paint: #666a72 }
.paint-polyethylene { --paint: #3f8fc0 }
.paint-dense_polyethylene { --paint: #6a55a8 }
.paint-corrugated { --paint: #aeb6b8 }
.paint-foam_board { --paint: #fdfcf8 }
.paint-polystyrene { --paint: #b4dcc6 }
.paint-plywood { --paint: #ecca94 }
.paint-pine { --paint: #d29f5c }

/* The cutaway */

.cutaway { margin: 0 }
.cutaway > svg { display: block; width: 100%; max-height: 46vh; cursor: grab; touch-action: pan-y; user-select: none }
.facet { fill: color-mix(in srgb, var(--paint), #2a1c10 var(--shade, 0%)); stroke: color-mix(in srgb, var(--paint), #2a1c10 55%); stroke-width: 0.7; stroke-linejoin: round }
.shade-depth { --shade: 10% }
.shade-width { --shade: 24% }
svg .paint-zone { fill: url(#hatching); stroke: var(--untouchable); stroke-width: 1.2 }
.dimension { fill: var(--ink); font-size: 14px; font-weight: 600; text-anchor: middle }
.dimension line { stroke: var(--ink) }
.dimension text { fill: white }
.sliders { display: flex; gap: 1.5rem }
.sliders label { display: flex; flex: 1; gap: 0.6rem; align-items: center; white-space: nowrap }
.sliders input { flex: 1; width: 0; min-width: 0 }

/* The figures and the findings */

.result { display: grid; gap: 0.75rem }
.result h2 { display: flex; gap: 1rem; align-items: center; justify-content: space-between; font-size: 1.5rem; font-style: italic; font-weight: 400; overflow-wrap: anywhere }
.packed { margin: -0.6rem 0 0; font-weight: 600 }
.stencil { padding: 0.2rem 0.5rem; border: 2px solid; color: var(--untouchable); font: 700 0.75rem var(--font-sans); letter-spacing: 0.08em; text-transform: uppercase; white-space: nowrap }
.figures { display: grid; grid-template-columns: auto auto; gap: 0.75rem 1.5rem; margin: 0; padding-top: 0.75rem; border-top: 1px solid var(--rule) }
.figures dt { color: var(--muted-foreground); font-size: 0.72rem; font-weight: 600; letter-spacing: 0.06em; text-transform: uppercase }
.figures dd { margin: 0; font-size: 0.82rem; overflow-wrap: anywhere }
.figures dt + dd { font: 700 1.35rem/1.35 var(--font-heading); font-variant-numeric: lining-nums }
.findings { display: grid; gap: 0.35rem; margin: 0; padding: 0; list-style: none }
.findings li { display: flex; gap: 0.6rem; align-items: center; padding: 0.55rem 0.75rem; border-radius: var(--radius); background: color-mix(in srgb, var(--tone) 7%, white); box-shadow: inset 0 0 0 1px color-mix(in srgb, var(--tone) 35%, white) }
.findings p { flex: 1; margin: 0; overflow-wrap: anywhere }
.findings svg, .findings strong { flex: none; color: var(--tone) }
.basis { margin: 0; font-size: 0.82rem; break-before: avoid }
.is-sound, .is-clear { --tone: var(--good) }
.is-warning, .is-tight, .is-tipped { --tone: var(--caution) }
.is-danger, .is-blocked { --tone: var(--untouchable) }

/* The forms */

.bench { border: 1px solid var(--rule); border-radius: 12px; background: #fffefb }
.fields { display: grid; grid-template-columns: repeat(4, minmax(0, 1fr)); gap: 0.75rem }
.refusals { position: fixed; inset: auto 0.75rem 1rem; z-index: 10; width: fit-content; max-height: 40vh; margin: auto; overflow: auto; border-radius: var(--radius); background: var(--ink); color: white }
.refusals p { display: flex; gap: 1rem; align-items: center; justify-content: space-between; margin: 0.6rem 1rem; overflow-wrap: anywhere }
.refusals button { flex: none; color: inherit }
.fields .triple { grid-column: span 3 }
.fields :is(input, select) { width: 100%; min-width: 0 }
.explained { display: flex; flex-wrap: wrap; gap: 0.4rem 0.75rem; align-items: center }
.explained > :last-child { flex: 1 1 16rem; margin: 0 }
.bench [role="tablist"] { padding: 0.35rem 1.25rem 0 }
.bench [role="tab"] { padding-block: 0.75rem; font-size: 1rem }
.bench [role="tab"] small { color: var(--muted-foreground); font: italic 1.1rem var(--font-heading) }
.bench [role="tabpanel"] { display: grid; grid-template-columns: minmax(0, 1fr); gap: 1rem; padding: 1.25rem }
.choices { min-width: 0; margin: 0; padding: 0; border: 0 }
.choices > div { display: grid; grid-template-columns: repeat(auto-fit, minmax(8.75rem, 1fr)); gap: 0.4rem }
.choices button { display: grid; gap: 0; justify-content: start; padding: 0.45rem 0.65rem; border: 1px solid var(--rule); border-radius: var(--radius); text-align: start }
.choices small { color: var(--muted-foreground) }
:is(.choices, .face-picker) [aria-pressed="true"]:enabled { border-color: var(--primary); background: #e9f1f5; box-shadow: 0 0 0 1px var(--primary) }
.swatch { display: inline-block; width: 0.75em; height: 0.75em; margin-right: 0.4em; border-radius: 2px; background: var(--paint); box-shadow: inset 0 0 0 1px #0005; print-color-adjust: exact }
.bench h3 { font-size: 1.3rem }
.halves { display: grid; grid-template-columns: repeat(auto-fit, minmax(min(17rem, 100%), 1fr)); gap: 1rem; align-items: start }

/* The faces */

.face { fill: #ebe3d3; stroke: #6d6250 }
.face.flagged { fill: #fbe3dc; stroke: var(--untouchable); stroke-width: 2; stroke-dasharray: 5 3 }
.note { fill: var(--muted-foreground); font-size: 12px; text-anchor: middle }
.face-picker { display: grid; grid-template-columns: repeat(6, minmax(0, 1fr)); gap: 0.4rem }
.face-picker button { display: grid; gap: 0.15rem; justify-items: center; padding: 0.4rem 0.2rem 0.25rem; border: 1px solid var(--rule); border-radius: var(--radius) }
.face-picker button > span { display: flex; gap: 0.2rem; align-items: center; font-size: 0.82rem }
.thumbnail { width: 100%; height: 3.5rem }
.face-editor { display: block; width: 100%; outline: none; cursor: crosshair; user-select: none }
.face-editor.takes-finger { touch-action: none }
.face-editor :is(.paint-zone, .zone-number) { cursor: move }
.zone-number circle { fill: var(--untouchable) }
.zone-number text { fill: white; font-size: 12px; font-weight: 700; text-anchor: middle }
.zones { display: grid; gap: 1rem; justify-items: start; padding-top: 1rem; outline: none }
.zone { display: grid; gap: 0.35rem }
.zone header { display: flex; gap: 0.4rem; align-items: center }
.zone header input { flex: 1; min-width: 0 }
.zone b { width: 1.4rem; border-radius: 50%; background: var(--untouchable); color: white; font-size: 0.78rem; line-height: 1.4rem; text-align: center }
.zone .fields { gap: 0.35rem }
.zone label { gap: 0.1rem; color: var(--muted-foreground); font-size: 0.78rem }
.zone label input { padding-inline: 0.5rem 0.1rem }

/* The cushion curve */

.curve { width: 100% }
.curve .range { fill: #dcefdf }
.curve .axis { fill: none; stroke: #8d8474 }
.curve polyline { fill: none; stroke: var(--ink); stroke-width: 2 }
.curve .chosen { fill: var(--good) }
.curve .lined { fill: var(--caution) }
.curve .limit { fill: var(--untouchable); text-anchor: end }
.curve .limit line { stroke: var(--untouchable); stroke-width: 1.2; stroke-dasharray: 5 3 }
.curve g { stroke: white; stroke-width: 3; paint-order: stroke; font-size: 12px; font-weight: 700; text-anchor: middle }
.verdict { --gap: 0.6rem }

/* The tables */

.bench table { --background: #fffefb; --row-background: #fffefb }
.bench tbody :is(td, th) { height: auto; padding-block: 0.4rem }
.bench .layer-table tbody tr:last-child > * { border-top: 1px solid var(--ink); font-weight: 700 }

/* The route */

.doorways { display: grid; grid-template-columns: repeat(auto-fill, minmax(9rem, 1fr)); gap: 1rem 0.6rem; margin: 0; padding: 0; list-style: none }
.doorways li { position: relative; display: grid; align-content: start; margin: 0; overflow-wrap: anywhere; break-inside: avoid }
.doorways svg { width: 100%; margin-bottom: 0.4rem; border-radius: var(--radius); background: linear-gradient(#e6dfd0 96.4%, #8d8474 0); font-size: 11px; text-anchor: middle }
.doorways span { font-size: 0.8rem }
.doorways strong { color: var(--tone); font-size: 0.8rem; font-weight: 500 }
.doorways small { color: var(--muted-foreground) }
.doorways mark { position: absolute; top: -0.55rem; left: 0.3rem; padding: 0 0.5rem; border-radius: 1rem; background: var(--ink); color: white; font-size: 0.75rem }
.opening { fill: white }
.jamb { fill: none; stroke: var(--tone); stroke-width: 1.5 }
.trolley { fill: #4a4d52 }
.door { flex: 1 }
.door, .door > div { display: flex; flex-wrap: wrap; gap: 0.4rem 0.75rem; align-items: center }
.door > input { flex: 1 1 7rem; width: 0 }
.beside { display: flex; gap: 0.4rem; align-items: center }
.beside input { width: 5.5rem }
.spread { display: flex; flex-wrap: wrap; gap: 0.5rem 1rem; align-items: center; justify-content: space-between }
.pad-plans { display: grid; grid-template-columns: repeat(auto-fit, minmax(13rem, 1fr)); gap: 1rem }
.pad-plans figure { margin: 0; break-inside: avoid }
.pad-plans svg { width: 100%; max-height: 12rem }
.pad-plans figcaption { display: grid; color: inherit; font-size: 0.82rem; text-align: center }

/* Wide windows, narrow ones, those with no touch screen, and paper */

.toolbar { --gap: 0.25rem }
.toolbar [role="menuitem"] { height: auto; white-space: normal; overflow-wrap: anywhere }

@media screen and (width >= 62rem) {
  .result { position: sticky; top: 1rem }
  .bench :is(.pad-table, .cutting-table) :is(td, th):not(:first-child) { padding-inline-start: 0 }
  .bench .pad-table td { white-space: normal }
  .bench :is(.pad-table, .cutting-table) :is(td, th):not(:last-child) { padding-inline-end: 0.5rem }
}

@media (width < 62rem) {
  .app > main { grid-template-columns: minmax(0, 1fr); gap: 1rem }
}

@media screen and (width < 36rem) {
  .app { padding-inline: 0.75rem }
  .toolbar > .ghost:not(.icon) { padding-inline: 0.4rem }
  .result h2 { font-size: 1.2rem }
  .figures { display: flex; flex-wrap: wrap; justify-content: space-between }
  .bench [role="tablist"] { gap: 0; justify-content: space-between; padding-inline: 0.75rem }
  .bench [role="tabpanel"] { padding: 0.75rem }
  .fields:has(.triple) { grid-template-columns: repeat(2, minmax(0, 1fr)) }
  .fields .triple, .fields .triple + label { grid-column: span 2 }
  .door > input { flex-basis: 100% }
  .door .beside input { width: 5.25rem; padding-inline: 0.5rem 0.1rem }
}

@media not all and (any-pointer: coarse) {
  .finger-switch { display: none }
}

@media print {
  :root, body { background: none }
  .cutting-table th:nth-child(n + 4) { text-align: end }
  .screen-only, .sliders, .bench [role="tablist"] { display: none }
  .app > main, .bench [role="tabpanel"] { display: block; padding: 0 }
  .bench { border: 0; background: none; break-before: page }
  .bench hgroup { margin-block: 1rem; break-after: avoid }
}
