@import "stet/look";

@palette { color: #b9dc62 }

:root {
  --font-heading: "Iowan Old Style", "Palatino Linotype", Palatino, Charter, Georgia, serif;
  --font-size: 15px;
  --radius: 10px;
  --night: #09120c;
  --line: #27402d;
  --ink: #edf3dc;
  --faint: #a2b59a;
  --leaf: #b9dc62;

  /* These are the colors of a verdict's marks, in marks.stet. The channels are for see-through shades. */
  --gold-channels: 255 207 92;
  --blue-channels: 132 200 255;
  --gold: rgb(var(--gold-channels));
  --blue: rgb(var(--blue-channels));
  --rose: #d65476;

  /* A rem grows with the browser's font. This is its size at the usual font, for what mustn't grow. */
  --usual-rem: 16px;

  /* What takes room from the clearing is in pixels, so that a large font doesn't shrink it. */
  --gutter: clamp(12px, 2vw, 28px);
  --bar-height: 68px;
  --shared-width: calc(100vw - 3 * var(--gutter));
  --widest-clearing: min((100dvh - var(--bar-height) - var(--gutter)) * 1.5, 1200px);

  /* This is the clearing at the usual font, beside a panel of its full width. */
  --usual-clearing: min(var(--shared-width) - 19.5 * var(--usual-rem), var(--widest-clearing));

  /* The panel does grow with the font, but by no more than a fifth of the clearing. */
  --panel-width: min(19.5rem, var(--shared-width) - 0.8 * var(--usual-clearing));

  /* The clearing is as large as fits beside the panel, and is the same size on every screen of a game. */
  --clearing-width: min(var(--shared-width) - var(--panel-width), var(--widest-clearing));
}

body {
  background: radial-gradient(120% 90% at 35% 0%, #142619, var(--night) 70%) no-repeat var(--night);
  color: var(--ink);
}

h1, h2, h3 { margin: 0; outline: none; font-family: var(--font-heading); font-weight: 500; letter-spacing: -0.01em }
small { color: var(--faint) }

/* A large font makes a button taller only where the window has the height for it. */
button { min-height: min(2.6rem, max(2.6 * var(--usual-rem), 8dvh)) }
button:not(.primary, .ghost) { background: #16281b; border-color: var(--line); color: var(--ink) }
button:not(.primary, :disabled):hover { background: #1f3826 }
button.primary { background: var(--leaf); color: var(--night); font-weight: 650 }
button.primary:not(:disabled):hover { background: #cdee7c }

/* The frame */

.app {
  width: calc(var(--clearing-width) + var(--gutter) + var(--panel-width));
  margin-inline: auto;

  /* A large font always gets a scroll bar, so that a longer prompt can't bring one and shift a figure. */
  min-height: calc(100dvh + clamp(0px, 1rem - var(--usual-rem), 1px));

  /* It's centered by the clearing's height alone, so that a taller panel never shifts a figure. */
  padding-block: max(0px, (100dvh - var(--bar-height) - var(--gutter) - var(--clearing-width) / 1.5) / 2) var(--gutter);
  background: none;
  color: var(--ink);
}

/* What's in the bar grows with the font only as far as the bar has room. */
.bar { container-type: inline-size; display: flex; align-items: center; justify-content: space-between; gap: 16px; height: var(--bar-height) }
.bar h1 { font-size: min(1.55rem, 3.2cqi); white-space: nowrap }
.bar h1 em { color: var(--leaf) }

.scene {
  display: grid;
  grid-template-columns: var(--clearing-width) var(--panel-width);
  gap: var(--gutter);
}

/* The levels and the lanterns */

.progress { display: flex; align-items: center; gap: 1.25em; font-size: min(1rem, 2.9cqi) }
.progress > small { font-size: 0.8em }
.ladder { display: grid; grid-auto-flow: column; grid-auto-columns: minmax(min-content, 2.5em); gap: 0.3em; margin: 0; padding: 0; list-style: none }

.ladder li {
  display: grid;
  grid-template-columns: 1fr 1fr;
  gap: 2px;
  margin: 0;
  color: #7d9279;
  font-size: 0.75em;
  text-align: center;
}

.ladder li span { grid-column: 1 / -1; min-width: max-content }
.ladder li[aria-current] { color: var(--ink); font-weight: 700 }
.ladder i { height: 5px; border-radius: 3px; background: var(--line) }
.ladder [aria-current] i { background: #55745a }
.ladder li i.filled { background: var(--leaf) }

.lanterns { display: flex; gap: 0.08em; color: #3c5441; font-size: 1.25em }
.lanterns svg { width: 1em; height: 1em; transition: color 0.6s }
.lanterns .burning { color: var(--gold); fill: rgb(var(--gold-channels) / 0.45); filter: drop-shadow(0 0 5px rgb(255 190 70 / 0.6)) }

@container (max-width: 56rem) { .progress > small { display: none } }

/* The clearing */

.clearing {
  position: sticky;
  top: 8px;
  z-index: 1;
  align-self: start;
  aspect-ratio: 3 / 2;
  border-radius: 14px;
  background: #26472a;
  box-shadow: 0 0 0 1px var(--line);
  user-select: none;
}

.clearing > canvas { position: absolute; inset: 0; width: 100%; height: 100%; border-radius: inherit }
#marks.lit { animation: appear 0.5s ease-out }

.caption {
  position: absolute;
  bottom: 12px;
  left: 12px;
  padding: 0.3em 0.85em;
  border-radius: 2rem;
  background: rgb(9 18 12 / 0.88);
  font: italic min(1.05rem, max(17px, 4vmin)) var(--font-heading);
  pointer-events: none;
  animation: appear 0.5s ease-out;
}

@keyframes appear { from { opacity: 0 } }

/* The panel beside it */

.panel { display: flex; flex-direction: column; gap: 1rem; min-width: 0 }
.headline { font-size: 2.1rem; text-wrap: balance; line-height: 1.12 }
.lead { color: var(--faint); font-size: 1.02rem; line-height: 1.5 }
.actions { display: grid; gap: 0.5rem; margin-top: auto }
.way-in { display: grid; gap: 0.5rem }
.way-in small { color: var(--blue) }
.best, .usual { color: var(--gold) }
.notice { padding: 0.5rem 0.75rem; border: 1px dashed rgb(var(--blue-channels) / 0.55); border-radius: var(--radius); color: var(--blue) }
.notice:focus { outline: none; scroll-margin-top: 100dvh }
.side-by-side { display: flex; gap: 0.5rem }
.side-by-side > * { flex: 1 1 auto }

.steps { display: grid; gap: 0.8rem; margin: 0.25rem 0; padding: 0; list-style: none; counter-reset: step }
.steps li { position: relative; margin: 0; padding-left: 2.25rem; counter-increment: step; line-height: 1.5rem }

.steps li::before {
  content: counter(step);
  position: absolute;
  left: 0;
  width: 1.5rem;
  border-radius: 50%;
  box-shadow: 0 0 0 1px var(--line);
  color: var(--leaf);
  font-size: 0.8rem;
  text-align: center;
}

.panel hgroup.prompt { align-content: start; min-height: 8.75rem }
.panel hgroup { display: grid; gap: 0.4rem }
:is(.panel, .results) .eyebrow { color: var(--leaf); font-size: 0.75rem; letter-spacing: 0.12em; text-transform: uppercase }

/* Painting */

#surface { position: absolute; inset: 0; border-radius: inherit; overflow: hidden; touch-action: none }
#surface.open { cursor: crosshair }
#surface svg { display: block; width: 100%; height: 100%; pointer-events: none }
@media (hover: none) { .keys { display: none } }
.brush { fill: rgb(255 255 255 / 0.15); stroke: #fff; stroke-width: 0.4 }

/* The verdict */

.match { display: grid; grid-template-columns: 1fr auto; align-items: baseline; gap: 0.4rem }
.match strong { font: 2.4rem / 1 var(--font-heading) }
.match.found strong { color: var(--gold) }
.gauge { position: relative; grid-column: 1 / -1; height: 0.45rem; border-radius: 1rem; background: var(--line) }
.gauge span { display: block; height: 100%; border-radius: inherit; background: var(--faint) }
.match.found .gauge span { background: var(--gold) }
.gauge i { position: absolute; top: -0.25rem; bottom: -0.25rem; width: 2px; background: var(--ink) }

.cells { display: grid; grid-template-columns: 1fr; gap: 0.3rem; margin: 0 }
.cells div { display: flex; align-items: center; gap: 0.6rem }
.cells div::before { content: ""; width: 0.75rem; height: 0.75rem; border-radius: 3px; background: var(--swatch) }
.cells dt { color: var(--faint) }
.cells dd { margin: 0 0 0 auto; font-variant-numeric: tabular-nums }
.inside { --swatch: var(--gold) }
.outside { --swatch: var(--rose) }
.missed { --swatch: var(--blue) }

.parts { display: flex; flex-wrap: wrap; gap: 0.35rem; margin: 0; padding: 0; list-style: none }

.parts li {
  display: flex;
  align-items: center;
  gap: 0.35rem;
  margin: 0;
  padding: 0.15rem 0.65rem;
  border: 1px solid rgb(var(--gold-channels) / 0.35);
  border-radius: 1rem;
  color: var(--gold);
  font-size: 0.85rem;
}

.parts li.unseen { border: 1px dashed rgb(var(--blue-channels) / 0.55); color: var(--blue) }
.buried { color: var(--blue) }
.panel .ghost { color: var(--faint) }
.panel .ghost:hover { color: var(--ink) }
#link-by-hand { scroll-margin-bottom: 0.5rem }

/* The tools */

.toolbox { display: grid; gap: 0.75rem; min-width: 0; margin: 0; padding: 0; border: 0 }
.toolbox .buttons { display: grid; grid-template-columns: repeat(3, minmax(0, 1fr)); gap: 0.4rem }
.toolbox button { padding-inline: 0.4rem }
.toolbox .tool { flex-direction: column; gap: 0.2rem; height: auto; padding-block: 0.6rem }
.toolbox .tool[aria-pressed="true"] { border-color: var(--gold); background: #33341a; color: var(--gold) }
.toolbox label { display: grid; grid-template-columns: auto 1fr; align-items: center; gap: 0.75rem; color: var(--faint) }
.toolbox input { grid-area: 1 / 2; margin: 0 }

/* The results */

.app.reading { width: auto; max-width: 76rem; padding: 0 var(--gutter) 3rem }
.results { display: grid; grid-template-columns: repeat(auto-fit, minmax(min(100%, 19rem), 1fr)); gap: 1rem }
.results h2 { font-size: 1.3rem }
.results > section { display: flex; flex-direction: column; gap: 0.75rem }
.results .box { padding: min(1.25rem, 6.25vw); border: 1px solid var(--line); border-radius: 14px; background: rgb(20 38 25 / 0.55) }
.threshold strong { color: var(--leaf); font: min(5.5rem, 28vw) / 1 var(--font-heading) }
.threshold strong.unmeasured { color: var(--faint); font-size: min(2.4rem, 12vw); line-height: 1.5 }

.tallies { display: grid; gap: 0.7rem; margin: 0 }
.tallies div { display: grid; grid-template-columns: 64px 1fr; align-items: center }
.tallies dt { color: var(--ink) }
.tallies dd { display: grid; grid-template-columns: 1fr 68px; align-items: center; margin: 0; color: var(--faint); text-align: right }
.tallies .gauge { grid-column: auto }
.tallies .gauge span { background: var(--blue) }

.chart svg { width: 100%; max-height: 18rem }
.chart text { fill: var(--faint); font-size: 11px; text-anchor: end; dominant-baseline: middle }
.chart line { stroke: var(--line) }
.chart polyline { fill: none; stroke: var(--faint); stroke-width: 1.5 }
.chart circle { fill: var(--night); stroke: var(--blue); stroke-width: 2 }
.chart circle.filled { fill: var(--gold); stroke: var(--gold) }
.results .box > small:last-child { margin-top: auto }

.results .notes { grid-column: 1 / -1; margin-top: 0.75rem }
.notes header { display: flex; flex-wrap: wrap; align-items: baseline; justify-content: space-between; gap: 0.25rem 1rem }
.notes .key { display: flex; flex-wrap: wrap; gap: 0.25rem 1rem; color: var(--faint); font-size: 0.85rem }
.notes .key span::before { content: ""; display: inline-block; width: 0.7rem; height: 0.7rem; margin-right: 0.4rem; border-radius: 3px; background: var(--swatch) }
.notes ol { display: grid; grid-template-columns: repeat(auto-fill, minmax(min(45%, 13rem), 1fr)); gap: 1.25rem 1rem; margin: 0; padding: 0; list-style: none }
.notes li { display: flex; flex-direction: column; gap: 0.1rem; margin: 0 }
.notes canvas { width: 100%; height: auto; margin-bottom: 0.4rem; border-radius: 10px; background: #2c5232 }
.notes h3 { font-size: 1.1rem }
.notes .unseen { color: var(--blue) }

/* The journal */

.journal > header, .outings footer { display: flex; grid-column: 1 / -1; flex-wrap: wrap; align-items: center; justify-content: space-between; gap: 0.5rem 1rem }
.journal > header h2 { font-size: 2.1rem }
.threshold strong span { font-size: 2rem }
.rates .tallies .gauge span { background: var(--faint) }
.rates .tallies .held .gauge span { background: var(--gold) }
.journal .tallies dd { grid-template-columns: 1fr 88px }

.outings { grid-column: 1 / -1; min-width: 0 }
.outings footer { margin-top: auto }

/* It reaches past the table on both sides, to leave room for the marks on a row under the mouse. */
.outings .scroller { position: relative; overflow: auto; margin-inline: -10px; padding-inline: 10px }
.outings tr:hover td:first-child { box-shadow: -0.625rem 0 #242522 }
.outings tr:hover td:last-child { box-shadow: 0.625rem 0 #242522 }

.outings table { font-variant-numeric: normal }
.outings :is(th, td) { padding: 0.3rem 6px 0.3rem 0; border-color: var(--line) }
.outings :is(th, td):last-child { width: 92px; max-width: 92px; padding-right: 3px; text-align: end }
.outings th { position: relative; z-index: 1; height: 2rem; border: 0; box-shadow: 0 1px #777a73; color: var(--faint); vertical-align: middle }
.outings td { height: 2.625rem; overflow: hidden; text-overflow: ellipsis }
.outings .day { margin-right: 0.3rem }
.outings .badge { margin: 0; background: rgb(var(--gold-channels) / 0.15); color: var(--gold) }

dialog.confirm { border: 1px solid var(--line); background: #102015; color: var(--ink) }
dialog.confirm p { margin-top: 0.5rem; color: var(--faint) }
dialog.confirm button.danger { background: #a3304f; color: #fff }

/* In three columns, the list goes beside the box before it. */
@media (min-width: 61.5em) {
  .outings { grid-column: span 2 }
  .chart:has(+ .outings) { align-self: start }
}

@media (max-width: 420px) {
  .results .box.outings { padding-inline: 10px }

  /* The four columns have no room here to grow with the font. */
  .outings :is(th, td, td button) { font-size: calc(0.85 * min(1rem, var(--usual-rem))) }
  .outings td button { padding-inline: 8px }
}

/* In a short window, the panel's main button stays in reach while the rest of it scrolls. */
@media (max-height: 760px) and (max-aspect-ratio: 1), (max-height: 600px) {
  .panel .actions { display: contents }
  .panel .actions > :is(.primary, .way-in) { position: sticky; bottom: 8px; box-shadow: 0 0 8px 8px var(--night) }
  .way-in { background: var(--night) }
}

/* A phone on its side has room only for what's needed. */
@media (max-height: 480px) {
  :root { --bar-height: 48px; --font-size: 14px }
  .panel { gap: 0.6rem }
  .panel hgroup.prompt { min-height: 0 }
  .panel .eyebrow, .prompt .lead, .panel > .lead { display: none }
  .headline { font-size: 1.5rem }
}

/* On a phone or an upright tablet, the panel goes below the clearing. */
@media (max-aspect-ratio: 1), (max-width: 560px) {
  .app { width: auto; padding: 0 var(--gutter) var(--gutter) }
  .panel { gap: 0.75rem }
  .panel hgroup.prompt { min-height: 7.5rem }
  .scene { display: flex; flex-direction: column }

  /* It sticks on top of the panel, so it has to leave some of the window for that. */
  .clearing { align-self: center; width: min(100%, (100dvh - 144px) * 1.5) }

  .headline { font-size: 1.7rem }
  .bar { --unit: min(1rem, 5cqi, max(var(--usual-rem), 4dvh)); flex-wrap: wrap; row-gap: 0.4rem; height: auto; padding-block: 12px }
  .bar h1 { font-size: calc(1.55 * var(--unit)) }
  .progress { flex: 1 0 18em; gap: 0.75em; font-size: var(--unit) }
  .progress > small { display: none }
  .ladder { flex: 1; grid-auto-columns: 1fr }
}
