@import "stet/look";

@palette { color: #1668dc; gray: warm; buttons: ink }

:root {
  --ink: #1d2433;
  --crane-yellow: #ffc928;
  --background: light-dark(#fff, #111);
  --radius: 10px;
  --font-size: 15px;
}

/* The frame */

.app { min-height: 100dvh; background: #faf5e8; color: var(--ink) }

.masthead {
  display: flex;
  flex-wrap: wrap;
  align-items: center;
  gap: .6rem 1rem;
  padding: .7rem max(1.25rem, 50vw - 46rem) 1.2rem;
  background:
    repeating-linear-gradient(-45deg, var(--ink) 0 10px, transparent 0 20px) bottom / 100% 8px no-repeat,
    var(--crane-yellow);

  img { width: 3.4rem }
  hgroup { flex: 1 1 14rem }
  h1 { font-size: 1.7rem; font-weight: 800; letter-spacing: -.02em; line-height: 1.1 }
  h1 span { font-size: 1.1rem; font-weight: 400; letter-spacing: 0; white-space: nowrap }
  p { color: inherit }
  .own { border: 2px solid var(--ink); background: white; font-weight: 600 }
}

main {
  display: grid;
  grid-template-columns: 25rem minmax(0, 1fr);
  align-items: start;
  gap: 1.25rem;
  padding: 1.25rem max(1.25rem, 50vw - 46rem);

  > section {
    padding: .5rem 1.1rem 1.1rem;
    border: 2px solid var(--ink);
    border-radius: 14px;
    background: white;
    box-shadow: 4px 4px 0 #1d243322;
  }
}

.unreadable { grid-column: 1 / -1; margin: 0 }
.small-print { grid-column: 1 / -1; color: var(--muted-foreground); font-size: .87rem; text-align: center }
[role=tabpanel] { display: grid; grid-template-columns: minmax(0, 1fr); gap: .9rem; padding-top: 1rem }
[role=tab] { font-weight: 600 }

/* The setups */

main > .setups { grid-column: 1 / -1; display: flex; flex-wrap: wrap; align-items: center; gap: .5rem 1rem; padding-block: .7rem }
.setups h2 { margin: 0; font-size: 1rem }
.setups .choices { flex: 1 1 16rem; min-width: 0 }
.setups .setup-choice { max-width: min(100%, 30rem) }
.setups .row { --gap: .35rem }

.setup-choice {
  max-width: 100%;
  height: auto;
  min-height: 2.2rem;
  padding-block: .3rem;
  font-weight: 600;
  text-align: start;
  white-space: normal;
  overflow-wrap: anywhere;

  &[aria-pressed=true] { border-color: var(--ink); background: var(--crane-yellow); color: var(--ink) }
}

.chosen-setup { margin: 0; padding-inline-start: .6rem; border-inline-start: 5px solid var(--crane-yellow); overflow-wrap: anywhere }
.chosen-setup small { display: block }

/* The form */

.job-form [role=tablist] { counter-reset: step; justify-content: space-between; gap: 0 }

.job-form [role=tab]::before {
  counter-increment: step;
  content: counter(step) / "";
  width: 1.3rem;
  border-radius: 4px;
  background: #eee9da;
  font-size: .75rem;
  line-height: 1.3rem;
}

.job-form [role=tab][aria-selected=true]::before { background: var(--crane-yellow) }

.entry { display: grid; align-content: start; gap: .3rem; min-width: 0; outline: none }
.entry :is(label, .label) { font-size: .93rem; font-weight: 600 }
.entry .segmented { justify-self: start }
.entry small { margin: 0 }
.entry textarea { min-height: 3.6rem }
.input { min-width: 0 }
.input span { white-space: nowrap }
.input input { width: 100%; font-variant-numeric: tabular-nums }
.made-up .input { border: 1px dashed #d21f1f; background: #fff3f1 }
.made-up .row { --gap: .3rem; justify-content: space-between }
.advice:not(.danger) { color: #7a5200 }
.pairs { display: grid; grid-template-columns: 1fr 1fr; gap: .9rem }
.choices { display: flex; flex-wrap: wrap; gap: .35rem }
.choices [aria-pressed=true] { border-color: var(--ink); background: var(--crane-yellow); color: var(--ink) }
.tip { margin: 0; padding: .6rem .8rem; border-radius: var(--radius); background: #fff6d6; font-size: .87rem }
.meaning { display: block; font-size: 1.15rem }

.lines { display: grid; gap: .3rem; outline: none }
.lines.loads { gap: .8rem }
.chart-line { display: grid; grid-template-columns: 2fr 3fr 2.3rem; align-items: center; gap: .2rem .4rem }
.chart-line.heads { font-size: .93rem; font-weight: 600 }
.chart-line .advice { grid-column: 1 / -1 }
.load-line { display: grid; grid-template-columns: 1fr 1fr; gap: .3rem .4rem }
.load-title { grid-column: 1 / -1; display: grid; grid-template-columns: auto 1fr auto; align-items: center; gap: .4rem }
.load-title input { font-weight: 600 }
.needed { grid-column: 1 / -1; margin-top: -.3rem }
:is(.chart-line, .load-line, .needed) > .input input { text-align: end }

.load-number {
  display: inline-grid;
  flex: none;
  place-items: center;
  width: 1.6rem;
  height: 1.6rem;
  border-radius: 50%;
  color: white;
  font-size: .85rem;
  font-weight: 700;
}

.next { justify-self: end }

/* The answers */

.result-title { display: flex; flex-wrap: wrap; align-items: center; gap: .5rem 1rem }
.result-title:has(*) { margin-block: .5rem }
.result-title .chosen-setup { flex: 1 1 14rem }
.left-out { margin-block: .5rem; overflow-wrap: anywhere }
.result > header { display: flex; flex-wrap: wrap; align-items: center; gap: .75rem }
.result [role=tablist] { flex: 1 0 auto }
.result [role=tabpanel] { gap: .6rem; padding-top: .6rem }
.rise { margin-top: .6rem }
.reaches { margin-top: .9rem; font-variant-numeric: tabular-nums }
.load-name { display: inline-flex; align-items: center; gap: .5rem; font-weight: 600; overflow-wrap: anywhere }
.reason { display: block; text-wrap: balance }
.reach { display: flex; align-items: center; gap: .3rem; font-size: 1.1rem; font-weight: 800 }

.waiting {
  display: grid;
  place-content: center;
  justify-items: center;
  gap: .5rem;
  min-height: 32rem;
  padding-block: 1.5rem;

  > * { margin: 0 }
  img { width: 5rem }
  ul { display: grid; gap: .5rem; padding: 0; list-style: none }
  li small { display: block }
}

/* The comparison */

main > .comparison { grid-column: 1 / -1; padding-top: .9rem; font-variant-numeric: tabular-nums }
.comparison h2 { margin: 0 0 .4rem; font-size: 1.2rem }
.comparison > p { margin: 0 0 .4rem }
.comparison small { display: block; font-weight: 400 }
.setup-heading { display: grid; justify-items: start; gap: .3rem; color: var(--ink); white-space: normal }
.tally { display: flex; align-items: center; gap: .3rem }
.answer { display: grid; justify-items: start }
.across table { width: 100%; table-layout: fixed }
.across :is(th, td) { min-width: 0; padding: .5rem .4rem; vertical-align: top; white-space: normal }
.across th:first-child { width: 12rem }
.by-setup { max-width: 32rem }
.by-setup td:has(.answer) { display: grid; flex-basis: 100%; grid-template-columns: minmax(0, 1fr) 8rem; align-items: start; gap: .5rem; margin-top: .2rem; padding: .3rem 0 0; border-top: 1px dotted #c9c3b2 }
.by-setup td::before { content: none } /* The table's own label can't show a load's color. */

/* The setups stand side by side if there's room, and otherwise each is a card. */
.comparison .by-setup { display: none }

@media (width < 42rem) {
  .comparison .across { display: none }
  .comparison .by-setup { display: block }
}

@media (width < 64rem) {
  .crowded .across { display: none }
  .crowded .by-setup { display: block }
}

/* The artwork's text is laid out by Arial's widths. */
svg text { font-family: Arial, Helvetica, "Liberation Sans", sans-serif; text-rendering: geometricPrecision }

/* The stage */

.picture { overflow: hidden; border: 1px solid #c9d3e0; border-radius: var(--radius) }
.stage { display: block; width: 100%; background: #f4f8fd; touch-action: none; user-select: none }
.stage .piece { cursor: grab; filter: drop-shadow(0 0 1px #1d243377) }
.stage.held .piece { cursor: grabbing }
.stage-controls { display: flex; flex-wrap: wrap; align-items: center; gap: .5rem 1.1rem }
.stage-controls label { display: flex; flex: 1 1 8rem; align-items: center; gap: .5rem }
.stage-controls input { flex: 1; width: 4rem }

/* The sheets */

.desk { display: grid; grid-template: 100% / 100%; width: 100%; aspect-ratio: 1000 / 560; padding: 1%; background: #dfe5ee }
.desk .sheet { justify-self: center; width: auto; height: 100%; padding: 2.4%; background: white; box-shadow: 0 1px 6px #1d243344 }

@media (width < 60rem) {
  main { grid-template-columns: minmax(0, 1fr); padding: .75rem }
  main > section { padding-inline: .7rem }
}

@media (width < 36rem) {
  .fictional { order: 1 }
  .job-form [role=tab] { gap: .25rem; font-size: .9rem }
  .stage-controls > button { flex-basis: 100% }
}

/* On paper. print/paper.stet has the same sizes and margin. */

@page { margin: 10mm }
@page a4 { size: A4 landscape }
@page a3 { size: A3 landscape }
@page letter { size: letter landscape }
@page tabloid { size: 17in 11in }

@media screen {
  .printout { display: none }
}

@media print {
  body { padding: 0 !important } /* A notice makes room for itself here. */
  body > :not(.printout) { display: none !important }
  .paper { break-inside: avoid }
  .paper + .paper { break-before: page }
  .paper-a4 { page: a4 }
  .paper-a3 { page: a3 }
  .paper-letter { page: letter }
  .paper-tabloid { page: tabloid }
  .paper .sheet { display: block; max-width: none }
}
