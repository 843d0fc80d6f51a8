@import "stet/look";

@palette { color: #2f6b4f; gray: warm }

/* The page is a field notebook: warm paper, green ink, and a few colors for the birds' news. */
:root {
  --font-heading: "Iowan Old Style", "Palatino Linotype", Palatino, Charter, Georgia, "Liberation Serif", serif;
  --radius: 10px;
  --paper: light-dark(#f7f4ea, #151a17);
  --sheet: light-dark(#fffefa, #1d2420);
  --rule: light-dark(#e6e0cf, #303a34);
  --ink: light-dark(#22302a, #edf0e8);
  --green: light-dark(#2c7a55, #6fc79a);
  --amber: light-dark(#9a6200, #ecb856);
  --rust: light-dark(#b63f26, #f58f76);
  --violet: light-dark(#6f55a8, #b9a3ee);
  --blue: light-dark(#3d6f96, #8bbbe0);
  --gray: light-dark(#6f6d62, #a3a89f);
  --sky: light-dark(#dfe8dc, #b4c4b4);
  --tone: var(--green);
}

[data-standing="overdue"] { --tone: var(--rust) }
[data-standing="unsettled"] { --tone: var(--violet) }
[data-standing="due"] { --tone: var(--amber) }
[data-standing="expected"] { --tone: var(--blue) }
[data-standing="past"], [data-standing="not_found"], [data-standing="unknown"] { --tone: var(--gray) }

body { background: var(--paper) }
.shell > header { background: var(--sheet) }
.brand { font-family: var(--font-heading); font-size: 1.2rem }
main.flow { max-width: 76rem }
h1 { font-size: clamp(1.6rem, 1.1rem + 2vw, 2.4rem); font-weight: 600; line-height: 1.15 }
h2 { font-family: var(--font-heading); font-size: 1.3rem; font-weight: 600 }
.standing { color: var(--tone); font-weight: 600 }

.sheet {
  background: var(--sheet);
  --row-background: var(--sheet);
  border: 1px solid var(--rule);
  border-radius: 14px;
  padding: 1rem 1.25rem;
  min-width: 0;
}

.sample-notice, .suggestions {
  display: flex;
  flex-wrap: wrap;
  gap: 0.5rem 1rem;
  align-items: center;
  justify-content: space-between;
  padding: 0.5rem 0.5rem 0.5rem 1rem;
  border-radius: var(--radius);
  background: color-mix(in srgb, var(--amber) 13%, var(--paper));
}

.sample-notice p, .suggestions p { margin: 0; max-width: none }
.suggestions { background: color-mix(in srgb, var(--blue) 13%, var(--paper)) }

.portrait {
  display: grid;
  flex: none;
  place-items: center;
  width: var(--portrait-size, 2.4rem);
  height: var(--portrait-size, 2.4rem);
  border-radius: 50%;
  background: var(--sky);
  color: #3c4a41;
}

/* Timelines */

.timeline { display: block }
.timeline > * { margin: 0 }
.lane { display: grid; grid-template-columns: var(--label-width, 17.5rem) minmax(0, 1fr); align-items: center }
.lane:not(.heading) { border-top: 1px solid var(--rule) }
.lane .label { display: flex; gap: 0.6rem; align-items: center; min-width: 0; line-height: 1.25; overflow-wrap: anywhere }
.lane .label small { display: block; color: var(--muted-foreground) }
.ruler, .track { display: block; width: 100% }
.ruler { height: 22px; font-size: 0.75rem; fill: var(--muted-foreground); text-anchor: middle }
/* A track is cut off a little past its ends, which leaves room for a dot on its first or last day. */
.track { height: 46px; overflow: visible; clip-path: inset(0 -6px) }
.track .grid { stroke: var(--rule) }
.track .future { fill: var(--gray); opacity: 0.09 }
.track .hill { fill: var(--tone); opacity: 0.27 }
.track .window { fill: var(--tone) }
.track .no-start, .chart .no-start { stroke: var(--green); stroke-width: 2; stroke-dasharray: 2 3 }
.track .first-seen { fill: var(--ink); stroke: var(--sheet); stroke-width: 1.5 }
.track .effort { fill: var(--gray); stroke: var(--gray) }
.track .effort.incomplete { fill: transparent }
.lane.bird:not([data-standing="arrived"]) .window { fill: var(--sheet); stroke: var(--tone); stroke-width: 1.5 }

.legend {
  display: flex;
  flex-wrap: wrap;
  gap: 0.25rem 1.1rem;
  margin: 0;
  padding: 0.75rem 0 0;
  list-style: none;
  font-size: 0.8rem;
  color: var(--muted-foreground);
}

.legend li { display: flex; gap: 0.4rem; align-items: center; margin: 0 }
.key { display: inline-block; box-sizing: border-box }
.key.window, .key.forecast { width: 20px; height: 7px; border-radius: 4px }
.key.window { background: var(--green) }
.key.no-start { width: 20px; border-top: 2px dotted var(--green) }
.key.forecast { border: 1.5px solid var(--blue) }
.key.first-seen { width: 8px; height: 8px; border-radius: 50%; background: var(--ink) }
.key.effort { width: 6px; height: 13px; border: 1px solid var(--gray); background: var(--gray) }
.key.effort.incomplete { background: none }

@media (max-width: 40rem) {
  .sheet { padding: 0.75rem }
  .lane { grid-template-columns: minmax(0, 1fr) }
  .lane .label { padding-top: 0.5rem }
}

/* This spring */

.masthead { display: flex; flex-wrap: wrap; gap: 0.25rem 1rem; align-items: center; justify-content: space-between }
.masthead p { width: 15rem; margin: 0; color: var(--muted-foreground); font-size: 1rem }
.masthead h1 { flex-basis: 100%; margin: 0.25rem 0 0 }
.rewind { display: flex; flex: 0 1 32rem; gap: 0.6rem; align-items: center; white-space: nowrap }
.rewind input { flex: 1; min-width: 4rem }
.rewind select { width: auto }
.board { display: flex; flex-direction: row-reverse; gap: 1rem; align-items: start }
.board .timeline { flex: 1 }
.lookout { display: grid; flex: 0 0 20rem; gap: 0.6rem }
.lookout article { display: block; padding: 0.8rem 1rem; margin: 0 }
.lookout header { display: flex; margin: 0; gap: 0.6rem; align-items: center }
.lookout h2 { flex: 1; margin: 0; font-size: 1.2rem; line-height: 1.1; overflow-wrap: anywhere }
.lookout p { margin: 0.45rem 0; line-height: 1.4 }
.lookout .standing { padding: 0.1rem 0.55rem; border-radius: 1rem; font-size: 0.8rem; background: color-mix(in srgb, var(--tone) 11%, transparent) }
.chances { display: grid; gap: 0.1rem; margin: 0; font-size: 0.8rem }
.chances div { display: flex; justify-content: space-between; gap: 0.5rem }
.chances dt { margin: 0; font-size: inherit; font-weight: 400; color: var(--muted-foreground) }
.chances dd { display: flex; align-items: center; justify-content: space-between; width: 7.6rem; margin: 0; font-weight: 600 }
.meter { width: 3.6rem; height: 5px; border-radius: 3px; background: var(--rule); overflow: hidden }
.meter span { display: block; height: 100%; background: var(--tone) }

.welcome { display: grid; justify-items: center; gap: 1.25rem; padding: 4rem 1.25rem; text-align: center }
.welcome > * { margin: 0; max-width: 36rem; justify-content: center }
.welcome p { font-size: 1.05rem }
.flock { display: flex; gap: 0.75rem; --portrait-size: 5rem }

@media (max-width: 62rem) {
  .board { flex-direction: column; align-items: stretch }
  .lookout { flex: none; grid-template-columns: repeat(auto-fill, minmax(17rem, 1fr)) }
}

/* The walk form */

dialog.walk-form { width: min(38rem, 100vw - 1rem); max-width: none }
.pair { display: grid; grid-template-columns: 1fr 1fr; gap: 0.75rem }
.bird-picker { display: grid; gap: 0.5rem }
.regulars { display: flex; flex-wrap: wrap; gap: 0.3rem }
.regulars button { min-height: 0; padding: 0.3rem 0.7rem; border-radius: 1rem; font-size: 0.85rem; font-weight: 400 }
.regulars [aria-pressed="true"] { background: var(--primary); color: var(--primary-foreground) }
.doubt { width: 1.4rem; height: 1.4rem; min-height: 0; padding: 0; border-radius: 50%; font-weight: 700 }
.doubt[aria-pressed="true"] { background: var(--amber); color: var(--sheet) }
.chip:has(.doubt[aria-pressed="true"]) { font-style: italic }
.list-kind { display: grid; grid-template-columns: repeat(auto-fit, minmax(14rem, 1fr)); gap: 0.5rem; padding: 0; border: 0 }
.list-kind label { align-items: start; padding: 0.7rem; border: 1px solid var(--rule); border-radius: var(--radius) }
.list-kind label:has(:checked) { border-color: var(--green); background: color-mix(in srgb, var(--green) 9%, transparent) }
.list-kind small { display: block }
.walk-form .alert { margin: 0 }

/* A question can list any number of names, which scroll between its title and its buttons. */
dialog:not(.walk-form) p { max-height: 50dvh; overflow-y: auto; overflow-wrap: anywhere; white-space: pre-line }

/* So does the list of suggestions. */
dialog.suggestion-list { width: min(30rem, 100vw - 1rem); max-width: none }
.suggestion-list ul { max-height: 45dvh; margin: 0; padding: 0 0.25rem; overflow-y: auto; list-style: none; border-top: 1px solid var(--rule) }
.suggestion-list li { margin: 0 }
.suggestion-list label { padding: 0.5rem 0; overflow-wrap: anywhere }
.suggestion-list small { display: block; font-weight: 400; color: var(--muted-foreground) }

/* Walks */

.walk-buttons { display: flex; justify-content: end }
.walk-buttons button { margin: 0 }
.walk-note { display: block; font-style: italic; color: var(--muted-foreground) }
.colophon { display: flex; flex-wrap: wrap; gap: 0.25rem 1.25rem; align-items: baseline; justify-content: center; color: var(--muted-foreground); font-size: 0.85rem; text-align: center }

/* Over the years */

[data-direction="earlier"] { --tone: var(--rust) }
[data-direction="later"] { --tone: var(--blue) }
.time-out { display: flex; flex-flow: row wrap; gap: 0.75rem 2.5rem; align-items: center; margin-top: 0 }
.time-out > * { flex: 1 1 20rem; min-width: 0; margin: 0 }
.time-out p { margin: 0.25rem 0 0 }
.time-out ol { display: flex; gap: 0.3rem; align-items: end; padding: 0; overflow-x: auto; list-style: none }
.time-out li { display: grid; flex: 1 0 1.7rem; max-width: 4rem; margin: 0; text-align: center; font-size: 0.8rem }
.time-out span { min-height: 1px; border-radius: 3px 3px 0 0; background: color-mix(in srgb, var(--gray) 55%, transparent) }
.shifts { display: grid; margin-top: 0.75rem; grid-template-columns: repeat(auto-fill, minmax(min(19rem, 100%), 1fr)); gap: 1rem }
.shifts article { display: block; margin: 0 }
.shifts header { display: flex; gap: 0.6rem; align-items: center; margin: 0 0 0.4rem }
.shifts h2 { margin: 0; overflow-wrap: anywhere }
.verdict { margin: 0; color: var(--muted-foreground) }
:is([data-direction="earlier"], [data-direction="later"]) .verdict { color: var(--tone); font-weight: 600 }
.shift dl { display: grid; gap: 0.1rem; margin: 0; font-size: 0.8rem }
.shift dl div { display: flex; justify-content: space-between; gap: 0.5rem }
.shift dt { margin: 0; font-size: inherit; font-weight: 400; color: var(--muted-foreground) }
.shift dd { margin: 0; text-align: end }
.chart { padding: 0.6rem 0 1.7rem 2.9rem }
.chart > svg { display: block; width: 100%; height: var(--chart-height, 8.5rem); overflow: visible }
.chart text { font-size: 0.75rem; fill: var(--muted-foreground) }
.chart .side { text-anchor: end; dominant-baseline: middle }
.chart .foot { text-anchor: middle }
.chart .grid { stroke: var(--rule) }
.chart .window { stroke: var(--green); stroke-width: 9; opacity: 0.5 }
.chart .first-seen { fill: var(--ink) }
.chart .trend { stroke: var(--tone); stroke-width: 2 }
.chart .notebook { stroke: var(--gray); stroke-dasharray: 4 4 }
.key.trend { width: 20px; border-top: 2px solid var(--green) }
.key.notebook { width: 20px; border-top: 1px dashed var(--gray) }

/* One bird */

.bird-link { color: inherit; font-weight: inherit; text-decoration: underline dotted 1px var(--gray); text-underline-offset: 0.2em }
.bird-link:hover { color: var(--green); text-decoration-style: solid }
.introduction { display: flex; flex-wrap: wrap; gap: 0.75rem 1.25rem; align-items: center; --portrait-size: 5.5rem }
.introduction > div { flex: 1 1 14rem; min-width: 0 }
.introduction h1 { margin: 0; overflow-wrap: anywhere }
.introduction p { margin: 0.25rem 0 0; max-width: 40rem; font-size: 1rem }
.choices { display: flex; flex-wrap: wrap; gap: 0.5rem 1rem; align-items: end; overflow-wrap: anywhere }
.choices select { width: auto; justify-self: start }
.history { --label-width: 13rem }
.history .track { height: 56px }
.history .heading { padding-bottom: 0.4rem; align-items: end }
.history .label b { flex: none; width: 3rem; font: 600 1.2rem var(--font-heading) }
.history h2 { margin: 0 }
.history [data-standing] .window { fill: var(--sheet); stroke: var(--tone); stroke-width: 1.5 }
.outcome { --fill: transparent; --edge: var(--gray); fill: var(--fill); stroke: var(--edge) }
.outcome[data-outcome="found"] { --fill: var(--green); --edge: var(--green) }
.outcome[data-outcome="unsure"] { --fill: var(--amber); --edge: var(--amber) }
.outcome[data-outcome="unlisted"] { --fill: var(--rule); --edge: var(--rule) }
.outcome[data-outcome="winter"] { --fill: var(--blue); --edge: var(--blue) }
.outcome[data-outcome="early"] { --edge: var(--rule) }
.lane .label .winter { color: var(--blue) }
.lane .label .winter span { white-space: nowrap }
.key.outcome { width: 8px; height: 8px; border: 1px solid var(--edge); border-radius: 50%; background: var(--fill) }
.track .truth { fill: var(--rust); font-size: 10px; text-anchor: middle; cursor: default }
.lane .label .truth { color: var(--rust) }
.key.truth { border: solid transparent; border-width: 8px 4px 0; border-top-color: var(--rust) }
.halves { display: grid; grid-template-columns: repeat(auto-fit, minmax(min(22rem, 100%), 1fr)); gap: 1rem; --chart-height: 11rem }
.halves .sheet { display: block; margin: 0 }
.halves h2 { margin: 0 0 0.3rem }
.chart .area { fill: var(--green); opacity: 0.15 }
.chart .curve { fill: none; stroke: var(--green); stroke-width: 2; vector-effect: non-scaling-stroke }

/* Birds */

.bird-tools { display: flex; flex-wrap: wrap; gap: 0.75rem; align-items: start; justify-content: space-between }
.bird-tools form { display: grid; flex: 0 1 22rem; grid-template-columns: 1fr auto; gap: 0.5rem }
.bird-tools .refused { grid-column: 1 / -1; margin: 0; color: var(--rust) }
.bird-tools select, td select { width: auto }
.named { display: flex; gap: 0.6rem; align-items: center; font-weight: 600; --portrait-size: 2rem }
.bird-buttons { display: flex; gap: 0.25rem; align-items: center }
.bird-buttons button { margin: 0 }
dialog.rename-form { width: min(30rem, 100vw - 1rem); max-width: none }
.rename-form h2 { overflow-wrap: anywhere }
.rename-form .effect { min-height: 2lh; margin: 0 }
.rename-form .effect.refused { color: var(--rust) }

/* The list of names has its own room under the field, or it would hide the message or the buttons. */
.rename-form input { margin-bottom: 5.25rem }
.right-names > * { max-height: 7rem }

/* How it works */

.method { display: block; width: 100%; max-width: 44rem; margin-inline: auto; padding: clamp(1rem, 5vw, 2.5rem); font-size: 1rem }
.method h2 { margin: 1.6rem 0 0 }
.method p { margin: 0.5rem 0 0; line-height: 1.6 }
