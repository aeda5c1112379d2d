@import "stet/look";

@palette { color: #eeb05a; gray: warm }

:root {
  --font-heading: "Iowan Old Style", "Palatino Linotype", Palatino, Georgia, serif;
  --radius: 6px;
  --ink: #40230f;
  --gold: #eeb05a;
  --alarm: #f0705a;
}

/* The frame */

.app {
  --notebook-width: 19.5rem;
  /* The map is as large as it can be while its controls stay on the screen. */
  --stage-width: max(44rem, (100dvh - 12.5rem) * 1.6);
  max-width: calc(var(--stage-width) + var(--notebook-width) + 4rem);
  margin-inline: auto;
  padding: 0 1.25rem 1rem;
}

.masthead {
  display: flex;
  flex-wrap: wrap;
  align-items: center;
  justify-content: space-between;
  gap: 0.5rem 1.5rem;
  padding-block: 0.7rem;
}

.masthead nav { display: flex; flex: 1; gap: 0.25rem }
.masthead nav .stars { font-size: 0.7rem }

@media (max-width: 46rem) {
  .masthead nav { order: 1; flex-basis: 100% }
  .masthead nav button { flex: auto; flex-direction: column; gap: 0.2rem; height: auto; padding: 0.35rem; font-size: 0.78rem }
}

h1 { margin: 0; color: var(--gold); font-size: 1.6rem; font-style: italic; font-weight: 500 }
h2 { margin: 0; font-size: 1.35rem; font-weight: 500 }

.app > main {
  display: grid;
  grid-template-columns: minmax(0, 1fr) var(--notebook-width);
  gap: 1.5rem;
}

.stage, .notebook { display: flex; flex-direction: column; gap: 0.5rem; min-width: 0 }
.notebook { gap: 0.8rem; font-size: 0.9rem }
.notebook p { margin: 0 }
#start { position: sticky; bottom: 0.6rem; box-shadow: 0 0 0.4rem 0.4rem var(--background) }

/* The browser then scrolls a control that takes the focus clear of that button. */
html:has(.briefing :focus:not(#start)) { scroll-padding-block: 0.5rem 4rem }

@media (max-width: 56rem) {
  .app { padding-inline: 0.6rem }
  .app > main { grid-template-columns: minmax(0, 1fr) }

  /* The gauges and the fences come first, so that they're in view during a drag. */
  .briefing { reading-flow: flex-visual }
  .briefing > :is(.gauge, .stack) { order: -2 }
  .briefing > .so-far { order: -1 }
}

/* The map */

.map {
  position: relative;
  width: min(100%, (100svh - 1rem) * 1.6);
  margin-inline: auto;
  aspect-ratio: 96 / 60;
  container-type: inline-size;
  overflow: hidden;
  border-radius: var(--radius);
  background: #e3a95f;
  color: var(--ink);
  user-select: none;
}

/* A finger on the map can't scroll. With no panel beside it, leave room at its sides or else above and below. */
@media (max-width: 56rem) {
  .map { --room: 48px; max-width: max(100% - 2 * var(--room), (100svh - 2 * var(--room)) * 1.6) }
}

.map canvas { position: absolute; inset: 0; width: 100%; height: 100% }

.pin {
  position: absolute;
  translate: -50% -50%;
  font: 600 max(0.5rem, 1.35cqw) / 1 var(--font-heading);
  white-space: nowrap;
  pointer-events: none;
}

.scale { position: absolute; right: 1.5cqw; bottom: 1.2cqw; display: flex; gap: 1.5cqw; font: 600 max(0.5rem, 1.3cqw) var(--font-heading) }
.scale span { width: calc(100cqw * 10 / 96); border-bottom: 2px solid; text-align: center }

/* A square that covers the map whichever way it's turned. */
.breeze { position: absolute; top: 50%; left: 50%; width: 120cqw; height: 120cqw; translate: -50% -50% }

.breeze i {
  position: absolute;
  height: 1.5px;
  border-radius: 1px;
  background: linear-gradient(to right, transparent, rgb(255 248 225 / 0.85));
  animation: blow linear infinite;
}

@keyframes blow { to { translate: 120cqw 0 } }

@media (prefers-reduced-motion: reduce) {
  .breeze i { animation-play-state: paused }
}

/* Planning */

.toolbar { display: flex; flex-wrap: wrap; align-items: center; justify-content: space-between; gap: 0.25rem; min-height: 2.5rem }

.prompt { display: flex; flex: 1; flex-wrap: wrap; align-items: baseline; gap: 0 0.8rem }
.prompt h3 { min-width: 8.2em; color: var(--gold) }
.prompt p { margin: 0; color: var(--muted-foreground); font-size: 0.9rem }
.prompt .trouble { color: var(--alarm) }

.eve { position: absolute; left: 1.5cqw; bottom: 1.2cqw; font: 600 max(0.6rem, 1.5cqw) var(--font-heading) }
.map.blank > :not(.fencing, .breeze) { visibility: hidden }

.fencing { position: absolute; inset: 0; cursor: crosshair; touch-action: manipulation; outline-offset: -3px }
.fencing.over-fence { cursor: grab }
.fencing[aria-disabled="true"] { cursor: not-allowed }

.fence-length { padding: 0.2em 0.45em; border-radius: 1em; background: #3d2a14; color: #fffaf0 }

.invitation { padding: 0.6em 0.9em; border-radius: 0.6em; background: rgb(64 35 15 / 0.85); color: #fffaf0; font-size: max(0.6rem, 1.7cqw); font-style: italic; line-height: 1.25; text-align: center }

.cursor { display: none; width: 2cqw; height: 2cqw; border: 2px solid #fff; border-radius: 50%; box-shadow: 0 0 0 2px var(--ink) }
.fencing:focus-visible .cursor { display: block }

.gauge { display: flex; flex-flow: row wrap; justify-content: space-between; gap: 0.3rem; font-weight: 400 }
.gauge b { font-variant-numeric: tabular-nums }
.gauge progress { width: 100% }

/* A row keeps its width, so that Remove doesn't slide under a pointer that has just pressed Keep up. */
.fences { display: grid; grid-template-columns: repeat(auto-fill, minmax(min(18rem, 100%), 1fr)); gap: 0.4rem; margin: 0; padding: 0; list-style: none }
.fences:empty { display: none }
.fences li { display: flex; align-items: center; margin: 0; padding-left: 0.7rem; border: 1px solid var(--border); border-radius: var(--radius) }
.fences small { flex: 1; margin-left: 0.5rem; color: var(--muted-foreground) }

/* The year */

.timeline { display: grid; gap: 0.25rem }
.timeline input { width: 100%; margin: 0 }

.seasons { display: grid; grid-template-columns: repeat(4, 1fr); gap: 2px }

.seasons button {
  display: flex;
  align-items: center;
  gap: 0.7rem;
  padding: 0.45rem 0.8rem;
  border-top: 2px solid transparent;
  border-radius: 0 0 var(--radius) var(--radius);
  background: var(--card);
  line-height: 1.25;
}

.seasons button[aria-pressed="true"] { border-color: var(--gold); background: var(--muted) }
.seasons small { display: block; color: var(--muted-foreground) }
.vane { display: inline-flex; color: var(--gold); font-size: 1.4rem }

.transport { display: flex; gap: 0.35rem }
.transport .play { min-width: 6.2rem }
.transport select { width: auto }

.date { display: flex; align-items: start; justify-content: space-between; gap: 0.5rem }
.date h2 { font-variant-numeric: lining-nums tabular-nums }
.date p { color: var(--muted-foreground) }

@media (max-width: 40rem) {
  .seasons button { flex-direction: column; gap: 0.1rem; padding: 0.3rem; font-size: 0.8rem; text-align: center }
}

/* Findings */

h3 { margin: 0; font-size: 1.05rem; font-weight: 500 }

.goals { display: grid; gap: 0.5rem; margin: 0; padding: 0.8rem 0; border-block: 1px solid var(--border); list-style: none }
.goals li { display: flex; gap: 0.6rem; margin: 0 }
.goals svg { flex: none; margin-top: 0.2em; color: var(--gold) }

.gauge.alarming b { color: var(--alarm) }

.rooms { display: grid; gap: 0.3rem; margin: 0; padding: 0; color: var(--muted-foreground); list-style: none }
.rooms li { display: grid; grid-template-columns: auto 1fr auto; align-items: center; gap: 0 0.55rem; margin: 0 }
.rooms .discovered { color: var(--foreground) }
.rooms .bare small { color: var(--gold) }

.rooms .number, .room-number { display: grid; place-items: center; width: 1.6em; height: 1.6em; border-radius: 50% }
.rooms .number { background: var(--muted); font-size: 0.8rem }
.room-number { background: rgb(253 230 180 / 0.8) }
.rooms .discovered .number, .room-number.discovered { background: #176b66; color: #fff }

/* On a small map, the numbers would hide the floors. */
@container (width < 34rem) {
  .in-year .room-number { display: none }
}

.camp-label { padding: 0.15em 0.5em; border-radius: 1em; background: rgb(253 230 180 / 0.7); color: #6e150d; font-style: italic }

.news { z-index: 1; padding: 0.35em 0.6em; border-radius: 1em; background: #176b66; color: #fff; box-shadow: 0 2px 8px rgb(0 0 0 / 0.4) }

@media (prefers-reduced-motion: no-preference) {
  .news { animation: pop 0.3s ease-out }
}

@keyframes pop { from { scale: 0.3; opacity: 0 } }

.ending:empty { position: absolute }
.verdict { display: grid; gap: 0.3rem; padding: 0.7rem 0.8rem; border: 1px solid var(--gold); border-radius: var(--radius); background: var(--card) }
.verdict.lost { border-color: var(--alarm) }
.verdict h3 { display: flex; align-items: center; justify-content: space-between }

.stars, .stars span { display: inline-flex; color: var(--muted-foreground) }
.stars .earned { color: var(--gold) }
.stars .earned svg { fill: currentColor }

/* The plan and the sand map */

.stage [role="tabpanel"] { margin: 0; padding: 0 }

.legend { display: flex; flex-wrap: wrap; gap: 0.2rem 1rem; margin: 0; padding: 0; color: var(--muted-foreground); list-style: none }
.legend li { display: flex; align-items: center; gap: 0.4rem; margin: 0 }
.legend li::before { content: ""; width: 0.8em; height: 0.8em; outline: 1px solid #fff6; background: var(--swatch) }

.finds { gap: 0.55rem }
.finds p { grid-column: 2 / -1; color: var(--muted-foreground); font-family: var(--font-heading); font-style: italic }

/* Beside the map, a long list scrolls, so that the map stays in view. */
@media (min-width: 56.01rem) {
  .notebook:has(.finds) { contain: size }
  .finds { overflow-y: auto }
}

.map.faded :is(#ground, #dunes) { filter: saturate(0.2) contrast(0.55) brightness(1.42) }

/* The dots show only faintly behind the scale and the north arrow. */
.map.faded .scale { --backing: rgb(251 245 230 / 0.88); border-radius: 1px; background: var(--backing); box-shadow: 0 0 0 0.6cqw var(--backing) }

.ledger { display: grid; gap: 0.25rem; margin: 0 }
.ledger div { display: flex; align-items: center; gap: 0.5rem }
.ledger dt { flex: 1; color: inherit; font: inherit }
.ledger dd { margin: 0; font-variant-numeric: tabular-nums }
.ledger .total { padding-top: 0.25rem; border-top: 1px solid var(--border); font-weight: 600 }

.whereabouts div::before { content: ""; width: 0.8em; height: 0.8em; border-radius: 50%; outline: 1px solid #fff6; background: var(--swatch) }

/* The guide */

.guide { width: 40rem; font-size: 0.92rem }
.guide header { display: flex; flex-direction: row; align-items: center; justify-content: space-between; gap: 1rem }
.guide > svg { width: 100%; height: auto }
.guide .shortcuts { display: grid; grid-template-columns: repeat(auto-fit, minmax(14rem, 1fr)); gap: 0 2rem }
