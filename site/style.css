@import "stet/look";

@palette { color: #2f6b3c; gray: warm }

/* The map is a sheet of paper, so it keeps these colors in dark mode. */
:root { --map-ink: #3d4034 }

/* ## The frame */

/* An orienteering control flag. */
.flag {
  display: inline-block;
  flex: none;
  width: 1.25em;
  aspect-ratio: 1;
  border: 1.5px solid #f26b1d;
  border-radius: 2px;
  background: linear-gradient(to bottom right, #fff 50%, #f26b1d 50%);
}
.account { color: inherit; text-decoration: none }
@media print { .screen-only { display: none } }
.flow > .alert, .flow > .empty { max-width: none }
td.note { max-width: 24rem; white-space: normal; overflow-wrap: anywhere }
/* A question about the map has a line for each closure. */
dialog p { max-height: 50dvh; overflow-y: auto; white-space: pre-line }
.answers small.warning { white-space: normal }
.taking-back { display: grid; flex: none; justify-items: end }
.short-form { max-width: 28rem }

.tight { --gap: .5rem }
.panel { gap: 1.5rem; overflow-wrap: anywhere }

form:has(> .beside-map) { max-width: none }
.beside-map { display: grid; grid-template-columns: minmax(0, 1fr); gap: 1.5rem 2rem; align-items: start }
@media (min-width: 56rem) {
  .beside-map { grid-template-columns: minmax(0, 1fr) 23rem }
  .map-column { position: sticky; top: 4rem }
}

/* ## Ground, on the map and in its keys */

.forest { --terrain: url(/forest.svg) }
.field { --terrain: url(/field.svg) }
.unowned { --ground: #dddcd6 }
.owned { --ground: oklch(89% .075 var(--hue)) }
.open { --ground: #b9e0a5 }
.open.field { --ground: #fbdf7e }
.unanswered { --ground: #f7f4ea; --hatching: url(/unanswered.svg) center / 100% }
.closed { --ground: #f8d3cd; --hatching: url(/closed.svg) center / 100% }
.foreign { --ground: #d3d8cf }
.foreign.field { --ground: #e2dcc6 }
.lake { --terrain: url(/lake.svg); --ground: #9fd0ec }

.swatch {
  flex: none;
  width: 1.125rem;
  aspect-ratio: 1;
  border: 1px solid #0003;
  border-radius: 3px;
  background: var(--hatching, none), var(--terrain, none) center / 150%, var(--ground, #fff);
  print-color-adjust: exact;
}

.swatch.unanswered { --hatching: url(/unanswered.svg) 97% 95% / 280% }

.map-key { display: flex; flex-wrap: wrap; gap: .375rem 1rem; margin: 0; padding: 0 0 0 1.25rem; font-size: .8125rem; color: var(--muted-foreground) }
.map-key li { display: flex; align-items: center; gap: .3rem; margin: 0 }

/* ## A course */

.summary { display: flex; align-items: center; gap: .625rem }
.summary svg { flex: none }

.legs > li { padding: 0 }
.legs button { display: grid; flex: 1; grid-template-columns: 1fr auto; gap: 0 .5rem; margin-inline: -.5rem; padding: .5rem; border-radius: var(--radius); text-align: start }
.legs button:hover, .legs button[aria-pressed=true] { background: var(--muted) }
.legs small { grid-column: 1 / -1; color: var(--muted-foreground) }

.checkpoints { gap: .375rem }
.checkpoints > li { gap: .125rem; padding: .125rem; font-size: .8125rem }

.given { display: grid; grid-template-columns: repeat(auto-fill, minmax(15rem, 1fr)); gap: .75rem; padding: 0; overflow-wrap: anywhere }
.given li { margin: 0; padding: .875rem 1rem; align-content: start }

/* ## Forms */

.day-picker { display: flex; align-items: center; gap: .75rem; padding-inline-start: 1.25rem }
.day-picker input { width: auto }
.pair, .choices { display: grid; grid-template-columns: repeat(2, minmax(0, 1fr)); gap: .5rem .75rem }

/* ## Signing in */

.welcome { display: grid; gap: 1.5rem 4rem; place-content: center; align-items: center; min-height: 100dvh; padding: 1.5rem }
.welcome > .stack > p { font-size: 1.0625rem; color: var(--muted-foreground) }
.welcome img { width: 100%; border-radius: var(--radius) }
@media (min-width: 56rem) {
  .welcome { grid-template-columns: minmax(0, 30rem) 22rem }
}

.sign-in { width: 100%; max-width: 24rem; margin-inline: auto }
.signed-out { visibility: hidden }
.sign-in-again { width: 26rem; border: 0; background: none; box-shadow: none }
.sign-in-again[open] { display: grid; gap: 1rem }
.sign-in-again > .row { order: -1 }
.sign-in-again::backdrop { background: var(--background) }
fieldset[name=code] { display: contents }
