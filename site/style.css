@import "stet/look";

@palette { color: #2f6b3c; gray: warm }

/* The map is a sheet of paper, so it keeps these colors in dark mode. */
:root { --map-ink: #3d4034 }

/* ## The frame */

/* An orienteering control flag. */
.flag {
  display: inline-block;
  flex: none;
  width: 1.25em;
  aspect-ratio: 1;
  border: 1.5px solid #f26b1d;
  border-radius: 2px;
  background: linear-gradient(to bottom right, #fff 50%, #f26b1d 50%);
}
.account { color: inherit; text-decoration: none }
.short-form { max-width: 28rem }

.beside-map { display: grid; grid-template-columns: minmax(0, 1fr); gap: 1.5rem 2rem; align-items: start }
@media (min-width: 56rem) {
  .beside-map { grid-template-columns: minmax(0, 1fr) 23rem }
}

/* ## Ground, on the map and in its keys */

.forest { --terrain: url(/forest.svg) }
.field { --terrain: url(/field.svg) }
.unowned { --ground: #dddcd6 }
.owned { --ground: oklch(89% .075 var(--hue)) }
.open { --ground: #b9e0a5 }
.open.field { --ground: #fbdf7e }
.lake { --terrain: url(/lake.svg); --ground: #9fd0ec }

.swatch {
  flex: none;
  width: 1.125rem;
  aspect-ratio: 1;
  border: 1px solid #0003;
  border-radius: 3px;
  background: var(--hatching, none), var(--terrain, none) center / 150%, var(--ground, #fff);
  print-color-adjust: exact;
}

/* ## Signing in */

.sign-in { width: 100%; max-width: 24rem; margin-inline: auto }
.signed-out { visibility: hidden }
.sign-in-again { width: 26rem; border: 0; background: none; box-shadow: none }
.sign-in-again[open] { display: grid; gap: 1rem }
.sign-in-again > .row { order: -1 }
.sign-in-again::backdrop { background: var(--background) }
fieldset[name=code] { display: contents }
