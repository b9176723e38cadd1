.map {
  display: grid;
  grid-template: ". letters" auto "numbers squares" auto / auto minmax(0, 1fr);
  gap: .25rem .375rem;
  user-select: none;
  print-color-adjust: exact;
}
.letters, .numbers { display: grid; place-items: center; font-size: .75rem; color: var(--muted-foreground) }
.letters { grid-area: letters; grid-auto-flow: column; grid-auto-columns: 1fr }
.numbers { grid-area: numbers; grid-auto-rows: 1fr }

.squares {
  grid-area: squares;
  position: relative;
  display: grid;
  grid-template: repeat(10, minmax(0, 1fr)) / repeat(12, minmax(0, 1fr));
  aspect-ratio: 12 / 10;
  border: 2px solid var(--map-ink);
  container-type: inline-size;
}

/* A drag ends when the mouse leaves the squares, so a tooltip or a toast over them mustn't catch it. */
html.sweeping :global(:not(.squares, .square)) { pointer-events: none }
html.sweeping .squares { pointer-events: auto }

.square {
  --left: inset 1px 0 #0000000f;
  --top: inset 0 1px #0000000f;
  position: relative;
  height: 100%;
  min-height: 0;
  border-radius: 0;
  background: var(--hatching, none), var(--terrain) center / 100%, var(--ground);
  box-shadow: var(--left), var(--top);
}
.boundary-left { --left: inset 1.5px 0 var(--map-ink) }
.boundary-top { --top: inset 0 1.5px var(--map-ink) }

.square:focus-visible { z-index: 1; outline: 3px solid var(--map-ink); outline-offset: -1px }
.square::after { content: ""; position: absolute; inset: 2px 1px 1px 2px; border-radius: 3px }
.square:hover::after { background: #00000014 }
.square[aria-pressed=true]::after, .square.swept::after { border: 2px solid #1d4ed8; background: #1d4ed81f }

.estate-name {
  position: absolute;
  inset: 8% 0 auto 10%;
  overflow: hidden;
  color: var(--map-ink);
  font-size: clamp(.5rem, 1.8cqw, .75rem);
  font-weight: 650;
  line-height: 1.2;
  text-align: start;
  text-overflow: ellipsis;
  white-space: nowrap;
}
