.workshop {
  --side: 22.5rem;
  --board: max(20rem, min(100dvh - 2.5rem, 100vw - var(--side) - 5.5rem));

  display: grid;
  grid-template:
    "board header" auto
    "board score" auto
    "board tools" 1fr
    / var(--board) var(--side);
  gap: 1rem 2rem;
  place-content: center;
  padding: 1.25rem;
}

/* This hangs below the window's first screenful, so the page can be scrolled by its height. */
.scroll-room {
  position: absolute;
  top: 100dvh;
  left: 0;
  width: 1px;
}

.workshop > header {
  grid-area: header;
  display: flex;
  flex-wrap: wrap;
  justify-content: end;
  align-items: center;
}

.workshop h1 {
  flex: 1;
  font-size: 1.5rem;
  line-height: 1.1;
  white-space: nowrap;
}

.workshop h1 small {
  display: block;
  color: var(--gold);
  font-size: 0.9rem;
}

h2,
legend {
  color: var(--dim);
  font: 700 0.72rem/1.4 var(--font-sans);
  letter-spacing: 0.1em;
  text-transform: uppercase;
}

.workshop :is(h2, legend) span {
  margin-left: 0.4em;
  color: var(--cream);
  font-size: 0.85rem;
  font-weight: 400;
  letter-spacing: 0;
  text-transform: none;
}

/* The board */

.board {
  grid-area: board;
  position: relative;
  width: var(--board);
  height: var(--board);
  border-radius: 6px;
  background: repeating-linear-gradient(90deg, #f3e7d0 0 7px, #e9dabd 9px 11px, #f3e7d0 13px);
  box-shadow: 0 0 0 4px #0d0716, 0 0 0 6px #b98a1c;
}

.board > * {
  position: absolute;
  inset: 0;
  width: 100%;
  height: 100%;
  border-radius: inherit;
}

.underdrawing {
  opacity: 0.5;
}

.drawing {
  cursor: crosshair;
  outline: none;
  touch-action: none;
  user-select: none;
}

.drawing.full {
  cursor: not-allowed;
}

/* A handle on the edge shows whole, and can be taken from outside. Nothing else passes the edge. */
.adjusting .drawing {
  overflow: visible;
  cursor: move;
}

.adjusting .drawing > :not(.picked) {
  clip-path: inset(0) view-box;
}

.scoreboard,
.drawing,
.prompt {
  scroll-margin: 0.5rem;
}

.drawing path {
  fill: none;
  stroke-linecap: round;
  stroke-linejoin: round;
  pointer-events: none;
}

.cord-shadow { stroke: #1c1226; stroke-width: 2.4; }
.cord-edge { stroke: white; stroke-width: 1.9; }
.cord { stroke-width: 1.3; }

.hint .cord-shadow { stroke-width: 1.7; opacity: 0.75; }
.hint .cord-edge { stroke-width: 1.2; stroke-dasharray: 0 1.8; }
.hint .cord { stroke-width: 0.7; stroke-dasharray: 0 1.8; }

.repeats .cord-shadow { stroke-width: 1.3; opacity: 0.6; }
.repeats .cord-edge { stroke: none; }
.repeats .cord { stroke-width: 0.7; }

.handle {
  fill: white;
  stroke: #1c1226;
  stroke-width: 0.45;
}

.reach {
  fill: transparent;
  cursor: grab;
}

.mark-shadow { fill: none; stroke: #1c1226; stroke-width: 1.1; }
.mark { fill: none; stroke: white; stroke-width: 0.55; }

/* The score */

.scoreboard {
  grid-area: score;
  display: grid;
  grid-template-columns: 45% 1fr;
  align-items: center;
  gap: 1rem;
}

.design {
  width: 100%;
  aspect-ratio: 1;
  border-radius: 8px;
  box-shadow: 0 0 0 1px var(--line);
}

.percent {
  font: 700 2.2rem/1.15 var(--font-heading);
  font-variant-numeric: tabular-nums;
}

.cells,
.goal {
  color: var(--dim);
  font-size: 0.85rem;
}

.meter {
  position: relative;
  height: 0.6rem;
  margin-block: 0.6rem;
  overflow: hidden;
  border-radius: 1rem;
  background: var(--line);
}

.meter .filled {
  height: 100%;
  background: linear-gradient(90deg, var(--aqua), var(--gold));
  transition: width 0.8s;
}

.meter i {
  position: absolute;
  inset-block: 0;
  width: 2px;
  background: var(--night);
}

/* The tools */

.tools {
  grid-area: tools;
  display: flex;
  flex-direction: column;
  gap: 1rem;
}

.tools fieldset {
  display: flex;
  flex-flow: row nowrap;
  gap: 0.375rem;
  margin: 0;
  padding: 0;
  border: 0;
}

.tools legend {
  margin-bottom: 0.4rem;
  padding: 0;
}

/* A swatch is a strip of crepe paper with its lower edge cut into fringe. */
.swatch {
  flex: 1;
  min-width: 0;
  height: 2.75rem;
  padding: 0;
  border-radius: 6px 6px 2px 2px;
  background-image: repeating-linear-gradient(90deg, transparent 0 5px, #170d26cc 5px 6.5px);
  background-position: bottom;
  background-size: 100% 45%;
  background-repeat: no-repeat;
  box-shadow: inset 0 0 0 1px #fff3;
}

.swatch[aria-pressed="true"],
.slots [aria-pressed="true"] {
  box-shadow: 0 0 0 2px var(--night), 0 0 0 4px var(--cream);
}

.tile,
.vacant {
  position: relative;
  flex: 1;
  min-width: 0;
  aspect-ratio: 1;
  padding: 0;
  border-radius: 8px;
}

.tile {
  background: var(--raised);
  color: var(--dim);
}

.tile:hover {
  background: var(--accent);
}

fieldset .tile[aria-pressed="true"],
.tile.pale {
  background: var(--cream);
  color: var(--night);
}

.tile > svg {
  position: absolute;
  inset: 8%;
  width: 84%;
  height: 84%;
  fill: none;
  stroke: currentColor;
  stroke-width: 9;
  stroke-linecap: round;
  stroke-linejoin: round;
}

.aids .tile {
  aspect-ratio: auto;
  height: 2.25rem;
  font-size: 0.9rem;
  font-weight: 600;
  text-align: center;
}

.prompt {
  display: grid;
  gap: 0.5rem;
  outline: none;
}

.picked-buttons {
  display: grid;
  grid-template-columns: repeat(4, 1fr);
  gap: 0.375rem;
}

/* Each icon is over its word, so that all four fit in a row. Quick taps mustn't zoom the page. */
.picked-buttons button {
  flex-direction: column;
  gap: 0.125rem;
  min-width: 0;
  height: 2.75rem;
  padding: 0;
  font-size: 0.8rem;
  line-height: 1;
  touch-action: manipulation;
}

.advice,
.advice-room {
  padding-left: 0.8rem;
  border-left: 3px solid var(--pink);
  line-height: 1.4;
}

.advice {
  min-height: 4.5em;
  align-content: center;
}

/* This keeps room for the longest advice. A page that's scrolled to its foot would otherwise slide
   under the finger when a shorter one came. */
.advice-room {
  visibility: hidden;
}

.adjusting :is(.advice, .advice-room) {
  grid-area: 2 / 1;
}

.join {
  height: 3.25rem;
  margin-top: auto;
  font-size: 1.1rem;
}

.guides {
  outline: none;
}

.guides header {
  display: flex;
  align-items: center;
  margin: -0.4rem 0 0.15rem;
}

/* Quick taps on Undo mustn't zoom the page. */
.guides header button {
  touch-action: manipulation;
}

.guides h2 {
  flex: 1;
}

.slots {
  display: grid;
  grid-template-columns: repeat(8, 1fr);
  gap: 0.375rem;
}

.slots .tile > svg {
  stroke-width: 12;
}

.vacant {
  border: 1px dashed var(--line);
}

.drawing:focus-visible {
  outline: 3px solid var(--cream);
  outline-offset: 3px;
}

.help {
  width: 38rem;
}

.help h1 {
  outline: none;
}

.help > * + * {
  margin-top: 1rem;
}

.help ul {
  display: grid;
  gap: 0.5rem;
  margin-bottom: 1.5rem;
  padding-left: 1.1rem;
}

.help .shortcuts {
  display: block;
  columns: 10.5rem;
  column-gap: 1.5rem;
}

.help .shortcuts > * {
  break-inside: avoid;
}

/* A paper's color is what it means, so it's kept in high contrast. The edges are the system's. */
@media (forced-colors: active) {
  .tools :is(.swatch, .slots .tile) {
    forced-color-adjust: none;
    border: 1px solid CanvasText;

    &[aria-pressed="true"] {
      box-shadow: 0 0 0 2px Canvas, 0 0 0 4px CanvasText;
    }

    &:focus-visible {
      outline: 2px dashed Highlight;
      outline-offset: 4px;
    }
  }
}

/* In a short window the tools close up, and the board stays in view if they still have to scroll. */
@media (max-height: 760px) and (min-width: 761px) and (orientation: landscape) {
  .workshop {
    row-gap: 0.5rem;
  }

  .board {
    position: sticky;
    top: 1.25rem;
  }

  .scoreboard {
    grid-template-columns: 7.25rem 1fr;
  }

  .scoreboard h2,
  .aids legend {
    position: absolute;
    clip-path: inset(50%);
  }

  .tools {
    gap: 0.6rem;
  }

  .swatch {
    height: 2.1rem;
  }

  .advice {
    min-height: 2.8em;
  }

  .join {
    height: 2.75rem;
  }
}

@media (max-width: 760px), (orientation: portrait) {
  .workshop {
    --board: min(100vw - 2rem, max(22rem, 60dvh));

    grid-template: "header" "score" "board" "tools" / var(--board);
    gap: 0.9rem;
    padding: 0.75rem 1rem 1.5rem;
  }

  .scoreboard {
    grid-template-columns: 7.25rem 1fr;
  }

  .papers,
  .prompt {
    order: -1;
  }

  .adjusting .prompt {
    order: -2;
  }

  /* Or the panel would jump under the finger whenever the score made this line wrap. */
  .adjusting .goal {
    min-height: 2lh;
  }

  .advice {
    min-height: 2.8em;
  }

  .percent {
    font-size: 1.7rem;
  }

  .meter {
    margin-block: 0.35rem;
  }
}

@media (max-width: 500px), (max-height: 500px) {
  .picked circle {
    transform: scale(1.6);
    transform-box: fill-box;
    transform-origin: center;
  }

  .picked .reach {
    transform: scale(2.3);
  }
}

/* On a phone that's on its side, the guide's buttons go beside the panel, since there's no room below. */
@media (max-height: 500px) and (orientation: landscape) {
  .workshop.side-by-side {
    --board: min(100dvh - 2.5rem, 48vw);

    grid-template:
      "board header" auto
      "board score" auto
      "board tools" 1fr
      / var(--board) minmax(0, var(--side));
    gap: 0.5rem 1.25rem;
    padding: 1.25rem 1rem;
  }

  .side-by-side .board {
    position: sticky;
    top: 1.25rem;
  }

  .side-by-side .scoreboard {
    grid-template-columns: 30% 1fr;
  }

  .side-by-side .prompt {
    order: -2;
  }
}
