@import "stet/look";

@palette { color: #f0a04b; gray: warm }

:root {
  --font-heading: "Iowan Old Style", "Palatino Linotype", Palatino, Georgia, serif;
  --radius: 0.7rem;
  --night: #2b1a20;
  --gold: #ffc85c;
  --cream: #fdf0d8;
  --faded: #cfb19c;
  --least-board-height: 240px;
  background: var(--night);
}

main {
  display: grid;
  grid-template: auto minmax(var(--least-board-height), 1fr) auto / minmax(0, 1fr);
  min-height: 100dvh;
  background: var(--night);
  color: var(--cream);
}

h2 {
  font-family: var(--font-heading);
}

button:not(.primary, .plain, .ghost) {
  border-color: transparent;
  background: rgb(255 205 170 / 0.13);
  color: var(--cream);
}

button:not(.primary, .plain, .ghost):enabled:hover {
  background: rgb(255 205 170 / 0.24);
}

main > header,
main > footer {
  display: flex;
  align-items: center;
  gap: 0.5rem 2rem;
  padding: 0.6rem 1.5rem;
}

main > header hgroup {
  flex: 1;
  min-width: 0;
}

main > header h1 {
  margin: 0;
  color: var(--gold);
  font: 600 0.72rem var(--font-sans);
  letter-spacing: 0.16em;
  text-transform: uppercase;
}

main > header h2 {
  margin: 0;
  overflow: hidden;
  font-size: 1.45rem;
  line-height: 1.3;
  text-overflow: ellipsis;
  white-space: nowrap;
}

.tally {
  display: flex;
  gap: 1.6rem;
  margin: 0;
  text-align: center;
}

.tally dt {
  color: var(--faded);
  font-size: 0.75rem;
}

.tally dd {
  margin: 0;
  font-size: 1.25rem;
  font-variant-numeric: tabular-nums;
  font-weight: 600;
  line-height: 1.3;
}

.stage {
  position: relative;
}

.stage canvas {
  position: absolute;
  inset: 0;
  width: 100%;
  height: 100%;
  touch-action: pan-y;
  user-select: none;
  -webkit-tap-highlight-color: transparent;
  -webkit-touch-callout: none;
}

canvas.pointing {
  cursor: pointer;
}

/* It lies over the sand, so that the board doesn't move under the pick that clears it. */
.notice {
  position: absolute;
  inset: 0 0 auto;
  width: fit-content;
  margin: 0 auto;
  padding: 0.1rem 0.8rem 0.2rem;
  border-radius: 0 0 var(--radius) var(--radius);
  background: var(--night);
  color: #ffa79b;
  font-size: 0.9rem;
  pointer-events: none;
}

.notice + .notice {
  top: 1.6rem;
}

/* Its height is fixed, so that a longer sentence doesn't move the board under the pointer. */
.advice {
  display: grid;
  flex: 1;
  align-items: center;
  height: 3rem;
  margin: 0;
  overflow-y: auto;
  font-size: 1.05rem;
  line-height: 1.35;
}

.advice.refused {
  color: #ffa79b;
}

.tools {
  display: flex;
  gap: 0.5rem;
}

.tools button {
  min-width: 2.6rem;
  min-height: 2.6rem;
}

.stars {
  display: inline-flex;
  gap: 0.1em;
  color: #8a7166;
}

.stars svg {
  width: 1em;
  height: 1em;
}

.stars .earned {
  color: var(--gold);
  fill: currentColor;
}

.victory {
  position: absolute;
  inset: auto 0 1rem;
  display: flex;
  flex-wrap: wrap;
  align-items: center;
  justify-content: center;
  gap: 0.6rem 1.5rem;
  width: fit-content;
  max-width: calc(100% - 2rem);
  margin-inline: auto;
  padding: 1rem 1.5rem;
  border-radius: 1.2rem;
  background: rgb(43 26 32 / 0.94);
  box-shadow: 0 0.5rem 2rem rgb(40 15 10 / 0.45);
}

.victory h2,
.victory p {
  margin: 0;
}

.victory h2 {
  font-size: 1.35rem;
}

.victory p {
  color: var(--faded);
}

.victory .stars {
  font-size: 2.2rem;
}

@media (prefers-reduced-motion: no-preference) {
  .victory { animation: rise 0.35s ease-out }
  .victory .earned { animation: pop 0.4s 0.2s backwards }
  .victory .earned:nth-child(2) { animation-delay: 0.35s }
  .victory .earned:nth-child(3) { animation-delay: 0.5s }
}

@keyframes rise {
  from { opacity: 0; translate: 0 1.5rem }
}

@keyframes pop {
  from { scale: 0 }
  70% { scale: 1.3 }
}

dialog {
  width: min(54rem, 100vw - 1.5rem);
  max-width: none;
  background: var(--night);
  color: var(--cream);
}

dialog.confirm {
  width: min(26rem, 100vw - 1.5rem);
  overflow-wrap: anywhere;
}

dialog header {
  display: flex;
  align-items: center;
  gap: 1rem;
}

dialog header h2 {
  flex: 1;
  font-size: 1.45rem;
}

dialog header > * {
  margin: 0;
}

dialog h3 {
  margin: 0.8rem 0 0.4rem;
  color: var(--faded);
}

.tiles {
  display: grid;
  grid-template-columns: repeat(auto-fill, minmax(15rem, 1fr));
  gap: 0.5rem;
}

.tiles.morning { --tint: #e6a37a }
.tiles.noon { --tint: #f0c050 }
.tiles.dusk { --tint: #b078c0 }

.tile {
  display: grid;
  grid-template-columns: auto auto 1fr;
  align-items: center;
  gap: 0 0.5rem;
  padding: 0.35rem 0.5rem;
  border: 2px solid transparent;
  border-radius: var(--radius);
  background: color-mix(in srgb, var(--tint) 16%, transparent);
  text-align: start;
}

.tile:hover {
  background: color-mix(in srgb, var(--tint) 30%, transparent);
}

.tile[aria-current="true"] {
  border-color: var(--tint);
}

.tile b {
  grid-column: 2 / -1;
  overflow-wrap: anywhere;
}

.tile .thumbnail {
  grid-row: span 2;
  width: 4.2rem;
  height: auto;
}

.thumbnail polyline {
  fill: none;
  stroke: #7d3220;
  stroke-linecap: round;
  stroke-linejoin: round;
}

.tile small {
  color: var(--faded);
}

canvas:focus-visible {
  outline: 3px solid var(--gold);
  outline-offset: -3px;
}

.goal {
  font-size: 1.1rem;
}

.lessons {
  display: grid;
  grid-template-columns: repeat(auto-fit, minmax(12rem, 1fr));
  gap: 1rem;
  margin-block: 1rem;
}

.lessons canvas {
  display: block;
  width: 100%;
  border-radius: var(--radius);
}

.lessons h3 {
  color: var(--gold);
}

.lessons p {
  margin: 0;
}

@media (width < 70rem) {
  .advice {
    font-size: 0.87rem;
    line-height: 1.14;
  }
}

@media (width < 48rem) {
  main > header,
  main > footer {
    flex-wrap: wrap;
    gap: 0.3rem 0.8rem;
    padding: 0.5rem 0.8rem;
  }

  main > header hgroup {
    flex-basis: 40%;
  }

  main > header h2 {
    font-size: 1.15rem;
  }

  main > header button span {
    display: none;
  }

  .tally {
    order: 1;
    justify-content: space-around;
    width: 100%;
  }

  .tally div {
    display: flex;
    align-items: baseline;
    gap: 0.4rem;
  }

  .tally dd {
    font-size: 1rem;
  }

  .advice {
    flex-basis: 100%;
    height: 3.8rem;
    font-size: 0.9rem;
    line-height: 1.3;
  }

  main > footer .tools,
  main > footer button {
    flex: 1;
    padding-inline: 0;
    column-gap: 0.3rem;
  }

  .victory {
    gap: 0.4rem 1rem;
    padding: 0.7rem 1rem;
  }

  .victory .stars {
    font-size: 1.5rem;
  }
}

@media (height < 30rem) {
  main > header,
  main > footer {
    padding-block: 0.15rem;
  }
}

/* A phone that's held sideways has no height to spare, so the bars go beside the board, if that
   leaves it 300 pixels. They give way to a scroll bar, which the query's width includes. */
@media (height < 30rem) and (orientation: landscape) and (width >= calc(300px + 15rem)) {
  main {
    grid-template: auto minmax(0, 1fr) / minmax(300px, 1fr) minmax(0, clamp(15rem, 36vw, 19rem));
    height: 100dvh;
    min-height: var(--least-board-height);
  }

  .stage {
    grid-area: 1 / 1 / -1;
  }

  main > header,
  main > footer {
    gap: 0.3rem;
    padding: 0.4rem 0.6rem;
  }

  main > header {
    flex-wrap: wrap;
  }

  main > header hgroup {
    flex-basis: 100%;
  }

  main > header h2 {
    font-size: 1.15rem;
  }

  main > footer {
    flex-flow: column nowrap;
    align-items: stretch;
    padding-top: 0;
  }

  .tally {
    order: 0;
    justify-content: space-between;
    gap: 0.5rem;
    width: 100%;
  }

  .tally div {
    display: flex;
    align-items: baseline;
    gap: 0.25rem;
    white-space: nowrap;
  }

  .tally dd {
    font-size: 0.9rem;
  }

  .advice {
    flex: 1 1 0;
    font-size: 0.85rem;
    line-height: 1.2;
  }

  main > :is(header, footer) .tools {
    flex: none;
    gap: 0.3rem;
    width: 100%;
  }

  main > :is(header, footer) .tools button {
    flex: 1;
    flex-direction: column;
    gap: 0;
    padding: 0;
    font-size: 0.75rem;
  }
}

/* Beside a scroll bar, a long count could otherwise push the page sideways. */
@media (height < 240px) {
  .tally {
    flex-wrap: wrap;
    row-gap: 0;
  }
}

/* Made levels */

.yours .tiles {
  margin-top: 0.5rem;
}

.made {
  display: grid;
  align-content: start;
}

/* Levels scrolls to the tile that has the focus, and this brings its buttons along. */
.made .tile {
  scroll-margin-bottom: 4rem;
}

.made .row {
  --gap: 0.3rem;
  font-size: 0.9rem;
}

.checking {
  display: grid;
  grid-area: 1 / 1 / -1 / -1;
  place-content: center;
  justify-items: center;
  font-size: 1.2rem;
}

/* The editor */

.making > footer {
  display: grid;
  grid-template: "advice steps" "brushes form" / minmax(0, 1fr) auto;
  gap: 0.3rem 1rem;
}

#verdict {
  margin: 0;
  color: var(--gold);
  font-size: 1.1rem;
  font-weight: 600;
  line-height: 1.2;
}

#verdict.unknown {
  color: var(--faded);
  font-weight: 400;
}

.making .advice {
  height: 2.6rem;
}

.making > footer .brushes {
  display: grid;
  grid-template-columns: repeat(auto-fit, minmax(2.5rem, 1fr));
  gap: 2px;
  max-width: 32rem;
}

.making > footer .brushes button {
  flex-direction: column;
  gap: 0;
  min-width: 0;
  padding: 0;
  font-size: 0.7rem;
}

.making .brushes button[aria-pressed="true"]:enabled,
.making .brushes button[aria-pressed="true"]:enabled:hover {
  background: var(--gold);
  color: var(--night);
}

.steps {
  grid-area: steps;
}

.steps button {
  flex: auto;
}

.making form {
  display: grid;
  grid-template-columns: minmax(0, 1fr) 4.5rem;
  gap: 0.5rem;
}

.making form > * {
  width: 100%;
  min-height: 2.6rem;
  margin: 0;
}

@media (width < 48rem), (height < 30rem) and (orientation: landscape) {
  .making > footer {
    grid-template: "advice" 1fr "brushes" "steps" "form" / minmax(0, 1fr);
  }

  /* Its height is fixed, so that withdrawing a par doesn't move the board under a finger. */
  #verdict {
    order: 1;
    align-content: center;
    width: 100%;
    height: 2.2rem;
    font-size: 0.9rem;
    text-align: center;
  }

  .making > footer .brushes {
    max-width: none;
  }

  .steps button {
    flex: 1;
    flex-direction: column;
    gap: 0;
    padding: 0;
    font-size: 0.75rem;
  }
}

/* Beside the board, the editor's tools may be taller than the window. The page then scrolls, and
   the board stays in view. */
@media (height < 30rem) and (orientation: landscape) and (width >= calc(300px + 15rem)) {
  main.making {
    grid-template-rows: auto 1fr;
    height: auto;
    min-height: 100dvh;
  }

  .making .stage {
    position: sticky;
    top: 0;
    height: max(100dvh, var(--least-board-height));
  }

  .making > header {
    padding-bottom: 0;
    row-gap: 0;
  }

  .making > header hgroup {
    flex-basis: 0;
  }

  .making > header h1,
  .making > header button span {
    display: none;
  }

  main.making > header .tools {
    width: auto;
  }
}
