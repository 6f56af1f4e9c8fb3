@import "stet/look";

@palette { color: #f0a04b; gray: warm }

:root {
  --font-heading: "Iowan Old Style", "Palatino Linotype", Palatino, Georgia, serif;
  --radius: 0.7rem;
  --night: #2b1a20;
  --gold: #ffc85c;
  --cream: #fdf0d8;
  --faded: #cfb19c;
  background: var(--night);
}

main {
  display: grid;
  grid-template: auto minmax(14rem, 1fr) auto / minmax(0, 1fr);
  height: 100dvh;
  background: var(--night);
  color: var(--cream);
}

main > header,
main > footer {
  display: flex;
  align-items: center;
  gap: 0.5rem 2rem;
  padding: 0.6rem 1.5rem;
}

main > header hgroup {
  flex: 1;
  min-width: 0;
}

main > header h1 {
  margin: 0;
  color: var(--gold);
  font: 600 0.72rem var(--font-sans);
  letter-spacing: 0.16em;
  text-transform: uppercase;
}

main > header h2 {
  margin: 0;
  overflow: hidden;
  font-size: 1.45rem;
  line-height: 1.3;
  text-overflow: ellipsis;
  white-space: nowrap;
}

.tally {
  display: flex;
  gap: 1.6rem;
  margin: 0;
  text-align: center;
}

.tally dt {
  color: var(--faded);
  font-size: 0.75rem;
}

.tally dd {
  margin: 0;
  font-size: 1.25rem;
  font-variant-numeric: tabular-nums;
  font-weight: 600;
  line-height: 1.3;
}

.stage {
  position: relative;
}

canvas {
  position: absolute;
  inset: 0;
  width: 100%;
  height: 100%;
  touch-action: none;
  user-select: none;
}

canvas.pointing {
  cursor: pointer;
}

/* Its height is fixed, so that a longer sentence doesn't move the board under the pointer. */
.advice {
  display: grid;
  flex: 1;
  align-items: center;
  height: 3rem;
  margin: 0;
  overflow-y: auto;
  font-size: 1.05rem;
  line-height: 1.35;
}

.advice.refused {
  color: #ffa79b;
}

.tools {
  display: flex;
  gap: 0.5rem;
}

.tools button {
  min-height: 2.6rem;
}
