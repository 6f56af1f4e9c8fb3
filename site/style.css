@import "stet/look";

@palette { color: #f0a04b; gray: warm }

main {
  display: grid;
  height: 100dvh;
}

.stage {
  position: relative;
  min-height: 0;
}

canvas {
  position: absolute;
  inset: 0;
  width: 100%;
  height: 100%;
}
