@import "stet/look";

@palette { color: #e8702a; gray: cool }

main {
  position: fixed;
  inset: 0;
  overflow: hidden;
  background: #0d2038;
}

canvas {
  position: absolute;
  inset: 0;
  width: 100%;
  height: 100%;
  touch-action: none;
}
