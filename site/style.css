@import "stet/look";

@palette { color: #ee7527; gray: cool }

:root {
  --font-sans: ui-rounded, system-ui, sans-serif;
  --font-heading: "Iowan Old Style", Palatino, Georgia, serif;
  --radius: 12px;
  --night: #0d1d33;
  --glass: rgb(13 29 51 / 0.86);
  --frost: #eaf4fb;
  --mist: #a9c1d6;
  --ember: #ffb15c;
  --moss: #6fe0ae;
}

main {
  position: fixed;
  inset: 0;
  display: flex;
  flex-direction: row-reverse;
  overflow: hidden;
  color: var(--frost);
  background: var(--night);
  user-select: none;
  -webkit-user-select: none;
  -webkit-touch-callout: none;
}

canvas {
  /* The canvas takes whatever room the title leaves, however many dots it has. */
  flex: 1 1 0;
  min-width: 0;
  min-height: 0;
  height: 100%;
  contain: size;
  touch-action: none;
}

@media (orientation: portrait) {
  main { flex-direction: column }
  canvas { width: 100% }
}

button.primary { color: #35180a; background: var(--ember); font-weight: 700 }
button.primary:hover { background: #ffc584 }
