@import "stet/look";

@palette { color: #ee7527; gray: cool }

:root {
  --font-sans: ui-rounded, system-ui, sans-serif;
  --font-heading: "Iowan Old Style", Palatino, Georgia, serif;
  --radius: 12px;
  --night: #0d1d33;
  --glass: rgb(13 29 51 / 0.86);
  --frost: #eaf4fb;
  --mist: #a9c1d6;
  --ember: #ffb15c;
  --moss: #6fe0ae;
}

main {
  position: fixed;
  inset: 0;
  overflow: hidden;
  color: var(--frost);
  background: var(--night);
  user-select: none;
  -webkit-user-select: none;
  -webkit-touch-callout: none;
}

canvas {
  position: absolute;
  inset: 0;
  width: 100%;
  height: 100%;
  max-width: none;
  touch-action: none;
  cursor: pointer;
}
