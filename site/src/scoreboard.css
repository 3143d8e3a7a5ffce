.scoreboard {
  position: absolute;
  inset: 0 0 auto;
  display: flex;
  align-items: center;
  gap: 24px;
  height: 54px;
  padding: 0 10px 0 18px;
  background: var(--glass);
  white-space: nowrap;
  pointer-events: none;
}

h1 { margin: 0; font-size: 1.25rem }
h1 small { color: var(--ember); font-size: inherit }

.cubs {
  display: flex;
  flex: 1;
  gap: 6px;
  margin: 0;
  padding: 0;
  list-style: none;
}

.cubs li {
  display: flex;
  align-items: center;
  gap: 5px;
  margin: 0;
  padding: 4px 10px;
  border-radius: 99px;
  color: var(--mist);
  background: rgb(255 255 255 / 0.08);
  font-size: 0.85rem;
  font-weight: 600;
  transition: color 0.3s, background 0.3s;
}

.cubs .cub-carried { color: #35180a; background: var(--ember) }
.cubs .cub-home { color: #08301f; background: var(--moss) }

dl { display: flex; gap: 22px; margin: 0; line-height: 1.2 }
dt { color: var(--mist); font-size: 0.66rem; letter-spacing: 0.08em; text-transform: uppercase }
dd { margin: 0; font-size: 1.05rem; font-weight: 700; font-variant-numeric: tabular-nums }
dd small { color: var(--mist); font-weight: 400 }

#warmth { color: var(--ember) }
#warmth :global(svg) { fill: currentColor }
#warmth .spent { color: #5b7590 }
#warmth .spent :global(svg) { fill: none }

.tools { display: flex; pointer-events: auto }
.tools button { color: var(--frost) }

@media (width < 1050px) {
  .cubs li { padding: 5px }
  .cub-name { position: absolute; clip-path: inset(50%) }
}

@media (width < 760px) {
  .scoreboard { gap: 8px; padding: 0 4px 0 8px }
  h1 { position: absolute; clip-path: inset(50%) }
  /* The cubs take a second row before they'd push the buttons off the screen. */
  .cubs { flex-wrap: wrap; gap: 2px }
  .cubs li { padding: 4px; font-size: 0.75rem }
  dl { gap: 8px }
  dt { font-size: 0.58rem }
  dd { font-size: 0.85rem }
}
