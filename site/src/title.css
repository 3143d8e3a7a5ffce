.title {
  display: flex;
  flex-direction: column;
  justify-content: safe center;
  gap: 16px;
  width: min(390px, 50%);
  padding: 24px 30px;
  overflow-y: auto;
}

.title > * { flex: none; margin: 0 }

h1 { font-size: 3rem; line-height: 1; letter-spacing: -0.02em }
h1 em { display: block; color: var(--ember) }

p { color: #cfdfec; font-size: 1rem; line-height: 1.5 }
.how { color: var(--mist); font-size: 0.85rem }
.how span { display: block }
.how b { color: var(--frost) }

.primary { height: 50px; font-size: 1.1rem }

ol { display: grid; grid-template-columns: 1fr 1fr; gap: 8px; padding: 0; list-style: none }
li { margin: 0 }

.river {
  display: grid;
  grid-template-columns: 1fr auto;
  align-items: center;
  gap: 2px 4px;
  width: 100%;
  padding: 10px 12px;
  border: 1px solid rgb(255 255 255 / 0.12);
  border-radius: var(--radius);
  background: rgb(255 255 255 / 0.05);
  text-align: left;
  cursor: pointer;
}

.river:hover { border-color: var(--ember); background: rgb(255 255 255 / 0.1) }
.river b { grid-column: 1 / -1 }
.river small { color: var(--mist) }

.stars { color: #5b7590; font-size: 0.8rem; white-space: nowrap }
.earned { color: var(--ember) }
.earned :global(svg) { fill: currentColor }

@media (orientation: portrait) {
  .title { gap: 10px; width: auto; max-height: 62%; padding: 16px 18px }
  ol { grid-template-columns: repeat(3, 1fr); gap: 6px }
  .river { padding: 8px; font-size: 0.8rem }
  .stars { font-size: 0.62rem }
}

@media (orientation: portrait), (height < 560px) {
  h1 { font-size: 1.85rem }
  h1 em { display: inline }
  p { font-size: 0.9rem }
}
