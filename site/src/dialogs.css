.panel {
  width: min(460px, calc(100vw - 24px));
  padding: 26px;
  border: 1px solid rgb(255 255 255 / 0.14);
  border-radius: 20px;
  color: var(--frost);
  background: var(--night);
  text-align: center;
}

.panel::backdrop { background: rgb(8 18 34 / 0.22); backdrop-filter: none }

h2 { font-family: var(--font-heading); font-size: 2rem; line-height: 1.1 }
p { color: #cfdfec; line-height: 1.5 }
ul { padding: 0; list-style: none }
li { margin: 0 }

.legend { display: grid; gap: 8px; width: fit-content; margin-inline: auto; text-align: left }
.legend li { display: flex; align-items: center; gap: 10px }

.swatch {
  flex: none;
  width: 28px;
  height: 22px;
  clip-path: polygon(20% 0, 80% 8%, 100% 55%, 70% 100%, 10% 88%, 0 35%);
}

.sound { background: #f3f9fd }
.fragile { background: #a9d6ec }
.thin { background: #4d7396 }
.legend :global(svg) { flex: none; width: 28px; height: 22px; color: #ff6fb0 }

.keys {
  display: flex;
  flex-flow: row wrap;
  justify-content: center;
  gap: 6px 16px;
  margin-top: 18px;
  color: var(--mist);
  font-size: 0.85rem;
}

.keys :global(div) { gap: 6px; padding: 0; border: 0 }

@media (hover: none) and (pointer: coarse) { .keys { display: none } }

.feats { display: grid; grid-template-columns: repeat(3, 1fr); gap: 8px; font-size: 0.85rem }
.feats li { display: grid; place-items: start center; align-content: start; gap: 6px; color: #8ba3ba }
.feats :global(svg) { width: 46px; height: 46px; stroke-width: 1.2 }
.feats .earned { color: var(--ember) }
.earned :global(svg) { fill: currentColor }

@media (prefers-reduced-motion: no-preference) {
  .earned :global(svg) { animation: pop 0.45s backwards cubic-bezier(0.3, 1.8, 0.5, 1) }
  .earned:nth-child(2) :global(svg) { animation-delay: 0.2s }
  .earned:nth-child(3) :global(svg) { animation-delay: 0.4s }
}

@keyframes pop { from { scale: 0; rotate: -70deg } }

.choices { display: grid; grid-template-columns: 1fr 1fr; gap: 8px; margin-top: 22px }
.choices :global(button) { height: 44px }
.choices :global(button):first-child:nth-last-child(odd) { grid-column: 1 / -1 }
.choices :global(button):not(.primary) { border-color: rgb(255 255 255 / 0.14); background: rgb(255 255 255 / 0.07) }
.choices :global(button):not(.primary):hover { background: rgb(255 255 255 / 0.14) }

/* On a small screen it all closes up, so that the five choices show without scrolling. */
@media (width < 420px), (height < 600px) {
  .panel { padding: 14px; font-size: 0.85rem }
  h2 { font-size: 1.5rem }
  p, .legend, .keys, .feats, .choices { margin-block: 10px 0 }
  p { line-height: 1.35 }
  .legend { gap: 4px }
  .choices :global(button) { padding-inline: 6px }
}

@media (width >= 540px) and (height < 600px) {
  .panel { width: min(640px, calc(100vw - 24px)) }
  .legend { display: flex; flex-wrap: wrap; justify-content: center; gap: 4px 16px }
  .choices { display: flex }
  .choices :global(button) { flex: auto }
}

@media (height < 360px) {
  p, .legend, .keys, .choices { margin-top: 5px }
  .legend, .keys { row-gap: 2px }
}
