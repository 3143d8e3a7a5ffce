/* The camera keeps the pool clear of this, so its sizes are in pixels too (paint/camera.stet). */
.dock {
  position: absolute;
  inset: auto 4px 4px;
  display: flex;
  align-items: end;
  justify-content: space-between;
  gap: 4px;
  pointer-events: none;
}

button {
  display: grid;
  flex: none;
  place-content: center;
  justify-items: center;
  gap: 2px;
  width: 64px;
  height: 48px;
  padding: 0;
  border-radius: 14px;
  color: var(--frost);
  background: var(--glass);
  font-size: 10.5px;
  font-weight: 600;
  line-height: 1.1;
  white-space: nowrap;
  cursor: pointer;
  pointer-events: auto;
  touch-action: none;
}

button :global(svg) { width: 22px; height: 22px }
button:disabled { color: #5b7590; opacity: 1; cursor: default }
button[aria-pressed="true"] { color: #35180a; background: var(--ember) }

.advice {
  margin: 0 0 4px;
  padding: 6px 16px;
  border-radius: 16px;
  background: var(--glass);
  font-size: 0.95rem;
  line-height: 1.3;
  text-align: center;
}

.advice:empty { opacity: 0 }

@media (width < 880px) {
  .advice { margin: 0; padding: 4px 8px; border-radius: 14px; font-size: 0.8rem; line-height: 1.2 }
}

@media (width < 560px) { button { height: 56px } }
