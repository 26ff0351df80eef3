.workbench {
  display: grid;
  grid-template-columns: minmax(0, 1fr) var(--panel-width);
  align-items: start;
  gap: 2rem;
  padding-bottom: 1.5rem;
}

/* It covers the tray's margin beside its row. board.stet sets the measures. */
.arrow {
  position: absolute;
  top: calc(var(--top-margin) + var(--row) * var(--row-height));
  right: 0;
  width: var(--side-margin);
  height: var(--row-height);
  min-width: 0;
  min-height: 0;
  padding: 0;
  border-radius: 1.5cqw;
  background: #ffffff24;
  box-shadow: inset 0 0 0 0.4cqw #a97a46;
  cursor: pointer;
  touch-action: manipulation;
}
.at-west { right: auto; left: 0 }
.arrow:hover { background: #ffffff47 }
.arrow:focus-visible { outline: 3px solid #16241f; outline-offset: -3px }

.kit {
  --ring: var(--ink);
  display: grid;
  grid-template-columns: minmax(0, 1fr);
  gap: 0.9rem;
  padding: 1.2rem 1.1rem;
  border-radius: 14px;
  background: var(--paper);
  color: var(--ink);
  box-shadow: 0 10px 24px #0005;
}

h2 { margin: 0; font: 700 1.7rem/1.15 var(--font-heading) }
.finish { display: flex; flex-wrap: wrap; gap: 0.6rem }
label { flex-basis: 100%; margin: 0 }
.finish button { flex: 1; min-height: 2.75rem }
.finish button:not(.primary) { background: var(--manila) }
.kit .news { grid-area: auto; margin: 0; font-size: 0.95rem; scroll-margin: 0.5rem }

/* On a phone, the palette comes straight after the map, so that both can be seen at once. */
@media (max-width: 52rem), (min-width: 35rem) and (max-width: 60rem) and (max-height: 30rem) {
  .workbench { gap: 0.75rem; padding-bottom: 0 }
  .kit { gap: 0.5rem; padding: 0.5rem }
  h2, .caption { position: absolute; width: 1px; height: 1px; overflow: hidden; clip-path: inset(50%) }
  .finish { gap: 0.3rem }
  label { flex: 1 1 6rem; min-width: 0 }
  input { width: 100%; min-width: 0; min-height: 2.5rem }
  .finish button { flex: none; min-height: 2.5rem; padding-inline: 0.6rem }
  .kit .news { min-height: 2.8em; align-content: center; font-size: 0.875rem }
}

@media (max-width: 35rem), (max-width: 52rem) and (orientation: portrait) {
  .workbench { grid-template-columns: minmax(0, 1fr) }
}

/* Held sideways, the map stays put while what's beside it scrolls. */
@media (min-width: 35rem) and (max-width: 60rem) and (max-height: 30rem) {
  .workbench { grid-template-columns: var(--board-width) minmax(0, 1fr); gap: 0.6rem }
  .draft { position: sticky; top: 0.25rem }
  .finish button :global(svg) { display: none }
}
