.workbench {
  display: grid;
  grid-template-columns: minmax(0, 1fr) var(--panel-width);
  align-items: start;
  gap: 2rem;
  padding-bottom: 1.5rem;
}

/* Its size is that of the tray's margin beside one row, in the drawing's 812 by 636 units. */
.arrow {
  position: absolute;
  right: 0;
  width: calc(100% * 56 / 812);
  height: calc(100% * 100 / 636);
  min-width: 0;
  min-height: 0;
  padding: 0;
  border-radius: 1.5cqw;
  background: #ffffff24;
  box-shadow: inset 0 0 0 0.4cqw #a97a46;
  cursor: pointer;
  touch-action: manipulation;
}
.at-west { right: auto; left: 0 }
.arrow:hover { background: #ffffff47 }
.arrow:focus-visible { outline: 3px solid #16241f; outline-offset: -3px }

.kit {
  --ring: var(--ink);
  display: grid;
  grid-template-columns: minmax(0, 1fr);
  gap: 0.9rem;
  padding: 1.2rem 1.1rem;
  border-radius: 14px;
  background: var(--paper);
  color: var(--ink);
  box-shadow: 0 10px 24px #0005;
}

h2 { margin: 0; font: 700 1.7rem/1.15 var(--font-heading) }
.finish { display: flex; flex-wrap: wrap; gap: 0.6rem }
label { flex-basis: 100%; margin: 0 }
.finish button { flex: 1; min-height: 2.75rem }
.finish button:not(.primary) { background: #e9dcbb }
.kit .news { margin: 0; font-size: 0.95rem }
