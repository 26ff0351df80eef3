nav { --dot: 1.9rem; display: flex; flex: 1; gap: 0; max-width: 38rem; margin: 0.6rem auto 0 }

a {
  position: relative;
  display: grid;
  flex: 1;
  justify-items: center;
  gap: 0.25rem;
  min-width: 0;
  padding: 0;
  border-radius: 6px;
  background: none;
  color: var(--paper);
  font-size: 0.66rem;
  text-decoration: none;
}

/* The stretch of line that leads to each stop from the one before. */
a + a::before {
  content: "";
  position: absolute;
  top: calc(var(--dot) / 2 - 2px);
  right: calc(50% + var(--dot) / 2);
  width: calc(100% - var(--dot));
  height: 4px;
  background: #5d7d71;
}
.finished + .finished::before { background: var(--paper) }

.dot {
  display: grid;
  place-items: center;
  width: var(--dot);
  height: var(--dot);
  border: 2px solid #6f8f83;
  border-radius: 50%;
  font-size: 0.85rem;
  font-weight: 700;
}
a:hover .dot { border-color: var(--brass) }
.finished .dot { border-color: var(--paper); background: var(--paper); color: var(--ink) }
[aria-current] .dot { border-color: var(--paper); background: #d23f31; color: #fff }

@media (max-width: 52rem) {
  nav { --dot: 1.6rem; flex-basis: 100%; order: 1; margin: 0 auto 0.6rem }
  a { font-size: 0.5rem }
  .dot { font-size: 0.75rem }
}

@media (min-width: 35rem) and (max-width: 60rem) and (max-height: 30rem) {
  nav { --dot: min(1.6rem, 3.8vw); flex-basis: 0; order: 0; margin: 0 auto }
  a { gap: 0.15rem; font-size: 0.45rem }
  .dot { font-size: 0.7rem }
}
