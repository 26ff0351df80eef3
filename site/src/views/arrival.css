.arrival {
  position: absolute;
  inset: auto 0 6.5rem;
  z-index: 3;
  display: flex;
  flex-wrap: wrap;
  align-items: center;
  justify-content: center;
  gap: 0.9rem 1.25rem;
  width: min(26rem, 92%);
  margin-inline: auto;
  padding: 1.25rem;
  border-radius: 14px;
  outline: 2px solid var(--livery);
  outline-offset: -8px;
  background: var(--paper);
  color: var(--ink);
  box-shadow: 0 12px 32px #0007;
}
.high { inset: 7% 0 auto }

.award { display: flex; font-size: 2.4rem }
h2 { margin: 0; font: italic 700 1.8rem/1.15 var(--font-heading) }
p { margin: 0; color: var(--faded-ink); font-size: 0.9rem }
.words { flex: 1 }
.choices { display: flex; flex-basis: 100%; gap: 0.6rem }
.choices > * { flex: 1; min-height: 2.6rem }
.choices > :not(.primary) { background: var(--manila) }
.choices > :focus-visible { outline-color: var(--ink) }

/* A small map would be hidden by the card, so there the card goes under it, over the news. */
@media (max-width: 52rem) {
  .arrival { position: relative; inset: auto; width: calc(100% - 1rem); margin-block: -2.8rem 0.5rem }
  .award { font-size: 1.6rem }
  h2 { font-size: 1.35rem }
}

/* On a phone held sideways, there's no room under the map, so a smaller card lies over it. */
@media (min-width: 35rem) and (max-width: 60rem) and (max-height: 30rem) {
  .arrival {
    position: absolute;
    inset: calc(var(--board-width) / var(--board-aspect) - 0.4rem) auto auto 0.5rem;
    translate: 0 -100%;
    gap: 0.5rem 0.75rem;
    width: calc(var(--board-width) - 1rem);
    margin: 0;
    padding: 0.8rem 1rem;
    outline-offset: -6px;
  }
  .high { top: 0.4rem; translate: none }
  .award { font-size: 1.6rem }
  h2 { font-size: 1.2rem }
}

@media (prefers-reduced-motion: no-preference) {
  .arrival { animation: arrive 0.45s cubic-bezier(0.2, 1.4, 0.5, 1) }
}

@keyframes arrive { from { opacity: 0; scale: 0.8 } }
