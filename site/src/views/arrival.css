.arrival {
  position: absolute;
  inset: auto 0 7%;
  display: flex;
  flex-wrap: wrap;
  align-items: center;
  justify-content: center;
  gap: 0.9rem 1.25rem;
  width: min(26rem, 92%);
  margin-inline: auto;
  padding: 1.25rem;
  border-radius: 14px;
  outline: 2px solid var(--livery);
  outline-offset: -8px;
  background: var(--paper);
  color: var(--ink);
  box-shadow: 0 12px 32px #0007;
}
.high { inset: 7% 0 auto }

.award { display: flex; font-size: 2.4rem }
h2 { margin: 0; font: italic 700 1.8rem/1.15 var(--font-heading) }
p { margin: 0; color: var(--faded-ink); font-size: 0.9rem }
.words { flex: 1 }
.choices { display: flex; flex-basis: 100%; gap: 0.6rem }
.choices > * { flex: 1; min-height: 2.6rem }

@container (max-width: 30rem) {
  .arrival { bottom: 2%; gap: 0.5rem 0.75rem; padding: 0.9rem }
  .high { inset: 2% 0 auto }
  .award { font-size: 1.6rem }
  h2 { font-size: 1.35rem }
}

@media (prefers-reduced-motion: no-preference) {
  .arrival { animation: arrive 0.45s cubic-bezier(0.2, 1.4, 0.5, 1) }
}

@keyframes arrive { from { opacity: 0; scale: 0.8 } }
