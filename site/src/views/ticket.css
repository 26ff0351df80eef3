.ticket {
  display: grid;
  border-radius: 14px;
  background: var(--paper);
  color: var(--ink);
  box-shadow: 0 10px 24px #0005;
}

header { display: grid; gap: 0.35rem; padding: 1.2rem 1.35rem 1.1rem }
p, h2 { margin: 0 }
/* A maker's name keeps its spaces, and may be one long word. */
h2 { font: 700 1.7rem/1.15 var(--font-heading); white-space: break-spaces; overflow-wrap: anywhere }
.advice { color: var(--faded-ink); font-size: 0.95rem; line-height: 1.45 }

.label, dt {
  color: var(--livery);
  font-size: 0.72rem;
  font-weight: 700;
  letter-spacing: 0.14em;
  text-transform: uppercase;
}

.stops, .tally { position: relative; margin: 0; border-top: 2px dashed #d6c7a3 }

/* The notches that a conductor's punch would leave. */
.stops::before, .stops::after {
  content: "";
  position: absolute;
  top: -10px;
  width: 18px;
  height: 18px;
  border-radius: 50%;
  background: var(--baize);
}
.stops::before { left: -9px }
.stops::after { right: -9px }

.stops { display: grid; gap: 0.5rem; padding: 1rem 1.35rem; list-style: none }
.stop { display: flex; align-items: center; margin: 0 }
.name { flex: 1; margin-left: 0.6rem; font-weight: 600 }
.figure { width: 1rem }
.count { width: 4.6rem; color: var(--faded-ink); font-size: 0.875rem; text-align: right }
.served .count { color: #22683f; font-weight: 700 }

.roundel {
  display: grid;
  place-items: center;
  width: 1.75rem;
  height: 1.75rem;
  border-radius: 50%;
  background: var(--station);
  color: #fff;
  font: 700 1rem var(--font-heading);
}

.tally { display: flex; gap: 0; padding: 0.8rem 1.35rem }
.tally div { flex: 1; text-align: center }
dd { margin: 0; font: 700 2rem/1.1 var(--font-heading); font-variant-numeric: lining-nums }

/* It lies across the perforation and takes no room, so the buttons don't move as Hint is pressed. */
.stamp {
  z-index: 1;
  place-self: center;
  margin-block: -0.65rem;
  padding-inline: 0.7rem;
  border-radius: 0.65rem;
  background: var(--livery);
  color: var(--paper);
  font-size: 0.8rem;
  font-weight: 700;
  line-height: 1.3rem;
}

/* On a phone, the count of pulls comes first, so that it can be seen along with the map. */
@media (max-width: 52rem), (min-width: 35rem) and (max-width: 60rem) and (max-height: 30rem) {
  header { padding-block: 1rem 0.8rem }
  h2 { font-size: 1.4rem }
  .stamp { order: -1 }
  .tally { order: -2; padding-block: 0.5rem 0.9rem; border-top: 0; border-bottom: 2px dashed #d6c7a3 }
  .tally div { display: flex; align-items: center; justify-content: center; gap: 0.5rem; white-space: nowrap }
  dd { font-size: 1.5rem }
}

@media (min-width: 35rem) and (max-width: 60rem) and (max-height: 30rem) {
  .ticket, .stops { grid-template-columns: minmax(0, 1fr) }
  header, .stops { padding-inline: 0.9rem }
  .figure { min-width: 0 }
  .roundel { flex: none }
  .count { flex: none; width: 4rem }
  .tally { padding-inline: 0.4rem }
  .tally div { flex: auto; gap: 0.3rem }
  dt { font-size: min(0.72rem, 1.75vw); letter-spacing: 0.04em }
}
