.map-tools { display: flex; flex-wrap: wrap; gap: 0.6rem }

button { flex: 1; min-height: 2.75rem; white-space: nowrap }
p, label { flex-basis: 100%; min-width: 0; margin: 0; font-size: 0.9rem; text-align: center }
p { scroll-margin: 0.5rem }
p:empty { position: absolute }
label { color: var(--paper) }
