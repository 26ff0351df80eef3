.help { width: min(37rem, 100vw - 1.5rem); max-width: none; background: var(--paper); color: var(--ink) }
h2 { font: italic 700 1.8rem var(--font-heading); outline: none }
ol { display: grid; gap: 1rem; padding: 0; list-style: none }
li { display: flex; align-items: start; gap: 1rem; margin: 0 }
svg { flex: none; width: min(7.5rem, 22vw); margin-top: 0.2rem }
p { margin: 0; font-size: 0.95rem; line-height: 1.45 }
p + p { margin-top: 0.5rem }
