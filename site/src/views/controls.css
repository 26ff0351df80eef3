.controls { display: grid; grid-template-columns: 1fr 1fr; gap: 0.6rem }

button { min-height: 2.75rem }
.resume { grid-column: 1 / -1 }
button:disabled { opacity: 0.45 }
.controls button.urged:enabled { background: var(--brass); color: var(--ink) }

@media (max-width: 52rem), (min-width: 35rem) and (max-width: 60rem) and (max-height: 30rem) {
  .controls { grid-template-columns: repeat(4, 1fr); gap: 0.4rem }
  button { flex-direction: column; gap: 0.15rem; height: auto; padding: 0.45rem 0; font-size: 0.8rem }
}

@media (min-width: 35rem) and (max-width: 60rem) and (max-height: 30rem) {
  button { font-size: min(0.8rem, 1.85vw) }
  .resume { flex-direction: row; gap: 0.4rem }
}
