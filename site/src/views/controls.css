.controls { display: grid; grid-template-columns: 1fr 1fr; gap: 0.6rem }

button { min-height: 2.75rem }
button:disabled { opacity: 0.45 }
.controls button.urged:enabled { background: var(--brass); color: var(--ink) }
