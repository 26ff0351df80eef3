.controls { display: grid; grid-template-columns: 1fr 1fr; gap: 0.6rem }

button {
  min-height: 2.75rem;
  border: 1px solid #ffffff30;
  background: #ffffff14;
  color: var(--paper);
}
button:hover:enabled { background: #ffffff29 }
button:disabled { opacity: 0.45 }
button.urged, button.urged:hover:enabled { background: var(--brass); color: var(--ink) }
