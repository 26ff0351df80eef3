.workbench {
  display: grid;
  grid-template-columns: minmax(0, 1fr) var(--panel-width);
  align-items: start;
  gap: 2rem;
  padding-bottom: 1.5rem;
}

.kit {
  --ring: var(--ink);
  display: grid;
  grid-template-columns: minmax(0, 1fr);
  gap: 0.9rem;
  padding: 1.2rem 1.1rem;
  border-radius: 14px;
  background: var(--paper);
  color: var(--ink);
  box-shadow: 0 10px 24px #0005;
}

h2 { margin: 0; font: 700 1.7rem/1.15 var(--font-heading) }
.finish { display: flex; flex-wrap: wrap; gap: 0.6rem }
button { flex: 1; min-height: 2.75rem }
button:not(.primary) { background: #e9dcbb }
.kit .news { margin: 0; font-size: 0.95rem }
