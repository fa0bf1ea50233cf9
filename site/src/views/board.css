.board {
  display: grid;
  grid-template: "now next" auto "done next" 1fr / minmax(0, 1fr) minmax(0, 1fr);
  gap: 1.5rem;
  align-items: start;
}

.board:has(.section-standby) {
  grid-template: "now next" auto "standby next" auto "done next" 1fr / minmax(0, 1fr) minmax(0, 1fr);
}

.section-now { grid-area: now }
.section-next { grid-area: next }
.section-standby { grid-area: standby }
.section-done { grid-area: done }
section:focus { outline: none }

h2 { margin: 0 0 0.5rem; font-size: 1.1rem }
h3 { margin: 0; font-size: 0.95rem; font-weight: 600; overflow-wrap: anywhere }
ol, ul { margin: 0; padding: 0; list-style: none }
ol { display: grid; gap: 0.4rem }
.count { color: var(--muted-foreground); font-weight: 400 }

.nothing {
  padding: 1rem;
  border: 1px dashed var(--input);
  border-radius: var(--radius);
  color: var(--muted-foreground);
}

.duty {
  display: flex;
  flex-wrap: wrap;
  gap: 0.4rem 0.75rem;
  align-items: center;
  margin: 0;
  padding: 0.6rem 0.85rem;
  border: 1px solid var(--border);
  border-radius: var(--radius);
  background: var(--card);
  break-inside: avoid;
}

.overdue { border-inline-start: 4px solid var(--destructive) }
.reopened { border-inline-start: 4px solid var(--warning-mark) }
.section-standby .duty { border: 1px dashed var(--input) }
.section-done .duty { background: none }
.section-done h3::before { content: "✓ " / ""; color: var(--success) }

.about { flex: 1; min-width: 0; display: grid; gap: 0.15rem }
.board section:not(.section-done) .about { flex-basis: 16rem }
.board .duty.reopened .about { flex-basis: 22rem }
.about header { display: flex; flex-wrap: wrap; gap: 0.15rem 0.6rem; align-items: center }
.deadline, .detail, .drift, .folded { font-size: 0.82rem; overflow-wrap: anywhere }
.deadline, .detail, .folded { color: var(--muted-foreground) }
.drift strong { color: var(--warning); font-weight: 600 }
.drift li { margin: 0 }
.folded li { display: flex; gap: 0.35rem; align-items: center; margin: 0 }
.buttons { display: flex; flex-wrap: wrap; gap: 0.4rem }

@media (max-width: 56rem) {
  .buttons .ghost { background: var(--secondary) }
  .drift strong { display: block }
  .board { grid-template: "now" "next" "done" / minmax(0, 1fr) }
  .board:has(.section-standby) { grid-template: "now" "next" "standby" "done" / minmax(0, 1fr) }
}
