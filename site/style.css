@import "stet/look";

@palette { color: #0f6f9e; gray: cool }

:root {
  --gutter: max(1rem, (100vw - 78rem) / 2);
  --deep-sea: #0b2236;
  --sea-mist: #9fbdd3;
}

.anchor-daylight { --anchor: #f3dfa2 }
.anchor-wind { --anchor: #c3b3ff }
.anchor-water { --anchor: #6fd0f6 }

html, body { background: var(--sidebar); font-variant-numeric: tabular-nums }
p { margin: 0 }

.desk > main {
  display: grid;
  grid-template-columns: minmax(0, 1fr);
  gap: 1rem;
  padding: 0.5rem var(--gutter) 4rem;
}

.masthead, .drill-bar {
  display: flex;
  flex-wrap: wrap;
  gap: 0.5rem 1rem;
  align-items: center;
}

.storm {
  display: grid;
  grid-template-columns: minmax(0, 1fr);
  gap: 1rem;
  padding: 0.9rem var(--gutter);
  background: linear-gradient(#07182a, var(--deep-sea));
  color: var(--foreground);
  print-color-adjust: exact;
}

.masthead hgroup { flex: 1 1 14rem; display: block }
.masthead h1 { margin: 0; font-size: 1.4rem; line-height: 1.2; overflow-wrap: anywhere }
.masthead hgroup p, .clock small { margin: 0; color: var(--sea-mist); font-size: 0.78rem }
.masthead h1 span { color: var(--sea-mist); font-weight: 400 }
.emblem svg { display: block; width: 2.1rem; height: 2.1rem; color: #6fd0f6 }
.clock { display: grid; line-height: 1.25; text-align: end }
.clock strong { font-size: 1.1rem }
.watch-choice { display: grid; padding-block: 0.3rem }

.drill-bar {
  padding: 0.4rem var(--gutter);
  background: var(--selected);
  border-bottom: 1px solid var(--border);
}

.drill-bar p { flex: 1 1 20rem }

.failed-save { position: sticky; top: 0; z-index: 2; padding-inline: var(--gutter); border-radius: 0 }

.damaged, .in-force { display: flex; flex-wrap: wrap; gap: 0.5rem 1rem; align-items: center }
.damaged p { flex: 1 1 16rem; overflow-wrap: anywhere }
.in-force strong { flex: 1; overflow-wrap: anywhere }

.pane { display: grid; grid-template-columns: minmax(0, 1fr); gap: 0.75rem; padding: 0 }

.ledger {
  margin-inline: 0;
  padding-inline: 1rem;
  border: 1px solid var(--border);
  border-radius: var(--radius);
  background: var(--background);
}

.ledger .badge { margin-inline-start: 0 }

button.link { font-size: inherit }

.facts {
  display: grid;
  grid-template-columns: auto 1fr;
  gap: 0.3rem 1rem;
  margin: 1rem 0;
  font-size: 0.82rem;
}

.facts dt { color: var(--muted-foreground) }
.facts dt, .facts dd { margin: 0 }

dialog.roomy { width: min(44rem, 100vw - 1.5rem); max-width: none }
dialog form { max-width: none; margin-top: 1rem }

.pair {
  display: grid;
  grid-template-columns: repeat(auto-fit, minmax(min(11rem, 100%), 1fr));
  gap: 0.75rem 1rem;
  align-items: start;
}

.copied-levels { margin-top: 0.75rem }
.copied-levels ul { margin-block: 0.25rem 0 }

.tide-text { height: 9.5rem; font-family: ui-monospace, monospace; font-size: 0.82rem }

@media (max-width: 40rem) {
  .masthead { column-gap: 0.5rem }
  .clock { flex: 1; text-align: start; white-space: nowrap }
  .clock strong { font-size: 0.85rem }
  .masthead > button { padding-inline: 0.5rem }
}
