.workbench {
  display: grid;
  grid-template-columns: minmax(0, 3fr) minmax(0, 2fr);
  align-items: start;
  gap: 2rem;
}

textarea { min-height: 13rem; font-family: ui-monospace, monospace; line-height: 1.6; }
#table-problem:empty { display: none; }

.levels { margin: 0; padding: 0.5rem 1rem 0.5rem 2.75rem; }
.levels li { margin: 0; padding: 0.35rem 0 0.35rem 0.35rem; }
.levels li::marker { color: var(--primary-text); font-weight: 700; }
.levels b { font: 700 1.15rem var(--font-heading); }
.levels small { display: block; color: var(--muted-foreground); }

.round-pairs { columns: 15rem; margin: 0; padding: 0.75rem 1rem 0.75rem 2.25rem; }
.round-pairs li { margin: 0; padding-block: 0.15rem; break-inside: avoid; }
#round-help { margin: 0; }

@media (max-width: 46rem) {
  .workbench { grid-template-columns: minmax(0, 1fr); }
}
