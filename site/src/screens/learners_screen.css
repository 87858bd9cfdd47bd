.roster { margin: 0; padding: 0; list-style: none; }
.roster li { display: flex; flex-wrap: wrap; align-items: center; gap: 0.5rem; margin: 0; padding: 0.7rem 1.25rem; }
.columns { margin-top: 0.5rem; }
.roster li + li { border-top: 1px solid var(--border); }
.roster p { flex: 1 1 12rem; min-width: 0; }
.roster small { display: block; color: var(--muted-foreground); }
