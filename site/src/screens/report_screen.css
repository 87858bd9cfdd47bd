.surprises { margin: 0; padding: 0 1.25rem 0 3.25rem; }
.surprises li { margin: 0; padding: 0.9rem 0 0.9rem 0.35rem; }
.surprises li + li { border-top: 1px solid var(--border); }
.surprises li::marker { color: var(--right-ink); font: 700 1.25rem var(--font-heading); }
.surprises h3 { margin: 0; font: 700 1.25rem var(--font-heading); }

.tally { display: flex; flex-wrap: wrap; align-items: center; gap: 0.25rem 0.75rem; margin-block: 0.3rem; }
.bar { display: flex; width: 9rem; height: 0.7rem; overflow: hidden; border-radius: 1rem; background: var(--accent); }
.surprised { background: var(--right-ink); }
.unsure { background: repeating-linear-gradient(135deg, var(--right-ink) 0 2px, transparent 2px 5px); }
