.choices {
  display: grid;
  grid-template-columns: 1fr 1fr auto;
  gap: 0.75rem;
}

button {
  height: auto;
  min-height: 3.75rem;
  padding: 0.6rem 1rem;
  justify-content: flex-start;
  gap: 0.75rem;
  border: 2px solid var(--ink, var(--input));
  background: var(--tint, transparent);
  color: var(--foreground);
  font-size: 1.15rem;
  text-align: start;
  white-space: normal;
  overflow-wrap: anywhere;
}

button:hover { box-shadow: inset 0 0 0 2px var(--ink, var(--input)); }
.on-left { --ink: var(--left-ink); --tint: var(--left-tint); }
.on-right { --ink: var(--right-ink); --tint: var(--right-tint); }

kbd {
  flex: none;
  width: 1.8rem;
  padding: 0;
  border: 0;
  border-radius: 50%;
  background: var(--ink, var(--muted-foreground));
  color: var(--card);
  font: 700 1rem / 1.8rem var(--font-sans);
  text-align: center;
}

.reply {
  display: grid;
  grid-template-columns: auto minmax(0, 1fr);
  align-items: center;
  gap: 0.4rem 0.75rem;
  max-width: none;
}

.reply input { font-family: ui-monospace, monospace; }
.reply small { grid-column: 1 / -1; }
.reply small:not(.danger) { color: var(--muted-foreground); }

@media (max-width: 40rem) {
  .choices { grid-template-columns: 1fr; gap: 0.5rem; }
  .reply { grid-template-columns: minmax(0, 1fr); }
  button { min-height: 3rem; }
}
