.verdict {
  display: flex;
  flex-wrap: wrap;
  align-items: center;
  gap: 0.75rem 1rem;
  padding: 1rem 1.25rem;
  border-radius: var(--radius);
  background: var(--warning-soft);
}

.verdict.right { background: var(--success-soft); }
.verdict > div { display: grid; flex: 1 1 13rem; gap: 0.25rem; }
.verdict strong { font-size: 1.15rem; }
.verdict :global(svg) { width: 1.75rem; height: 1.75rem; color: var(--warning); }
.verdict.right :global(svg) { color: var(--success); }
.verdict button { min-width: 6rem; min-height: 2.75rem; }

.onward { justify-self: center; }
