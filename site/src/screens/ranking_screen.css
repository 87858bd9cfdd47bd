.tiers, .differences { margin: 0; padding: 0; list-style: none; overflow: hidden; }
.tiers > li, .differences > li { margin: 0; padding: 0.8rem 1.25rem; }
.tiers > li + li, .differences > li + li { border-top: 1px solid var(--border); }

.tiers > li { display: grid; gap: 0.4rem; border-inline-start: 5px solid var(--left-ink); }
.tiers > .circular { border-inline-start-color: var(--right-ink); background: var(--right-tint); }
.note { color: var(--right-ink); font-weight: 600; }

.standing { display: grid; grid-template-columns: 10rem minmax(0, 1fr); align-items: baseline; gap: 0 1rem; }
.standing b { font: 700 1.35rem var(--font-heading); }

.circle { display: flex; flex-wrap: wrap; align-items: center; justify-content: center; gap: 0.5rem 2.5rem; }
.circle > div:last-child { display: grid; flex: 1 1 16rem; gap: 0.5rem; }
.circle ul { margin: 0; font-weight: 600; }

.differences > li { display: grid; grid-template-columns: 1fr 1fr; gap: 0.2rem 1.5rem; }
.differences p:first-child b { color: var(--right-ink); }
.differences p:last-child b { color: var(--left-ink); }

@media (max-width: 40rem) {
  .standing, .differences > li { grid-template-columns: minmax(0, 1fr); }
}
