.masthead {
  display: flex;
  flex-wrap: wrap;
  align-items: baseline;
  justify-content: space-between;
  gap: 0.4rem 1rem;
  padding-top: 1rem;
  border-bottom: 1px solid var(--border);
  background: var(--card);
}

.name { font: 700 1.25rem var(--font-heading); }
.who { color: var(--muted-foreground); font-size: 0.9rem; overflow-wrap: anywhere; }

nav { display: flex; flex-wrap: wrap; gap: 0 1.5rem; width: 100%; }

nav a {
  display: flex;
  align-items: center;
  gap: 0.4rem;
  padding-block: 0.65rem;
  border-bottom: 3px solid transparent;
  color: var(--muted-foreground);
  text-decoration: none;
}

nav a:hover { color: var(--foreground); }
nav a[aria-current] { border-color: var(--primary-text); color: var(--foreground); font-weight: 600; }

@media (max-width: 40rem) {
  nav { display: grid; grid-template-columns: repeat(auto-fit, minmax(5.75rem, 1fr)); gap: 0 0.25rem; font-size: 0.9rem; }
}

@media (max-width: 22rem) {
  nav :global(svg) { display: none; }
}
