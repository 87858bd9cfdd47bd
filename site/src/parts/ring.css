.ring { position: relative; flex: none; width: min(13rem, 100%); color: var(--right-ink); }
svg { display: block; width: 100%; fill: none; stroke: currentColor; stroke-width: 1.2; }
.arrow { fill: currentColor; stroke: none; }
.backing { fill: var(--card); }

span {
  position: absolute;
  translate: -50% -50%;
  width: max-content;
  max-width: 6rem;
  padding: 0.15rem 0.6rem;
  border: 2px solid;
  border-radius: 1rem;
  background: var(--right-tint);
  font: 700 1rem / 1.15 var(--font-heading);
  text-align: center;
}
