.figure {
  display: grid;
  grid-template-columns: repeat(5, auto);
  justify-content: center;
  align-items: center;
  gap: 0.6rem 0;
  font-family: var(--font-heading);
  font-size: clamp(1.6rem, 7vw, 3.25rem);
  line-height: 1.15;
  text-align: center;
}

var:not(:empty), .operator { padding-inline: 0.17em; }
.operator { font-weight: 700; overflow-wrap: anywhere; }
.on-left, .over { color: var(--left-ink); }
.on-right, .under { color: var(--right-ink); }

.bracket {
  position: relative;
  height: 0.8rem;
  border: 3px solid;
}

.over { grid-area: 1 / 1 / 2 / 4; margin-top: 0.9rem; border-bottom: 0; border-radius: 10px 10px 0 0; }
.under { grid-area: 3 / 3 / 4 / 6; margin-bottom: 0.9rem; border-top: 0; border-radius: 0 0 10px 10px; }
var, .operator { grid-row: 2; }

.bracket b {
  position: absolute;
  left: calc(50% - 0.9rem);
  width: 1.8rem;
  border: 3px solid;
  border-radius: 50%;
  background: var(--card);
  font: 700 1rem / calc(1.8rem - 6px) var(--font-sans);
}

.over b { top: calc(-0.9rem - 1.5px); }
.under b { bottom: calc(-0.9rem - 1.5px); }
.is-marked .bracket:not(.marked) { visibility: hidden; }

.in-code { color: var(--muted-foreground); text-align: center; }
