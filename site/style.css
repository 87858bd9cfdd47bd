@import "stet/look";

@palette { color: #3d3fb5; gray: warm }

:root {
  --font-size: 17px;
  --font-heading: "Iowan Old Style", Charter, "Palatino Linotype", Georgia, "Liberation Serif", serif;
  --radius: 10px;
  --page-width: 52rem;
  background: light-dark(#f8f5ee, #12100d);

  /* The two parts of a question. Their numbers tell them apart as well as their colors do. */
  --left-ink: light-dark(#3437a8, #aab0ff);
  --left-tint: light-dark(#eeefff, #23244a);
  --right-ink: light-dark(#a23c0c, #ffb184);
  --right-tint: light-dark(#fff1e6, #3d2416);
}

body { background: none; }

/* These fill the window, so that a click beside the content keeps the focus and the keys. */
.masthead, main { padding-inline: max(1rem, (100% - var(--page-width)) / 2); }

main {
  display: grid;
  grid-template-columns: minmax(0, 1fr);
  align-content: start;
  gap: 1.5rem;
  min-height: 80dvh;
  padding-block: 2rem 4rem;
  overflow-wrap: anywhere;
}

/* The page moves the focus to these for a screen reader's sake. They aren't controls. */
[tabindex="-1"]:focus { outline: none; box-shadow: none; }

p { margin: 0; }
h1 { font-size: clamp(1.6rem, 5vw, 2.3rem); }
hgroup p { max-width: 44rem; margin-top: 0.4rem; font-size: 1rem; }

h2 { margin: 0; font: 700 1.5rem var(--font-heading); }
section, form { display: grid; grid-template-columns: minmax(0, 1fr); gap: 0.75rem; }
form { gap: 0.5rem; max-width: none; }
main > :not(hgroup) + section { margin-top: 0.75rem; }

main > .question { gap: 1.25rem; padding: clamp(1rem, 3vw, 1.75rem); }
.question > header { display: flex; flex-wrap: wrap; align-items: center; justify-content: space-between; gap: 0.5rem 1.25rem; }
.question h2 { font: 600 1rem var(--font-sans); }
.question progress { flex: 1; width: auto; min-width: 4rem; }
.finish { padding-block: 1.5rem; font: 1.5rem / 1.3 var(--font-heading); text-align: center; }

.hint { color: var(--muted-foreground); font-size: 0.9rem; }
.field-row { display: flex; gap: 0.5rem; }
.field-row input { flex: 1; min-width: 0; }
.grouped { font: 1.5rem / 1.3 var(--font-heading); }
