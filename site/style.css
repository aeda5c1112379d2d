@import "stet/look";

@palette { color: #eeb05a; gray: warm }

:root {
  --font-heading: "Iowan Old Style", "Palatino Linotype", Palatino, Georgia, serif;
  --radius: 6px;
  --ink: #40230f;
  --gold: #eeb05a;
}

/* The frame */

.app {
  --notebook-width: 19.5rem;
  /* The map is as large as it can be while its controls stay on the screen. */
  --stage-width: max(36rem, (100dvh - 14.5rem) * 1.6);
  max-width: calc(var(--stage-width) + var(--notebook-width) + 4rem);
  margin-inline: auto;
  padding: 0 1.25rem 1rem;
}

.masthead {
  display: flex;
  flex-wrap: wrap;
  align-items: center;
  gap: 0.5rem 1.5rem;
  padding-block: 0.7rem;
}

h1 { margin: 0; color: var(--gold); font-size: 1.6rem; font-style: italic; font-weight: 500 }
h2 { margin: 0; font-size: 1.35rem; font-weight: 500 }

.app > main {
  display: grid;
  grid-template-columns: minmax(0, 1fr) var(--notebook-width);
  gap: 1.5rem;
}

.stage, .notebook { display: flex; flex-direction: column; gap: 0.5rem; min-width: 0 }
.notebook { gap: 0.8rem; font-size: 0.9rem }
.notebook p { margin: 0 }

@media (max-width: 56rem) {
  .app { padding-inline: 0.6rem }
  .app > main { grid-template-columns: minmax(0, 1fr) }
}

/* The map */

.map {
  position: relative;
  aspect-ratio: 96 / 60;
  container-type: inline-size;
  overflow: hidden;
  border-radius: var(--radius);
  background: #e3a95f;
  color: var(--ink);
  user-select: none;
}

.map canvas { position: absolute; inset: 0; width: 100%; height: 100% }

.pin {
  position: absolute;
  translate: -50% -50%;
  font: 600 max(0.5rem, 1.35cqw) / 1 var(--font-heading);
  white-space: nowrap;
  pointer-events: none;
}
