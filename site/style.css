@import "stet/look";

@palette { color: #d9a441; gray: cool }

/* The page is a clock room at night, so it's always dark. */
:root {
  color-scheme: dark;
  --font-heading: "Iowan Old Style", "Palatino Linotype", Palatino, Georgia, "Liberation Serif", serif;
  --night: #10131d;
  --panel: #191d2b;
  --well: #11141f;
  --line: #2b3145;
  --ink: #efe7d6;
  --faint: #a3a8ba;
  --brass: #e2b350;
  --dull-brass: #8d7238;
  --alarm: #ff9d8a;
}

html, body, .page { background: var(--night); color: var(--ink) }

/* Each chime has the color of its id. */
.color-0 { --chime: #f59e6b }
.color-1 { --chime: #f2d06b }
.color-2 { --chime: #f590b4 }
.color-3 { --chime: #6fd3c7 }
.color-4 { --chime: #b5a0f7 }
.color-5 { --chime: #a6d977 }
.color-6 { --chime: #79bdf7 }
.color-7 { --chime: #f47f7f }
.color-8 { --chime: #e3a6ee }
.color-9 { --chime: #cdc6b4 }

.page { max-width: 82rem; margin: 0 auto; padding: 1rem 1.5rem 3rem }
.page main { display: grid; grid-template-columns: minmax(0, 1fr); gap: 1rem }

.masthead {
  display: flex;
  flex-wrap: wrap;
  align-items: center;
  justify-content: space-between;
  gap: 0.5rem 1rem;
  margin-bottom: 0.9rem;

  h1 { margin: 0; font-size: 1.9rem; font-weight: 600; color: var(--brass) }
  p { margin: 0.1rem 0 0; color: var(--faint) }
}

.panel {
  display: flex;
  flex-direction: column;
  gap: 0.75rem;
  min-width: 0;
  padding: 1rem;
  border: 1px solid var(--line);
  border-radius: 0.9rem;
  background: var(--panel);

  > header { display: flex; flex-wrap: wrap; align-items: baseline; justify-content: space-between; gap: 0.25rem 1rem }
  h2 { margin: 0; font: 600 1.3rem var(--font-heading) }
}

:where(.panel) p { margin: 0 }

/* A chime's number, which is also its start mark on the barrel. */
.mark {
  display: inline-grid;
  flex: none;
  place-items: center;
  width: 1.5rem;
  height: 1.5rem;
  border-radius: 50%;
  background: var(--chime);
  color: var(--night);
  font-size: 0.8rem;
  font-weight: 700;
}

.bench { display: grid; grid-template-columns: 19.5rem minmax(0, 1fr) 23.5rem; gap: 1rem }

@media (max-width: 75rem) {
  .bench { grid-template-columns: 19.5rem minmax(0, 1fr) }
  .bench > :last-child { grid-column: 1 / -1 }
}

@media (max-width: 48rem) {
  .page { padding: 0.75rem 0.75rem 2rem }
  .masthead h1 { font-size: 1.5rem }
  .bench { grid-template-columns: minmax(0, 1fr) }
}
