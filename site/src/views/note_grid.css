.note-grid {
  display: grid;
  grid-template-columns: 1.2rem repeat(16, minmax(1.5rem, 1fr));
  gap: 2px;
}

.letters, .column { display: grid; grid-template-rows: 1.75rem repeat(8, minmax(1.6rem, 1fr)) 1.5rem; gap: 2px }
.letters { align-items: center; color: var(--faint); font-size: 0.8rem }

/* The first row is for a lock, which these don't have. */
.letters::before, .unused::before { content: "" }

.cell {
  display: grid;
  place-items: center;
  min-height: 0;
  padding: 0;
  border-radius: 4px;
  background: #272d41;
}

.unused .cell { background: var(--well) }
.locked .cell { background: color-mix(in srgb, var(--brass) 16%, #272d41) }
.now .cell { background: color-mix(in srgb, var(--chime) 28%, #272d41) }
.cell::after { content: ""; width: 1.05rem; height: 1.05rem; border-radius: 50% }
.cell:hover::after { background: color-mix(in srgb, var(--chime) 35%, transparent) }
.cell[aria-pressed="true"]::after { background: var(--chime); box-shadow: 0 0 0.6rem -0.1rem var(--chime) }

.remove { min-height: 0; padding: 0; color: #7c8298; text-align: center }
.remove:hover { color: var(--ink) }

.lock { display: grid; place-items: center; min-height: 0; padding: 0; border-radius: 4px; color: #7c8298; outline-offset: -2px }
.lock:hover { color: var(--ink) }
.lock[aria-pressed="true"] { background: var(--brass); color: var(--night) }
.lock[aria-pressed="true"]:focus-visible { outline-color: var(--night); outline-offset: -4px }
