/* Room is kept for cards during a search, unless the last one found none. */
.suggestions { min-height: 14.5rem; outline: none }
.suggestions.bare { min-height: 0 }
header p { font-size: 0.85rem }
.nothing { margin: auto; color: var(--faint); text-align: center }
.bare .nothing { margin: 0; text-align: start }

/* Most searches end before this shows, so typing doesn't make it flicker. */
.waiting { animation: appear 0.2s 0.25s backwards }
@keyframes appear { from { opacity: 0 } }

ol {
  display: grid;
  flex: 1;
  grid-template-columns: repeat(4, minmax(0, 1fr));
  gap: 0.75rem;
  margin: 0;
  padding: 0;
  list-style: none;
}

@media (max-width: 75rem) {
  ol { grid-template-columns: repeat(2, minmax(0, 1fr)) }
}

@media (max-width: 40rem) {
  ol { grid-template-columns: minmax(0, 1fr) }
}

li {
  display: flex;
  flex-direction: column;
  gap: 0.4rem;
  margin: 0;
  padding: 0.75rem;
  border-radius: 0.6rem;
  background: var(--well);
}

.heading, .actions { display: flex; align-items: center; gap: 0.5rem }
.heading strong { flex: 1; overflow: hidden; text-overflow: ellipsis; white-space: nowrap }
.saving { color: var(--brass); white-space: nowrap }
.actions { margin-top: auto }
.sizes { flex: 1; color: var(--faint); font-size: 0.85rem }

.difference { display: flex; flex-wrap: wrap; gap: 2px; font-size: 0.8rem }
.difference > * { min-width: 1.3rem; padding: 0.1rem 0; border-radius: 4px; background: #272d41; text-align: center }
del { color: var(--faint); text-decoration-color: #ff8f8f; text-decoration-thickness: 2px }
.difference > del { background: none; box-shadow: inset 0 0 0 1px #a85a5a }
.difference > ins { background: var(--chime); color: var(--night); font-weight: 700; text-decoration: none }
