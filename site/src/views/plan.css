.plan { outline: none }
header p { font-size: 0.85rem }
ol { display: grid; gap: 0.3rem; margin: 0; padding: 0; list-style: none }

li {
  display: grid;
  grid-template-columns: auto minmax(0, 14rem) minmax(0, 1fr) auto auto;
  align-items: center;
  gap: 0.3rem 0.6rem;
  margin: 0;
  padding: 0.4rem 0.75rem;
  border-radius: 0.6rem;
  background: var(--well);
}

strong { overflow-wrap: anywhere }
.edit { display: flex; flex-wrap: wrap; align-items: center; gap: 0.3rem 0.6rem }
.edit > :first-child { min-width: min(17rem, 100%) }
.after { color: var(--brass); white-space: nowrap }
footer { display: flex; flex-wrap: wrap; align-items: center; justify-content: space-between; gap: 0.5rem 1rem }

@media (max-width: 48rem) {
  li { grid-template-columns: auto minmax(0, 1fr) auto }
  .edit { grid-area: 2 / 1 / auto / -1; margin: 0 4.5rem 0.3rem 0 }
  li button { grid-area: 2 / 3; align-self: end; justify-self: end }
}
