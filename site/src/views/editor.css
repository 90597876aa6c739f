.editor { outline: none }
.empty { margin: auto }
.form { display: flex; flex: 1; flex-direction: column; gap: 0.6rem }
.title { display: flex; align-items: center; gap: 0.5rem }

.title input {
  flex: 1;
  min-width: 0;
  font-family: var(--font-heading);
  font-size: 1.2rem;
  font-weight: 600;
}

.all-locks { display: flex; align-items: center; gap: 0.25rem; margin-bottom: -0.4rem }
.all-locks p { flex: 1; color: var(--faint); font-size: 0.8rem; line-height: 1.25 }

.fields { display: flex; flex-wrap: wrap; gap: 0.4rem 0.6rem }
label { color: var(--faint); font-size: 0.8rem }
label :global(input), label select { color: var(--ink); font-size: 0.95rem }
.notes { flex: 1 1 100% }
.notes :global(input) { font-family: var(--font-mono, monospace) }
.mistake { flex: 1 1 100%; font-size: 0.85rem }
.mistake:empty { position: absolute }
.hours { align-self: end; padding-bottom: 0.4rem; color: var(--faint); font-size: 0.85rem }
