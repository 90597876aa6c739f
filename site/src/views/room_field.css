.room {
  display: grid;
  grid-template-columns: 6.5rem minmax(0, 1fr);
  align-items: end;
  gap: 0.3rem 0.75rem;
  width: 100%;
  max-width: 26rem;
  margin: 0 auto;
}

label { color: var(--faint); font-size: 0.8rem }
label :global(input) { min-width: 0; color: var(--ink); font-size: 0.95rem }

/* These keep their height, or leaving the field would move whatever is being pressed. */
.fit { display: grid; align-items: center; min-height: 2.5em; font-size: 0.9rem; line-height: 1.25 }
.refusal { grid-column: 1 / -1; min-height: 2.5em; font-size: 0.8rem; line-height: 1.25 }
.over { color: var(--alarm); font-weight: 600 }
