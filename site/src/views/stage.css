.stage {
  overflow: hidden;
  border: 1px solid var(--line);
  border-radius: 0.9rem;
  background: var(--panel);
}

.caption { display: flex; align-items: baseline; gap: 0.6rem; padding: 0.6rem 1rem 0; white-space: nowrap }
.caption time, .caption strong { font: 600 1.3rem var(--font-heading) }
.caption time { min-width: 3.2rem; font-variant-numeric: tabular-nums }
.caption strong { color: var(--chime) }
.caption span { overflow: hidden; color: var(--faint); text-overflow: ellipsis }

.scenes { display: grid; grid-template-columns: 2fr 3fr; border-bottom: 1px solid var(--line) }
.grounds { position: relative }
.works { padding: 0.5rem 1.5rem 0; background: radial-gradient(at 50% 30%, #232739, var(--well) 80%) }

@media (max-width: 48rem) {
  .scenes { grid-template-columns: minmax(0, 1fr) }
  .grounds { aspect-ratio: 480 / 300 }
  .works { padding: 0.4rem 0.4rem 0 }
}
