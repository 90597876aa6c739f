.stage {
  overflow: hidden;
  border: 1px solid var(--line);
  border-radius: 0.9rem;
  background: var(--panel);
}

.caption {
  display: flex;
  align-items: baseline;
  gap: 0 0.6rem;
  height: 2.9rem;
  padding: 0.6rem 1rem 0;
  white-space: nowrap;
}

.caption time, .caption strong { font: 600 1.3rem var(--font-heading) }
.caption time { min-width: 3.2rem; font-variant-numeric: tabular-nums }
.caption strong { overflow: hidden; color: var(--chime); text-overflow: ellipsis }
.caption span { overflow: hidden; color: var(--faint); text-overflow: ellipsis }

.borrowings { display: flex; align-self: start; gap: 3px; margin: 0 0 0 auto; padding: 0; list-style: none }
.borrowings li { width: 1.6rem; margin: 0; font-size: 0.85rem; line-height: 1.6rem; text-align: center }
.borrowings b { display: block; border-radius: 4px; background: #272d41 }
.borrowings .now b { background: var(--chime); color: var(--night) }
.stripes { display: flex; gap: 1px; height: 5px; margin-top: 2px }
.stripes i { flex: 1; border-radius: 2px; background: var(--chime) }

.scenes { display: grid; grid-template-columns: 2fr 3fr; border-bottom: 1px solid var(--line) }
.grounds { position: relative }
.works { padding: 0.5rem 1.5rem 0; background: radial-gradient(at 50% 30%, #232739, var(--well) 80%) }

@media (max-width: 48rem) {
  .scenes { grid-template-columns: minmax(0, 1fr) }
  .caption { flex-wrap: wrap; align-content: start; height: 4.8rem; padding-inline: 0.6rem }
  .caption strong { max-width: 75% }
  .caption span { flex: 1; width: 0; white-space: normal }
  .caption strong + span { white-space: nowrap }
  .borrowings { width: 100%; gap: 2px }
  .grounds { aspect-ratio: 480 / 300 }
  .works { padding: 0.4rem 0.4rem 0 }
}
