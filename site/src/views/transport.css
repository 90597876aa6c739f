.transport { display: flex; flex-wrap: wrap; align-items: center; gap: 0.25rem 0.75rem; padding: 0.5rem 1rem }
.play { min-width: 9.5rem; min-height: 2.6rem; font-weight: 600 }
.timeline { flex: 1; min-width: 12rem; padding: 0 0.75rem }

/* The slider's thumb stops half its width short of each end, so the marks do too. */
.cues, .hours { position: relative; height: 1.1rem; margin: 0 0.5rem }
input { display: block; width: 100%; min-height: 0; height: 1.1rem; margin: 0 }

/* Marks that are close in time are stacked, and the timeline grows to hold them. */
.cues { --row-height: 1.25rem; height: calc(1.1rem + var(--top-row) * var(--row-height)) }

.cue, .hours span { position: absolute; bottom: 0; translate: -50% }
.hours { color: var(--faint); font-size: 0.72rem }
.cue { width: 2px; height: 0.45rem; background: var(--chime); cursor: pointer }

.cue.daily {
  bottom: calc(var(--row) * var(--row-height));
  z-index: 1;
  width: min(1.1rem, var(--widest));
  height: 1.1rem;
  min-height: 0;
  padding: 0;
  border-radius: 50%;
  color: var(--night);
  font-size: 0.7rem;
  font-weight: 700;
  line-height: 1.1rem;
  text-align: center;
}

@media (max-width: 48rem) {
  .transport { padding: 0.6rem }
  .play { flex: 1; min-width: 0 }
  .timeline { flex-basis: 100%; order: -1 }
  .cues { --row-height: 1.5rem }
}
