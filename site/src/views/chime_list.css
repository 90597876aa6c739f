ol { display: grid; grid-template-columns: minmax(0, 1fr); margin: 0 -0.5rem; padding: 0; list-style: none; outline: none }

li {
  display: flex;
  align-items: center;
  margin: 0;
  border-radius: 0.6rem;
}

li:hover { background: color-mix(in srgb, var(--chime) 7%, transparent) }
li.selected { background: color-mix(in srgb, var(--chime) 15%, transparent) }

button.plain {
  display: grid;
  flex: 1;
  grid-template-columns: auto minmax(0, 1fr) auto;
  align-items: center;
  gap: 0 0.6rem;
  min-width: 0;
  padding: 0.3rem 0.5rem;
  line-height: 1.3;
  text-align: start;
}

.mark { grid-row: span 2; transition: box-shadow 0.2s }
.ringing .mark { box-shadow: 0 0 0 5px color-mix(in srgb, var(--chime) 40%, transparent) }
strong, small { overflow: hidden; text-overflow: ellipsis; white-space: nowrap }
small:last-child { grid-column: span 2 }
time { text-align: end }
time, small { color: var(--faint); font-size: 0.8rem; font-variant-numeric: tabular-nums }
.locks { display: flex; align-items: center; justify-content: end; gap: 0.2rem; color: var(--brass); font-size: 0.8rem }
