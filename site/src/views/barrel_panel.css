.totals { display: grid; grid-template-columns: repeat(3, 1fr); margin: 0; text-align: center }
dt { color: var(--faint); font-size: 0.8rem; font-weight: 400 }
dd { margin: 0; font-family: var(--font-heading); font-size: 1.5rem; line-height: 1.2 }
.saved { color: var(--brass) }
