/* The box reaches over the panel's padding, where the arrows cover nothing. */
.sideways {
  --gutter: 1rem;
  position: relative;
  display: grid;
  flex: 1;
  grid-template-columns: minmax(min-content, 1fr);
  margin-inline: calc(-1 * var(--gutter));
  padding-inline: var(--gutter);
  overflow-x: auto;
  scroll-padding-inline: var(--gutter);
}

/* This is as wide as all that scrolls. An arrow sticks in its gutter, and is clipped unless there's
   something under it, so nothing has to be measured. */
.arrows {
  position: absolute;
  inset: 0;
  z-index: 2;
  display: flex;
  grid-area: 1 / 1 / 2 / 2;
  justify-content: space-between;
  overflow-x: clip;
  pointer-events: none;
}

.left, .right {
  position: sticky;
  display: grid;
  align-items: center;
  width: var(--gutter);
  background: var(--panel);
  cursor: pointer;
  pointer-events: auto;
}

.left { left: calc(-1 * var(--gutter)); margin-left: calc(-1 * var(--gutter)) }
.right { right: calc(-1 * var(--gutter)); margin-right: calc(-1 * var(--gutter)) }

span { display: grid; place-content: center; min-width: 0; height: 3.5rem; background: var(--brass); color: var(--night) }
.left span { border-radius: 0 0.5rem 0.5rem 0 }
.right span { border-radius: 0.5rem 0 0 0.5rem }
