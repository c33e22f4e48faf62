/* Stet's data table draws the cells. */
.splits { --row-background: var(--surface) }
.splits :global(:is(th, td)) { height: auto; padding-block: 0.3rem; background: none }

/* Tight. */
@container window (width <= 30rem) or (height <= 32.5rem) {
  .splits :global(:is(th, td)) { padding: 0.15rem 0.2rem; font-size: 0.72rem }
}

/* One column. style.css explains the first condition. */
@container window (width < calc((1rem - 16px) * 9999)) and (width < 22.5rem) {
  .splits :global(:is(th, td)) { white-space: normal }
}
