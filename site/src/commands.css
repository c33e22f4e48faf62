.buttons {
  display: flex;
  flex-wrap: wrap;
  justify-content: center;
  gap: 0.4rem;
  min-width: 5.3rem;
  container-type: inline-size;
}

.pair { display: flex; align-items: center; gap: inherit }

.buttons button { font-size: 0.82rem }
.buttons button:hover { border-color: var(--faint) }
.buttons .lit, .buttons [aria-pressed="true"] { background: var(--gold); color: var(--deep-water) }

/* Where a pair doesn't fit between the panels, all four go in a column. */
@container (width < 10rem) {
  .pair { flex-direction: column; width: 100% }
}

/*
Compact. This is a media query because the buttons are in a container of their own, and on a resize
Chromium doesn't restyle what's in one container by a query of another.
*/
@media (width <= 46rem), (height <= 32.5rem) {
  .buttons button { padding-inline: 0.6rem }
}
