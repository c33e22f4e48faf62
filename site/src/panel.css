.panel { display: grid; gap: 0.3rem; padding: 0.7rem 0.9rem; font-size: 0.82rem }

.heading { display: flex; flex-wrap: wrap; align-items: center; gap: 0.3rem }
.heading h2 { margin: 0 0.3rem 0 0; font-size: 1.3rem }
.heading label { margin-inline-start: auto; font-size: inherit }

.slider { display: grid; grid-template-columns: 2.8rem 1fr 5.8rem; align-items: center; column-gap: 0.4rem }
.slider input { width: 100%; min-width: 0; min-height: 0; height: 1.4rem; margin: 0 }
.reading { color: var(--faint); text-align: end; white-space: nowrap }

.counterclockwise { color: #7fd6ff }
.clockwise { color: #ff9fb4 }
.bound { color: #fff }

.scales { display: flex; justify-content: center; height: 6px; margin-top: 0.4rem; background: rgb(255 255 255 / 0.08) }
.scales span { background: currentColor }

.ledger { display: grid; grid-template-columns: repeat(4, 1fr); gap: 0; margin: 0; text-align: center }
.ledger div { display: flex; flex-direction: column-reverse; align-items: center; gap: 0 }
.ledger dt { color: var(--faint); font-size: 0.72rem; white-space: nowrap }
.ledger dd { margin: 0; font-size: 1rem; font-variant-numeric: tabular-nums }

/* Compact. */
@container window (width <= 46rem) or (height <= 32.5rem) {
  .panel { padding: 0.45rem 0.55rem; font-size: 0.72rem; gap: 0.15rem }
  .heading kbd { display: none }
  .heading h2 { margin: 0; font-size: 0.95rem }
  .heading label { gap: 0.25rem }
  .slider { grid-template-columns: auto 1fr }
  .slider input { grid-area: 2 / 1 / 3 / 3 }

  /* Each label takes two lines, since four don't fit side by side on one. */
  .ledger dt { width: min-content; font-size: 0.58rem; line-height: 1.15; white-space: normal }
  .ledger dd { font-size: 0.8rem }
}
