/* These are global so that they reach Forget best's question too, which Stet's widget draws. */
:global(dialog) {
  width: min(32rem, 100vw - 2rem);
  max-width: none;
  background: var(--surface);
  color: var(--cream);
}

:global(dialog p) { color: inherit }
:global(dialog h2) { outline: none; font-size: 1.6rem }

dialog .stats { display: grid; grid-template-columns: repeat(3, 1fr); gap: 1rem }
.verdict strong { color: var(--gold) }

/* A stroke that begins beside the homecoming doesn't select its text. */
.homecoming::backdrop { user-select: none }

/* Tight: the homecoming closes up, so that it fits without scrolling. */
@container window (width <= 30rem) or (height <= 32.5rem) {
  .homecoming { padding: 0.7rem; font-size: 0.78rem; line-height: 1.25 }
  .homecoming > :global(*) { margin-block: 0 0.35rem }
  .homecoming > .row { margin: 0.5rem 0 0 }
  .homecoming h2 { font-size: 1.15rem }
  .homecoming .stats div { gap: 0; padding: 0; border: 0 }
  .homecoming .stats :is(dt, dd) { font-size: inherit }
  .homecoming .stats dd { font-size: 1.15rem }
}

/* One column. style.css explains the first condition. */
@container window (width < calc((1rem - 16px) * 9999)) and (width < 22.5rem) {
  :global(dialog) { width: calc(100vw - 0.8rem) }
  dialog .stats { gap: 0.4rem }
}
