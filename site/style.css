@import "stet/look";

@palette { color: #f2c55c; gray: cool }

:root {
  --font-heading: "Iowan Old Style", "Palatino Linotype", Palatino, Georgia, serif;
  --faint: #b5c9cf;

  /* The layout goes by how many rems fit in the window, less any scroll bar. */
  container: window / size;
  height: 100%;
}

:root:has(:modal) { overflow: hidden }

/* The canvas fills the window, and everything else floats around its edges. */
main {
  position: relative;
  display: grid;
  grid-template:
    "title title chart" 1fr
    "sail buttons rudder" auto / 18.5rem 1fr 18.5rem;
  gap: 0.75rem;
  height: 100dvh;
  padding: 1rem;
  overflow: hidden;
  background: #07222f;
  color: #f3efe4;
}

#bay {
  position: absolute;
  inset: 0;
  width: 100%;
  height: 100%;
  outline: none;
  cursor: grab;
  touch-action: none;
  user-select: none;
}

#bay:active { cursor: grabbing }

.glass {
  position: relative;
  border: 1px solid rgb(255 255 255 / 0.13);
  border-radius: 0.75rem;
  background: rgb(5 24 34 / 0.8);
}

main > header {
  position: relative;
  grid-area: title;
  isolation: isolate;
  text-shadow: 0 1px 8px #04161f;
  pointer-events: none;
}

/* A soft shadow keeps the words readable over sand, mist and lilies. */
main > header::before {
  content: "";
  position: absolute;
  z-index: -1;
  inset: -1rem auto auto -1rem;
  width: 48rem;
  height: min(14rem, 30dvh);
  background: radial-gradient(farthest-side at 0 0, rgb(4 22 31 / 0.85), rgb(4 22 31 / 0.6) 55%, transparent);
}

h1, h2 { font-family: var(--font-heading); font-style: italic; font-weight: 400 }
h1 { margin: 0; font-size: 1.9rem }

main > header p { max-width: 32rem; margin: 0.3rem 0 0 }
.hint { color: #d5e1e3; font-size: 0.9rem }
.errand { font-size: 1.05rem }
.errand strong, .verdict strong { color: #f2c55c }

/* The corner never makes its row taller. Where it's short of room, the chart shrinks. */
.corner {
  grid-area: chart;
  justify-self: end;
  display: flex;
  flex-direction: column;
  gap: 0.15rem;
  width: min(100%, 10rem, 26vmin);
  height: 0;
  min-height: 100%;
  container-type: inline-size;
  pointer-events: none;
}

#sail { grid-area: sail }
#rudder { grid-area: rudder }

.buttons {
  grid-area: buttons;
  align-self: end;
  display: flex;
  flex-wrap: wrap;
  justify-content: center;
  gap: 0.4rem;
  min-width: 5.3rem;
  container-type: inline-size;
}

.pair { display: flex; align-items: center; gap: inherit }
.buttons button { font-size: 0.82rem }
.buttons button:hover { border-color: var(--faint) }
.buttons .lit, .buttons [aria-pressed="true"] { background: #f2c55c; color: #07222f }

/* Where a pair doesn't fit between the panels, all four go in a column. */
@container (width < 10rem) {
  .pair { flex-direction: column; width: 100% }
}

/* Two full panels, with a column of buttons between them, need 46rem. */
@container window (width <= 46rem) or (height <= 32.5rem) {
  main { grid-template-columns: 11.8rem 1fr 11.8rem; gap: 0.35rem; padding: 0.4rem }
  main > header { padding: 0.3rem }
  h1 { font-size: 1.25rem }
  .hint, .errand { font-size: 0.8rem }
}

/* On a resize, Chromium doesn't restyle what's in one container by a query of another. */
@media (width <= 46rem), (height <= 32.5rem) {
  .buttons button { padding-inline: 0.6rem }
}

/* On a narrow screen, the panels go below the canvas. */
@container window ((width <= 46rem) and (orientation: portrait)) or (width < 30rem) {
  main {
    grid-template:
      "title title chart" 1fr
      "buttons buttons buttons" auto
      "sail rudder rudder" auto / calc(50% - 0.175rem) 1fr 6.5rem;
  }

  #bay { grid-row-end: 3 }
}

dialog, .toast { background: #0a2733; color: #f3efe4 }
dialog { width: min(32rem, 100vw - 2rem); max-width: none }
dialog .stats { display: grid; grid-template-columns: repeat(3, 1fr); gap: 1rem }
dialog p { color: inherit }
dialog h2 { outline: none; font-size: 1.6rem }

/* A stroke that begins beside the homecoming doesn't select its text. */
.homecoming::backdrop { user-select: none }

.splits { --row-background: #0a2733 }
.splits :is(th, td) { height: auto; padding-block: 0.3rem; background: none }

/* The homecoming closes up, so that it fits a small window without scrolling. */
@container window (width <= 30rem) or (height <= 32.5rem) {
  .homecoming { padding: 0.7rem; font-size: 0.78rem; line-height: 1.25 }
  .homecoming > * { margin-block: 0 0.35rem }
  .homecoming > .row { margin: 0.5rem 0 0 }
  .homecoming h2 { font-size: 1.15rem }
  .homecoming .stats div { gap: 0; padding: 0; border: 0 }
  .homecoming .stats :is(dt, dd) { font-size: inherit }
  .homecoming .stats dd { font-size: 1.15rem }
  .splits :is(th, td) { padding: 0.15rem 0.2rem; font-size: 0.72rem }
}

/* A notice takes the place of the title, which is all that a small screen can spare. */
.toasts { --toasts-inset: 0.5rem auto auto 1rem; width: min(26rem, 100vw - 7.2rem, 74vw - 1rem); padding: 0 }
.toast { white-space: pre-line }
.toast button:empty { display: none }
main:has(.toast) :is(h1, .hint) { opacity: 0 }

@container window (width <= 46rem) or (height <= 32.5rem) {
  .toasts { --toasts-inset: 0 auto auto 0.4rem }
  .toast { gap: 0.2rem; padding: 0.3rem 0.5rem; font-size: 0.75rem; line-height: 1.15 }
}

/*
Everything above needs 20 by 26.25 rems, or 30 by 20. Where larger text leaves fewer, the page
scrolls. The bay has a row to itself, and never fills the window, since a finger can't scroll there.
The first condition holds only if the font is over 16 pixels.
*/
@container window (width < calc((1rem - 16px) * 9999)) and
  ((width < 22.5rem) or (height < 20rem) or ((width < 30rem) and (height < 26.25rem))) {
  main {
    grid-template:
      "title title title" auto
      "bay bay chart" min(70cqh, 80cqw)
      "buttons buttons buttons" auto
      "sail rudder rudder" auto / calc(50% - 0.175rem) 1fr 6.5rem;
    height: auto;
    min-height: 100dvh;
  }

  #bay { grid-row: 2 / 3 }
  .corner { min-width: 5.2rem; padding-block: 0.35rem }

  /* The bay mustn't jump when the errand wraps. */
  .errand { min-height: 2lh }

  /* A notice scrolls with the title, or the errand would pass under it. */
  .toasts { position: absolute !important; width: min(26rem, 100% - 0.8rem) }

  @container window (width < 22.5rem) {
    main {
      grid-template:
        "title title" auto
        "bay bay" min(70cqh, 80cqw)
        "buttons chart" auto
        "sail sail" auto
        "rudder rudder" auto / 1fr 6.5rem;
    }

    .corner { height: auto; padding-block: 0 }
    dialog { width: calc(100vw - 0.8rem) }
    dialog .stats { gap: 0.4rem }
    .splits :is(th, td) { white-space: normal }
  }
}
