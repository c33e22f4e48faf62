@import "stet/look";

/*
This sheet lays out the page. How each part looks, in every layout, is in the sheet beside its view
in src/. CSS can't name a condition, so those sheets repeat the ones below, under these names. Sizes
are in rems, and each layout goes on top of any earlier one that also applies.

Layout      When                                  What changes
Roomy       Always                                Everything floats over a bay that fills the window
Compact     Up to 46 wide, or up to 32.5 high     The panels and the text are smaller
Tight       Up to 30 wide, or up to 32.5 high     The homecoming closes up
Narrow      Under 30 wide, or upright up to 46    The panels go below the bay
Scrolling   The font is over 16 pixels, and       The title, the bay and the controls each get a
            neither 22.5 by 26.25 nor 30 by 20    row, and the page scrolls
            fits in the window
One column  Scrolling, and under 22.5 wide        Each panel gets a row too, and dialogs widen
*/

@palette { color: #f2c55c; gray: cool }

:root {
  --font-heading: "Iowan Old Style", "Palatino Linotype", Palatino, Georgia, serif;
  --cream: #f3efe4;
  --deep-water: #07222f;
  --faint: #b5c9cf;
  --gold: #f2c55c;
  --surface: #0a2733;

  /* The layout goes by how many rems fit in the window, less any scroll bar. */
  container: window / size;
  height: 100%;
}

:root:has(:modal) { overflow: hidden }

h1, h2 { font-family: var(--font-heading); font-style: italic; font-weight: 400 }

.glass {
  position: relative;
  border: 1px solid rgb(255 255 255 / 0.13);
  border-radius: 0.75rem;
  background: rgb(5 24 34 / 0.8);
}

/* Roomy. */
main {
  position: relative;
  display: grid;
  grid-template:
    "title title chart" 1fr
    "sail buttons rudder" auto / 18.5rem 1fr 18.5rem;
  gap: 0.75rem;
  height: 100dvh;
  padding: 1rem;
  overflow: hidden;
  background: var(--deep-water);
  color: var(--cream);
}

#bay { position: absolute; inset: 0; width: 100%; height: 100% }
main > header { grid-area: title }
#sail { grid-area: sail }
#rudder { grid-area: rudder }
.buttons { grid-area: buttons; align-self: end }

/* The corner never makes its row taller. Where it's short of room, the chart shrinks. */
.corner {
  grid-area: chart;
  justify-self: end;
  display: flex;
  flex-direction: column;
  gap: 0.15rem;
  width: min(100%, 10rem, 26vmin);
  height: 0;
  min-height: 100%;
  container-type: inline-size;
  pointer-events: none;
}

/* Compact. Two full panels, with a column of buttons between them, need 46rem. */
@container window (width <= 46rem) or (height <= 32.5rem) {
  main { grid-template-columns: 11.8rem 1fr 11.8rem; gap: 0.35rem; padding: 0.4rem }
}

/* Narrow. */
@container window ((width <= 46rem) and (orientation: portrait)) or (width < 30rem) {
  main {
    grid-template:
      "title title chart" 1fr
      "buttons buttons buttons" auto
      "sail rudder rudder" auto / calc(50% - 0.175rem) 1fr 6.5rem;
  }

  #bay { grid-row-end: 3 }
}

/*
Scrolling. The bay never fills the window, since a finger can't scroll there.

The layouts above fit in 20 by 26.25 rems, or 30 by 20. But four-digit figures touch where two
panels share less than 22.5, so that's the width that's tested here.

A query can't ask for the font's size, so the first condition works it out. At 16 pixels or less,
1rem - 16px is at most 0, and no window is narrower than that. At 17 pixels or more, multiplying by
9999 makes it wider than any window.
*/
@container window (width < calc((1rem - 16px) * 9999)) and
  ((width < 22.5rem) or (height < 20rem) or ((width < 30rem) and (height < 26.25rem))) {
  main {
    grid-template:
      "title title title" auto
      "bay bay chart" min(70cqh, 80cqw)
      "buttons buttons buttons" auto
      "sail rudder rudder" auto / calc(50% - 0.175rem) 1fr 6.5rem;
    height: auto;
    min-height: 100dvh;
  }

  #bay { grid-row: 2 / 3 }
  .corner { min-width: 5.2rem; padding-block: 0.35rem }
}

/* One column. */
@container window (width < calc((1rem - 16px) * 9999)) and (width < 22.5rem) {
  main {
    grid-template:
      "title title" auto
      "bay bay" min(70cqh, 80cqw)
      "buttons chart" auto
      "sail sail" auto
      "rudder rudder" auto / 1fr 6.5rem;
  }

  .corner { height: auto; padding-block: 0 }
}
