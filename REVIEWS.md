# Reviews

## 2027-01-09, of c1702dc

No bug was found.

### What was tried

All of it was on the built page in Chromium, mostly with the frames stepped by hand.

- **Show spin.** What's written on the canvas was read back after each of 3,000 frames with both
  Tempos at 150. Each fluid's tokens added up to 0, and the surface's agreed with its panel. That
  minute gave the same boat, figures and clock with Show spin off. In 2,400 more frames, no two
  numbered eddies or piles of one fluid overlapped. "New best!" is bold and gold, and fits 320 by 420.
- **The race.** A best of 9:32.2 and a reload, a voyage of 10:42.2, two tabs racing at once, storage
  that's blocked, Forget best, and saved text that's empty, cut short or deeply nested. Through
  uneven frames and pauses, the chart's ghost stayed within 2 cm and 1° of the voyage that it copies.
- **Sailing.** Each switch at 20 to 500 frames a second, gentle strokes after backing, sailing home
  from against the shore, five minutes left alone, and two long runs of random drags, keys and
  sliders, with frames of 0 to 80 ms.
- **Hands.** Letting go over a panel, outside the window or with the other button down, holding on
  through the homecoming, and the keys after each dialog and slider.

### For the owner to decide

1. **Should air and water numbers be kept from covering each other?** The ticket says to merge tokens
   "wherever" they overlap, and README.md keeps the two fluids apart. It says that they may overlap,
   but a number can also be hidden whole, with nothing to show that it's there. Press Start over and
   Show spin, and set both Tempos to 150. At 0:07.8, at 60 frames a second in a window of 1200 by
   800, the air's −15 is wholly under the water's +78. In the first 20 seconds, 7 in 100 numbers
   overlapped one of the other fluid, and 5 in 100 frames had one wholly hidden that way. At the
   opening tempos it was 9 and 4 in 100. A surface's own token can hide one too.
2. **Should a drag close the homecoming?** Once it's open, a new mouse stroke beside it closes it,
   as a click there does, and its splits can't be brought back. A stroke that's already under way
   doesn't, and nor does a finger's swipe. The best is saved either way.
3. **Should the figures stay apart on the narrowest phones?** Hold A and D in turn for 0.7 seconds
   each. At 0:12.6, in a window 320 wide, the sail's figures run together as "−1020+1151−131". At
   360 they're 2 pixels apart.
4. **Should Start over clear a notice?** Press it just after fetching the hat, and "Your hat is back
   on" stays for about five seconds above "Fetch your hat".
