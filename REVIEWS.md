# Reviews

## 2027-01-09, of c1702dc

No bug was found.

### What was tried

All of it was on the built page in Chromium, mostly with the frames stepped by hand.

- **Show spin.** What's written on the canvas was read back after each of 3,000 frames with both
  Tempos at 150. Each fluid's tokens added up to 0, and the surface's agreed with its panel. That
  minute gave the same boat, figures and clock with Show spin off. In 2,400 more frames, no two
  numbered eddies or piles of one fluid overlapped. "New best!" is bold and gold, and fits 320 by 420.
- **The race.** A best of 9:32.2 and a reload, a voyage of 10:42.2, two tabs racing at once, storage
  that's blocked, Forget best, and saved text that's empty, cut short or deeply nested. Through
  uneven frames and pauses, the chart's ghost stayed within 2 cm and 1° of the voyage that it copies.
- **Sailing.** Each switch at 20 to 500 frames a second, gentle strokes after backing, sailing home
  from against the shore, five minutes left alone, and two long runs of random drags, keys and
  sliders, with frames of 0 to 80 ms.
- **Hands.** Letting go over a panel, outside the window or with the other button down, holding on
  through the homecoming, and the keys after each dialog and slider.

### For the owner to decide

1. **Should air and water numbers be kept from covering each other?** The ticket says to merge tokens
   "wherever" they overlap, and README.md keeps the two fluids apart. It says that they may overlap,
   but a number can also be hidden whole, with nothing to show that it's there. Press Start over and
   Show spin, and set both Tempos to 150. At 0:07.8, at 60 frames a second in a window of 1200 by
   800, the air's −15 is wholly under the water's +78. In the first 20 seconds, 7 in 100 numbers
   overlapped one of the other fluid, and 5 in 100 frames had one wholly hidden that way. At the
   opening tempos it was 9 and 4 in 100. A surface's own token can hide one too.
2. **Should a drag close the homecoming?** Once it's open, a new mouse stroke beside it closes it,
   as a click there does, and its splits can't be brought back. A stroke that's already under way
   doesn't, and nor does a finger's swipe. The best is saved either way.
3. **Should the figures stay apart on the narrowest phones?** Hold A and D in turn for 0.7 seconds
   each. At 0:12.6, in a window 320 wide, the sail's figures run together as "−1020+1151−131". At
   360 they're 2 pixels apart.
4. **Should Start over clear a notice?** Press it just after fetching the hat, and "Your hat is back
   on" stays for about five seconds above "Fetch your hat".

## 2027-01-09, of f9882c8

This second review looked where the first didn't, and found one small bug.

### The bug: a second notice hides the errand

- **Input.** Open the page at 1200 by 800, and leave the mouse resting on the title, at about
  (150, 35). Set both Tempos to 150, and fetch the hat and then the bottle without moving the mouse,
  as a player at the keyboard would.
- **The right answer.** "Fetch the rubber duck" and its bearing can be read. README.md says that the
  notice of a fetch "is clear of the boat, the errand and the controls".
- **What it did.** The hat's notice stayed up, the bottle's joined it at 0:14.4, and together they
  hid the whole errand. The duck's made three, and the errand was still hidden at home, 24 seconds
  later. They went once the mouse was moved away. Three notices also cover some or all of it at 800
  by 600, 640 by 480 and 480 by 320.
- **It can happen with no mouse,** if two fetches are under five seconds apart, though that takes a
  tight course. At 50 frames a second, press Start over, set both Tempos to 150, and give the rudder
  these Aims for a second each: 10, 10, 10, 35, 40, 35, 20, 25, 25, 5, 0, −20, 5, −5. The fetches are
  at 0:08.3 and 0:13.1, and the errand is hidden for a fifth of a second.

### What else was tried

On the built page in Chromium:

- **The browser.** Back, with and without its page cache, and a reload after moving the controls.
  Caps Lock, a drag after Select All, forced colors, larger text, and Escape from Forget best's
  question. Two fingers at once, turning the phone in mid-stroke, and tapping a notice.
- **Layout.** Each stage of the errand, and not just the first, in 14 windows from 320 by 420 up.
- **Show spin.** All of 11,569 piles' numbers lay inside their second rings. With it on, a frame
  takes as long as it did before there were piles.
- **Ten minutes' sailing.** The frames got no slower, and the heap grew by 1 MB.

In tests that aren't committed:

- **Steering.** Seven rudder Aims at six tempos, reversing from up to 1.2 m a second, swinging the
  sail's Aim by half a turn at each point of a stroke, and coasting to rest at twelve pairs of Aims.
  From an Aim of 20° up, waggling turned the boat the right way, except that a flapping sail can
  overrule a rudder at Tempo 10.
- **Long runs.** An hour at each of four rhythms, and three minutes of whirling the sail around the
  mast at each of five speeds. Nothing blew up.
- **Ramming.** 400 runs near the shore or the jetty with the sail whirling, which can reach 2.3 m a
  second. The painted hull stayed off the land, and overlapped the jetty's planks by under 1 cm.

### More for the owner to decide

5. **Should the page fit with the browser's text set larger?** README.md says that everything fits
   from 320 by 420 or 480 by 320 up, and doesn't mention the size of text. With a default font of 24
   pixels, at 360 by 640, both panels' figures are below the window's edge. At 740 by 360, so is
   Help. There's no scroll bar. At 20 pixels, only the two smallest windows were cut off.
6. **Should quick keys bring the sail back from the bow?** Set the sail's Aim over the bow, wait four
   seconds, set it astern, and at once hold A and D in turn for 0.3 seconds each. The sail keeps
   flapping over the bow, and the boat backs 11 m in 15 seconds while the Aim reads "astern". With
   the keys begun 0.3 seconds later, it goes 15 m ahead.
7. **Should N and P go by their places, as A and D do?** They do nothing when they're sent as a
   Russian keyboard sends them. The buttons still work.
