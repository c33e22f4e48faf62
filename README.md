# Rocking a Becalmed Boat

A dinghy lies on a glassy bay with no wind. Flap its sail and waggle its rudder, and each stroke
sheds eddies that curl the mist, wind up the pollen and nudge the boat along. Your hat, a bottle and
a rubber duck are adrift. Fetch them and head home to the jetty, and then race the ghost of your
best voyage. Or just stir.

It's a web page written in Stet, whose pages are experimental. It has only been tried in Chromium.

    stet run        # serves the page, and needs Node 22.15 or later
    stet test       # the page's tests need Chromium, and with --scripts Python 3.10 too
    stet prove

## How to sail

- **Drag** near the sail or the rudder, or use a finger for each. **A** and **D** also swing the
  sail, and **←** and **→** the rudder. Whatever you let go of drifts back to its **Aim**.
- To go **forward**, swing either from side to side. To **turn**, waggle the rudder on that side. To
  go **backward**, flap the sail out over the bow.
- **Keep flapping** and **Keep waggling** hold a rhythm for you until you take over. Both are on
  when the page opens, unless your device asks for less motion. Choosing a tempo turns one on.
- **Show spin** (N) marks the eddies with their spins. P pauses, and ? opens the help.
- A **notice** of each fetch takes the title's place for five seconds, or for longer while the mouse
  is on it. There's one at most, so a new one replaces the last.

These must always hold:

- Wherever the sail starts, and at any frame rate, even strokes of A and D have it swinging about
  its Aim within three seconds.
- A notice never covers the errand, and never outlasts its voyage. Getting home clears it at once,
  and so does starting over.
- With a default font of up to 24 pixels, in a window of at least 320 by 420 or 480 by 320, every
  control and figure is within reach, and the text grows with the font. If a font over 16 pixels
  leaves too little room, the bay gets a row to itself and the page scrolls up and down. A drag on
  the bay never scrolls it.

## Show spin's piles

- Where the discs of two eddies' numbered tokens overlap, they're shown as one **pile**, with the
  sum of their spins. The overlapping pair with the closest centers goes first, and so on until
  there's nothing left to merge. Piles are worked out afresh for each picture.
- A pile lies at the average place of its eddies, each weighted by its spin without the sign. It has
  the size and color of one eddy with that sum, and a thin second ring just inside its edge. A sum
  of 0, +1 or −1 is written out at the size of a 2, and a 0 is gray.
- A one-unit eddy is a plain dot, under the numbers of both fluids, and joins no pile. Nor does the
  sail's or the rudder's own token.
- A pile is all air or all water, since spin is never added across the two. So a solid token may
  still overlap a hollow one, as about one number in ten does.

These must always hold:

- Show spin changes only the picture. The same strokes give the same boat, eddies, panel figures and
  time, with it on or off.
- Every eddy is shown exactly once, alone or in a pile, and a pile's number is the exact sum of its
  eddies.

## Racing your ghost

- **The clock** starts when the sail or the rudder first moves, and stops at home. It stands still
  during Pause and Help, and in a hidden tab. Times are rounded down to tenths, and compared as
  shown. Start over and Sail again keep both Tempos.
- **The best** is the first voyage home, until a faster one from any tab replaces it. One that's
  abandoned never counts, and nor does one of ten minutes or more. It's kept in this browser, where
  an unreadable one counts as none. One that can't be saved lasts until the page closes.
  **Forget best**, in the help, asks first and then removes it and its ghost.
- **The ghost** sails the best again, on the bay and the chart. At each time on the clock it lies
  within 10 cm of where that boat lay, with its heading, sail and rudder within 10°. It waits where
  it got home, and goes once you're home. **Show ghost** (G) hides or shows it.
- **The splits** compare your first fetch with the best's first, and so on, whichever things those
  were. Each notice gives its gap, and the homecoming lists them all. A voyage races the best that
  stood when its clock started, but is a "New best" only if it beats the one that stands at the end.
  The homecoming says those words in bold gold.
- **The homecoming** stays open until Keep drifting, Sail again or Escape. A click, tap or drag
  outside it does nothing.

These must always hold:

- The ghost changes nothing. The same strokes give the same boat, eddies and time, with or without
  it.
- The best's times and its ghost come from one whole voyage that got home. Until it's forgotten, the
  best only ever gets faster.
- The ghost never gains or loses on the clock, however the race is paused or the frames fall.

## Limits

- The 2 m that the sail gains in 15 seconds is for drags of 25° or more to each side, where the
  switch swings about 30°. A narrower one goes ahead more slowly.
- Slow, wide drags may lose ground, since sweeping the sail out to the beam paddles air toward the
  bow. Below 35 strokes a minute, one that flings it more than 70° and holds it there, or swings it
  well past the beam, can lose about 2 m in 15 seconds at 90°, and 8 m at 175°. Past 120°, most do.
- A slow fling may be caught in its own eddies. A sail that's flung 50° to 75° and held, at 42
  strokes a minute or fewer, then misses the 2 m or loses a little ground. 1 of 17,000 random runs
  did, by 7 cm.
- Quick keys don't leave the boom time to reach either side, so it swings lopsidedly about its Aim.
  At five strokes a second or more, it may keep to one side of it.
- A sail that's aimed abeam is for turning, and not for going ahead.
- The steering keys go by their places on a QWERTY keyboard. On a French one it's Q and D that work,
  though the page says A and D.
- N, G and P go by their letters, so they may not work on a keyboard without Latin ones. The buttons
  still do.
- In Show spin, a token of the other fluid, or a surface's own, may hide a number.
- Four-digit figures may touch in a window under 360 wide.
- The panels don't fold away. They and the buttons float over the bay, so on a small phone that's on
  its side they hide part of the boat. At 480 by 320, that's the rudder.
- A browser has no lock on its storage. If two tabs get home within a few milliseconds of each
  other, and both beat the best, the one that saves last is kept, even if it's the slower.

## The rules

Spin is a whole number, and clockwise is positive. These are proved:

- In each fluid, the spin around the surface is always exactly opposite to that of its eddies, and
  there are never more than 120 eddies. The sums for each panel are those of the eddies.
- Until you start over, eddies change only in the boat's step, which does just three things to each
  fluid:
  1. Its own flow carries its eddies, which changes no eddy's spin.
  2. Two distant eddies of that fluid may merge. The older gets the sum of both spins, or both vanish
     if that's 0, and every other eddy stays as it was. So merging never changes the total. From 100
     eddies up, two do merge, if any two are distant.
  3. Just the spin that the surface loses is shed, as one new eddy, or into the newest if there are
     already 120.
- Show spin paints a token for each surface, and counts each eddy in exactly one token of its own
  fluid. A token's number is the exact sum of its eddies, and a pile has a second ring, which no
  other token has. A lone eddy's token lies at that eddy's place.
- A one-unit eddy joins no pile, has no number, and is painted before all the numbers.
- Two tokens are piled only if they overlap, and no two numbered eddies or piles of the same fluid
  are left overlapping. That doesn't mean that every number can be seen. A token of the other fluid,
  or a surface's own, can cover one completely.
- You aren't home while anything is still adrift. A thing comes aboard only when it's reported as
  fetched, and stays aboard. Whenever things are within reach, one is fetched. With everything
  aboard, reaching the jetty is home, and that's reported once.

The proofs count spin, and say nothing of distances or speeds. So they don't check which eddies are
distant, where the flow takes them, which tokens overlap, what's within reach or where the jetty is.
Nor do they say where a merged eddy or a pile lies, how wide it is, or how anything looks on the
screen. These are only tested:

- Strokes shed eddies from the trailing edge. *Distant* means what it says below, distant neighbors
  do merge, and the closest pair goes first. A stroke after a rest leaves whirls too.
- The flow that's worked out from the whole units balances too, to within rounding.
- Eddies carry one another at the textbook speed, and pop the sail. A towed plate has the textbook
  lift, to within a tenth. With no eddies nearby, a surface is pushed by just the momentum that it
  gives the fluid.
- Swinging either part evenly about astern takes the boat ahead, by the switch, the keys or a drag,
  at 20 to 165 frames a second, apart from the drags under Limits. From rest, and from 35 strokes a
  minute up, the sail gains at least 2 m in 15 seconds along the way that the bow points. The drags
  that are tried go up to 175° to each side, and are eased, steady, or flung in as little as a tenth
  of a second. Faster isn't always better. Brisk strokes also bring a boat that's backing ahead
  again.
- From any start, at 10 to 400 strokes a minute and 20 to 165 frames a second, the keys and the
  switch keep the boom within 60° of its Aim from three seconds on.
- The boat goes backward and around as described, stays put if it's left alone, and keeps its
  hull off the shore and the jetty, however it's worked. Neither thrashing nor uneven frames blow up
  the simulation.
- Only what's within 1.5 m of the keel is fetched. Any part of the jetty is home, and open water
  isn't.
- The controls do what they say, and the page shows the right figures. Show spin's tokens have the
  right places, sizes, colors and rings, and have writing on them. No test reads their digits back.
- Piles have the same eddies, places and sizes as in a slow model that merges the closest pair
  first, for up to 120 eddies.
- Ten seconds with both Tempos at 150 give the same boat, clock and figures with Show spin on or
  off. While paused, turning it off and on gives the same picture.
- With a 16-pixel font, in a window of at least 320 by 420, or 480 by 320, everything fits and no
  two controls overlap. The buttons fall in even rows, clear of the panels, and the labels under the
  figures stay apart. The notice that something's been fetched is clear of the boat, the errand and
  the controls.
- With fonts of 20 and 24 pixels, in those windows, each control and figure on the page and in its
  dialogs can be scrolled to and seen whole, and the notice stays clear of the errand. On a phone, a
  finger on the bay swings the sail, and one on the title scrolls. A Stet test can't set the
  browser's font, so test/large_text.py checks these.
- There's one notice at most, and it goes with its voyage. A press outside the homecoming leaves it
  open.

It isn't proved that the simulation never blows up. Each step checks that the spin it sheds is a
finite number, and stops with an error if it isn't.

### The race

These are proved:

- The clock starts when the sail or the rudder first moves, adds up the frames' times, and stops at
  home. There's a split for each thing aboard, and the last one only once the boat is home.
- A voyage that gets home becomes the best if it took under ten minutes and beats any best that
  stands, in whole tenths. No other does. The best's times and its ghost then both come from that
  voyage's record.
- A tab's best never gets slower or disappears, unless it's forgotten or the saved copy is lost.
  Short of that, a voyage races the same best from start to finish.
- While there's a best to race and you aren't home, there's a ghost. Where it lies depends only on
  that best and your clock.
- The page writes to storage only after reading it afresh and finding a new best, or after a yes to
  Forget best.

The proofs don't cover how a frame is timed, how the boat's path is recorded and replayed, or what's
put in storage. So it isn't proved that the saved best only gets faster, and Limits has a case where
it doesn't. These are only tested:

- The ghost is within 10 cm and 10° after every frame of the voyage that it copies, with frames of
  any length up to 50 ms. It's drawn in that pose, see-through and under the boat.
- The same strokes give the same boat, figures, things adrift and time with no ghost, with one in
  the way, and with it hidden. The code that moves the scene is never given the ghost.
- The page sets off, finishes and forgets at the right moments, and its clock stands still when it
  should. The times, gaps and words that it shows are right.
- What's saved reads back, and text that isn't a whole voyage doesn't. Full storage, a tab that
  missed another's save, and two tabs that race at once all behave as described.
- In the windows above, the clock and Show ghost are clear of the boat and the controls. The
  homecoming needs no scrolling in the smallest of them, with a 16-pixel font.
- Only the words "New best!" are marked as strong. That they come out bold and gold was checked by
  eye.

## Choices that the brief left open

- An eddy is *distant* once it's 0.6 m from the tip of its surface, counting how far its core has
  spread, so one that's right by the mast is distant too. The older and further off two eddies are,
  the wider the gap across which they merge. The closest such pair merges, one pair in a step. From
  100 eddies up, it merges however far apart it is, to make room.
- An eddy doesn't merge with one that's over four times as wide, unless room has to be made and
  there's no other distant pair. So a faded eddy leaves new whirls alone.
- Eddies never lose spin. They fade by spreading, and vanish only by merging with their opposites.
  If a fluid already has 120, new spin goes to its newest eddy.
- The trailing edge is the tip, unless the surface is going backward faster than its tip is being
  swung. Then it sheds at its pivot.
- The boom goes around the mast the way that the pointer went, even if that's the long way. A pointer
  that crosses within one frame is taken to have gone straight.
- A boat that's sculled straight into the corner by the jetty may stay there. Turn, or back out.
- The clock counts the bay's time, in which no frame is longer than 50 ms. So below 20 frames a
  second the boat, the ghost and the clock all slow down together. The switches are on when the page
  opens, so that first voyage's clock starts at once.
- The time beside the clock is always the best that stands now, even if another tab set it during
  this voyage. The homecoming then calls the one that was raced the *old best*.
- Forget best also ends the race in other tabs. But one that holds a best that it couldn't save
  keeps it until it closes, or until it's forgotten there.
- Show ghost is on the page only while there's a best, so that a newcomer sees just the clock. The
  chart shrinks to make room for them in a very short window. The clock may cover the hat at the
  start.
- A pile's number is sized to fit inside its second ring, so it can be smaller than a lone eddy's.
  The tokens of both fluids go over the handles at the tips of the sail and the rudder.
- It's a toy. Both fluids are flat sheets whose eddies take no notice of the hull or the shore, and
  the weights and drags were chosen for feel. The boom and the rudder can swing over land.

## The code

It's all in site/src, apart from the test of large text, which is in test/.

| Files | What they hold |
|-|-|
| wake, merging, tokens, piles | The rules of spin, and what Show spin marks, with their claims |
| flow, foil, equations | How eddies move, how a surface sheds them, and the force on it |
| spar, cloth, hull, boat, helm | The dinghy, and the hands that work it |
| bay, lilies, speck, mist, pollen, voyage, camera, scene | The world around it |
| pose, logbook, passage, race | The clock, a voyage's record, and which is the best, with their claims |
| play, racing | The page's state, and the best in its storage |
| app, stage, panel, chart, scoreboard, splits, commands, dialogs, wording, paint/ | What's shown |

The page uses Stet's look, dialog, toasts, shortcuts and data table. The steering keys don't go
through shortcuts, which doesn't report a key's release. Tooltips were left out, since every control
has its name on it. The best isn't in a storage slot, since one whose save has failed stops hearing
other tabs.
