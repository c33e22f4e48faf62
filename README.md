# Rocking a Becalmed Boat

This web page is a toy for anyone who can't keep their hands still. A dinghy lies on a glassy bay
with no wind. You flap its sail and waggle its rudder, and each stroke sheds eddies that curl the
mist, wind up the pollen and nudge the boat along. Your hat, a bottle and a rubber duck are adrift.
You can fetch them, head home to the jetty and race the ghost of your best voyage, or you can just
stir.

## Sail a first voyage

The page is written in Stet, and serving it needs Node 22.15 or later. Run this in the project's
folder, and then open http://127.0.0.1:8080.

    stet run

1. Press **Start over**. The boat lies still, and the errand under the title reads "Fetch your hat,
   8 m to starboard." As you face the bow, starboard is right and port is left.
2. In the Rudder panel, slide **Aim** to "15° starboard", and then turn on **Keep waggling**. Whirls
   of pollen stream from the rudder, and the boat curves toward the hat.
3. Wait about 14 seconds. A notice says "Your hat is back on, and dripping.", and the errand sends
   you after the bottle.
4. Slide the rudder's **Tempo** to "150 a minute", and keep steering. Slide its Aim all the way to
   the side that the errand names, and back to "astern" whenever the errand says "ahead".
5. In about a minute you'll have the bottle and the duck, and reach the jetty. The homecoming opens
   with your time, and says "New best!" Press **Sail again** to race your ghost.

## How it works

### Sailing

- Drag near the sail or the rudder to swing it, or use a finger for each. **A** and **D** also swing
  the sail, and **←** and **→** the rudder. Whatever you let go of drifts back to its Aim.
- The boom goes around the mast the way that the pointer went, even if that's the long way. A
  pointer that crosses within one frame is taken to have gone straight.
- **Keep flapping** and **Keep waggling** hold a rhythm until you take over. Both switches are on
  when the page opens, unless your device asks for less motion. Choosing a Tempo turns one on. Start
  over and Sail again keep both Tempos.
- To go forward, swing either part evenly about astern, by the switch, the keys or a drag. From
  rest, at 35 strokes a minute or more, the sail gains at least 2 m in 15 seconds along the way that
  the bow points. Faster isn't always better, and Limits gives the drags that fall short. Brisk
  strokes also bring a boat that's backing ahead again.
- To turn, waggle the rudder on that side. To go backward, flap the sail out over the bow.
- The boat stays put if it's left alone, and keeps its hull off the shore and the jetty however it's
  worked.
- A thing is within reach when it's within 1.5 m of the keel. Any part of the jetty is home, and
  open water isn't.
- A notice of each fetch takes the title's place for five seconds, or for longer while the mouse is
  on it. There's one at most, so a new one replaces the last.
- **P** pauses, and **?** opens the help.

### Eddies

The sail sheds eddies in the air, and the rudder in the water. Their spin is a whole number, and
clockwise is positive. The rules for counting it are under What's proved.

- Strokes shed eddies from the trailing edge, and leave whirls even after a rest. That edge is the
  tip, unless the surface is going backward faster than its tip is being swung. Then it's the pivot.
- Eddies carry one another along, and pop the sail inside out. They fade only by spreading.
- An eddy is *distant* once it's 0.6 m from the tip of its surface, counting how far its core has
  spread, so one that's right by the mast is distant too.
- Distant neighbors merge, and the older and further off they are, the wider the gap that they merge
  across. The closest such pair goes first.
- An eddy doesn't merge with one that's over four times as wide, unless room has to be made and
  there's no other distant pair. So a faded eddy leaves new whirls alone.

### Show spin

**Show spin** (N) marks each surface and each eddy with a token. The air's are solid and the water's
are hollow, and both go over the handles at the tips of the sail and the rudder.

- Where the discs of two eddies' numbered tokens overlap, they're shown as one *pile*. The
  overlapping pair with the closest centers goes first, and so on until none is left. Piles are
  worked out afresh for each picture. A surface's own token joins none.
- A pile lies at the average place of its eddies, each weighted by its spin without the sign. It has
  the size and color of one eddy with their sum. A sum of 0, +1 or −1 is written out at the size of
  a 2, and a 0 is gray.
- A pile's number is sized to fit a thin second ring just inside its edge, so it can be smaller than
  a lone eddy's.

### The race

- The clock counts the bay's time, in which no frame is longer than 50 ms. So below 20 frames a
  second the boat, the ghost and the clock all slow down together. It stands still during Pause and
  Help, and in a hidden tab. Times are rounded down to tenths, and compared as shown.
- The *best* is your fastest voyage home, from any tab. It's kept in this browser, where an
  unreadable one counts as none. One that can't be saved lasts until the page closes. The time
  beside the clock is the best that stands now, even if another tab set it during this voyage.
- The *ghost* sails the best again, on the chart and on the bay, where it's see-through and under
  the boat. At each time on the clock it lies within 10 cm of where that boat lay, with its heading,
  sail and rudder within 10°. It waits where it got home. **Show ghost** (G) hides or shows it, and
  is on the page only while there's a best.
- The *splits* compare your first fetch with the best's first, and so on, whichever things those
  were. Each notice gives its gap, and the homecoming lists them all.
- You race the best that stood when your clock started, but the homecoming says "New best!", in bold
  gold, only if you beat the one that stands at the end. It calls a best that has been replaced the
  *old best*.
- The homecoming stays open until Keep drifting, Sail again or Escape. A click, tap or drag outside
  it does nothing.
- **Forget best**, in the help, asks first and then removes the best and its ghost. That ends the
  race in other tabs too. But one that holds a best that it couldn't save keeps it until it closes,
  or until it's forgotten there.

### Windows

The page is made for windows of at least 320 by 420, or 480 by 320. With a 16-pixel font, everything
fits in them and no two controls overlap. The buttons fall in even rows, clear of the panels, and
the labels under the figures stay apart. The notice, the clock and Show ghost are clear of the boat
and the controls, and the chart shrinks to make room in a very short window. The homecoming needs no
scrolling.

If a larger font leaves too little room, the bay gets a row to itself and the page scrolls up and
down. A finger on the title scrolls it.

## What must always hold

1. Wherever the sail starts, and at any frame rate, even strokes of A and D have it swinging about
   its Aim within three seconds.
2. A notice never covers the errand, and never outlasts its voyage. Getting home clears it at once,
   and so does starting over.
3. With a default font of up to 24 pixels, in the windows above, every control and figure is within
   reach, and the text grows with the font. A drag on the bay never scrolls the page.
4. Show spin changes only the picture, and the ghost changes nothing. The same strokes give the same
   boat, eddies, panel figures and time, with or without either.
5. Show spin shows every eddy exactly once, alone or in a pile of its own fluid, and a token's
   number is the exact sum of its eddies.
6. The best's times and its ghost come from one whole voyage that got home.
7. Until it's forgotten, the best only ever gets faster.
8. The ghost never gains or loses on the clock, however the race is paused or the frames fall.

## What's proved

`stet prove` proves these for every input.

- In each fluid, the spin around the surface is exactly opposite to that of its eddies, and there
  are never more than 120 eddies. The sums for each panel are those of the eddies.
- Until you start over, eddies change only in the boat's step, which does just three things to each
  fluid:
  1. Its own flow carries its eddies, which changes no eddy's spin.
  2. One pair of distant eddies in that fluid may merge. The older gets the sum of both spins, or
     both vanish if that's 0, and every other eddy stays as it was. So merging never changes the
     total. From 100 eddies up, if any two are distant, a pair does merge to make room, however far
     apart it is.
  3. Just the spin that the surface loses is shed, as one new eddy, or into the newest if there are
     already 120.
- Show spin counts and adds up the eddies as rule 5 says, and paints a token for each surface. A
  lone eddy's token lies at that eddy's place. Every pile has a second ring, and no other token has.
- A one-unit eddy is a dot with no number. It joins no pile, and is painted before the numbers of
  both fluids.
- Two tokens are piled only if they overlap, and no two numbered eddies or piles of the same fluid
  are left overlapping.
- You aren't home while anything is still adrift. A thing comes aboard only when it's reported as
  fetched, and stays aboard. Whenever things are within reach, one is fetched. With everything
  aboard, reaching the jetty is home, and that's reported once.
- The clock starts when the sail or the rudder first moves, adds up the frames' times, and stops at
  home. There's a split for each thing aboard, and the last one only once the boat is home.
- A voyage that gets home becomes the best if it took under ten minutes and beats any best that
  stands, in whole tenths. No other does, so an abandoned one never counts. The best is then made
  from that voyage's record alone, as rule 6 asks.
- Rule 7 holds within one tab, whose best never disappears unless it's forgotten or the saved copy
  is lost. Short of that, a voyage races the same best from start to finish.
- While there's a best to race there's a ghost, until you're home. Where it lies depends only on
  that best and your clock.
- The page writes to storage only after reading it afresh and finding a new best, or after a yes to
  Forget best.

## What's only tested

Every other rule in this file is only tested. The proofs say nothing of distances, speeds or looks.
So they don't check which eddies are distant, where the flow takes them, where a merged eddy or a
pile lies and how wide it is, which tokens overlap, what's within reach or where the jetty is. Nor
do they cover how a frame is timed, when the page sets off or finishes, how the boat's path is
recorded and replayed, or what's put in storage. So rule 7 isn't proved of the saved best, and the
last of the limits is a case where it fails.

    stet test              # needs Chromium, and takes several minutes
    stet test --scripts    # also runs the scripts in test/, which need Python 3.10

This is how far the tests go.

- Sailing is tried at 20 to 165 frames a second. The drags go up to 175° to each side, and are
  eased, steady, or flung in as little as a tenth of a second.
- For rule 1, the keys and the switch are tried from any start, at 10 to 400 strokes a minute. They
  have to keep the boom within 60° of its Aim.
- Eddies carry one another at the textbook speed, and a towed plate has the textbook lift, to within
  a tenth. With no eddies nearby, a surface is pushed by just the momentum that it gives the fluid.
  The flow that's worked out from the whole units balances too, to within rounding.
- Neither thrashing nor uneven frames blow up the simulation. Since that isn't proved, each step
  checks that the spin it sheds is a finite number, and stops with an error if it isn't.
- Piles are compared with those of a slow model, for up to 120 eddies. The tokens' places, sizes,
  colors and rings are read from the canvas, which has to have writing on them. No test reads the
  digits back.
- For rule 4, Show spin is tried for ten seconds with both Tempos at 150, and turning it off and on
  in a pause has to give the same picture. The ghost is tried absent, in the way and hidden, and the
  code that moves the scene is never given it.
- The ghost is compared with its voyage after every frame, with frames of any length up to 50 ms.
- What's saved has to read back, and text that isn't a whole voyage mustn't. The tests try full
  storage, a tab that missed another's save, and two tabs that race at once.
- The tests work the controls, sail whole voyages, and read back the figures, times, gaps and words.
  They see that only "New best!" is marked as strong, but its bold gold was checked by eye.
- For rules 2 and 3, the page and its dialogs are tried with fonts of 16, 20 and 24 pixels.

## Limits

- The page has only been tried in Chromium, and Stet's pages are experimental.
- It's a toy. Both fluids are flat sheets whose eddies take no notice of the hull or the shore, and
  the weights and drags were chosen for feel. The boom and the rudder can swing over land.
- A drag of the sail that's under 25° to each side may gain less than 2 m in 15 seconds. The switch
  swings about 30°.
- Slow, wide drags may lose ground, since sweeping the sail out to the beam paddles air toward the
  bow. Below 35 strokes a minute, one that flings it more than 70° and holds it there, or swings it
  well past the beam, can lose about 2 m in 15 seconds at 90°, and 8 m at 175°. Past 120°, most do.
- A slow fling may be caught in its own eddies. A sail that's flung 50° to 75° and held, at 42
  strokes a minute or fewer, then gains under 2 m or loses a little ground. 1 of 17,000 random runs
  did, by 7 cm.
- Quick keys don't leave the boom time to reach either side, so it swings lopsidedly about its Aim.
  At five strokes a second or more, it may keep to one side of it.
- A sail that's aimed abeam is for turning, and not for going ahead.
- A boat that's sculled straight into the corner by the jetty may stay there until you turn or back
  out.
- If the switches are on when the page opens, that first voyage's clock starts at once.
- The steering keys go by their places on a QWERTY keyboard. On a French one it's Q and D that work,
  though the page says A and D.
- N, G and P go by their letters, so they may not work on a keyboard without Latin ones. The buttons
  still do.
- Spin is never added across the two fluids, so about one of Show spin's numbers in ten overlaps one
  of the other fluid. Such a token, or a surface's own, can hide a number completely.
- Four-digit figures may touch in a window under 360 wide.
- The panels don't fold away. They and the buttons float over the bay, so on a small phone that's on
  its side they hide part of the boat. At 480 by 320, that's the rudder. The clock may cover the hat
  at the start.
- A browser has no lock on its storage. If two tabs get home within a few milliseconds of each
  other, and both beat the best, the one that saves last is kept, even if it's the slower.

## The code

The program is in site/src.

| Files | What they hold |
|-|-|
| wake, merging, tokens, piles | The rules of spin, and what Show spin marks, with their claims |
| flow, foil, equations, vector | How eddies move, how a surface sheds them, and the force on it |
| spar, cloth, hull, boat, helm | The dinghy, and the hands that work it |
| bay, lilies, speck, mist, pollen, voyage, camera, scene | The world around it |
| pose, logbook, passage, race | The clock, a voyage's record, and which is the best, with their claims |
| play, racing | The page's state, and the best in its storage |
| app, stage, title, notices, panel, chart, scoreboard, commands, dialogs, splits, wording, paint/ | What's shown |

site/style.css lays out the page, and begins with a table of the layouts. How a part looks is in the
sheet beside its view, such as dialogs.css for dialogs.stet.

A file's tests are beside it too, such as wake.tests for wake.stet. These stand by themselves.

| Files | What they hold |
|-|-|
| sailing.tests | The trials that show strokes taking the boat ahead, astern and around |
| boom.tests, whirls.tests | The boom's way around the mast, and whirls after a rest |
| ghost.tests, layout.tests | The ghost on the page, and where things fall in each window |
| heaps.tests | The slow model of the piles, which shares no code with them |
| helpers/swings, hands, trials, ranges | A steady swing, the ways to work the helm, the loop that runs a trial, and the ranges of generated inputs |
| helpers/tabs, errand, made_up_voyages | Opening and reading the page, sailing its errand, and bests to race |
| test/, at the project's top | Scripts for what a Stet test can't do: set the browser's font, and see the title fade |

A helper that needs what's private in a file is in that file's tests, as in scene.tests and
foil.tests.

The page uses Stet's look, dialog, toasts, shortcuts and data table. The steering keys don't go
through shortcuts, which doesn't report a key's release. Tooltips were left out, since every control
has its name on it. The best isn't in a storage slot, since one whose save has failed stops hearing
other tabs.
