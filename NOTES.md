# Notes

## Open questions
None.

## Rules that must always hold
The rules of a voyage hold on a single berg and on every leg of an expedition.

1. **Ice is only ever lost.** Nothing brings a cell back, or moves it within the berg.
2. **The berg never rolls without warning me first,** and it goes the way that the warning said. A
   nap never hides any of a roll's warning, however short that makes the nap.
3. **The ice decides which way it rolls:** the side where its weight hangs beyond its submerged part
   goes down. Chance has no say.
4. **When the berg splits, I keep the piece beneath the fox,** all of it, and nothing else. The
   crumbs that melting cuts off don't count, since they're gone by then.
5. **I score each fish once, and only above the water.** A fish that I've caught stays caught.
6. **Every voyage ends,** at the shore or with a rescue, and then its score is final.
7. **Melting never ends my voyage for too little ice** while it leaves a piece that could carry the
   fox.
8. **The forecast says "too little ice" of a blow exactly when it would leave fewer than 60 cells.**
9. **Each leg of an expedition is sailed once and counted once, and the expedition is saved once,**
   even if it ends in a nap. My total is exactly its legs' points, and no key takes back a leg or a
   rescue.
10. **An entry leaves the logbook only when five others rank above it,** even if the game is killed
    or two are running. A logbook that's damaged, or can't be read or written, is left untouched.
11. **A nap, or a pause that the game makes, changes only how long I wait.** A nap comes out tick for
    tick as if I'd pressed no key. The same keys at the same ticks give the same voyage, score and
    logbook, however slow the terminal is and whenever it freezes.
12. **No fish's notice ever covers another's.**
13. **The boat is never on the land.**

## Other rules
These are the ones that neither SPEC.md nor README.md gives.

### The berg
- A new berg starts at rest.
- A warning tilts the berg by up to 4°, and starts afresh if the lean changes sides.
- The flanks melt much faster than the keel. A current favors one flank and then the other, and
  starts the same way on a berg whichever leg it is.
- Ice that meets only at a corner doesn't hold together.
- A crumb goes whether it's wet or dry. A fox that was on it falls, and keeps the piece that it's
  then over.
- Once no fish are left in the ice, the berg drifts four times as fast.

### The fox
- A key press runs a short way. A standing fox only turns at the first press the other way, and a
  running jump carries on by itself. A fox that's behind the ice scrambles up its face.
- No ice cuts a jump short. The fox grabs hold only once it's rising no faster than it climbs.
- A kick takes the largest ledge that one crack can free. A stomp's crack starts at the top of the
  ice just ahead of the fox, even if that's uphill. The fox can't do either in the air or the water,
  or within half a second of the last.
- A fox that's on its feet can nap in a roll, or as it runs. A nap passes a warning only if all of it
  is over within the nap, with no roll: it's called off, or the voyage ends. Otherwise the fox wakes
  a tick before it, or can't nap if it has begun.

### The screen
- "Kick: too little ice!" takes the place of the forecast on rolling, and "Stomp: too little ice!"
  has a line of its own. In a roll they're all that's forecast, along with any fish that such a kick
  would sink.
- In a warning and a roll, the alarm names the way to run. The forecast's arrow points the way that
  the berg would roll.
- A fish's notice keeps clear of all other words, such as the alarm or a card. It moves up to the
  nearest free row, or else down. At 80 by 24 or more there's always one, and on a smaller screen a
  notice with no room isn't shown. The screen's edge can still cut one off.
- "Zzz" follows the fox after a nap, stays up in a pause, and goes when the voyage ends. A nap that
  can't start shows none.
- When a voyage ends, the ice that's left drops or rises to float within two seconds, with its fish
  and a fox that's on it. It doesn't finish a roll. That's only for show, and changes no score.
- The boat comes from the fox's side of the berg, or from the left if the land would be in its way,
  even out of view. It may pass or stop in front of the ice.
- At 80 by 24 or more, the title card hides no fish.
- In 256 colors, the sky and the sea are blue or violet, and only the aurora is greener.
- When the terminal freezes, one more tick passes before the pause, so that the screen shows what
  came of the last key. Keys that are typed in a freeze count once it's over, so a P among them
  carries on from that pause.

### Scores and the logbook
- Reaching the shore scores nothing. The best score is that of one berg or one leg, even after a
  rescue, and lasts until the program exits.
- After berg 4294967295 comes berg 0, in an expedition too.
- The total that I see as I sail counts this leg's fish as they're caught.
- Every expedition that ends is offered to the logbook, even with no points, or the same as another.
  A save waits up to two seconds for another game's, and one that fails isn't tried again.
- L reads the logbook afresh each time, so it shows what another game has saved.
- A logbook's file is damaged unless it's five entries at most, in order, each with a total from 0 to
  75 and one to five legs. An empty file is damaged too, and so is one of over 64 KB.
- The logbook can't be read or saved through a link that leads out of its folder.
