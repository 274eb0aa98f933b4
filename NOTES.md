# Notes

## Open questions
None.

## Rules that must always hold
1. **Ice is only ever lost.** Nothing brings a cell back, or moves it within the berg.
2. **The berg never rolls without warning me first,** and it goes the way that the warning said. A
   nap never hides any of a roll's warning, however short that makes the nap.
3. **The ice decides which way it rolls:** the side where its weight hangs beyond its submerged part
   goes down. Chance has no say.
4. **When the berg splits, I keep the piece beneath the fox,** all of it, and nothing else. The
   crumbs that melting cuts off don't count, since they're gone by then.
5. **I score each fish once, and only above the water.** A fish that I've caught stays caught.
6. **Every voyage ends,** at the shore or with a rescue, and then its score is final.
7. **Melting never ends my voyage for too little ice** while it leaves a piece that could carry the
   fox.
8. **The forecast says "too little ice" of a blow exactly when it would leave fewer than 60 cells.**
9. **Each leg of an expedition is sailed once and counted once.** My total is exactly its legs'
   points, and no key takes back a leg or a rescue.
10. **An entry leaves the logbook only when five others rank above it,** even if the game is killed
    or two are running. A logbook that's damaged, or can't be read or written, is left untouched.
11. **Rules 1 to 8 hold on every leg,** and a single berg plays the same as if there were no
    expeditions.
12. **A nap changes only how long I wait.** The voyage comes out tick for tick as if I'd pressed no
    key for that time. If I never nap, it plays as if there were no naps.
13. **A leg that ends in a nap is counted once,** and an expedition that ends in one is saved once.
14. **A pause that the game makes changes only when things happen.** The same keys at the same ticks
    give the same voyage, score and logbook, however slow the terminal is and whenever it freezes.
15. **No fish's notice ever covers another's.**
16. **The boat is never on the land.**

## Other rules
- The berg floats with 62% of its ice under the water, and a new one starts at rest.
- A warning starts when the berg would turn 24° or more to come to rest. It's called off if that
  falls below 8°, and starts afresh if the lean changes sides. During it the berg tilts up to 4°.
- A roll has no momentum. It ends as soon as the ice stops pushing that way.
- Only exposed ice under the water melts: the flanks much faster than the keel, and faster toward
  the shore. A current favors one flank and then the other.
- Ice that meets only at a corner doesn't hold together.
- The fox keeps the piece that it's standing on or would drop onto, or the largest of those if its
  paws meet several at once. With no ice beneath it, it keeps the largest of all.
- A piece of under 60 cells that melting cuts off crumbles away in that tick, wet or dry, so long as
  one of 60 or more is left. A fox that was on it falls, and keeps the piece that it's then over.
- A kick takes the largest ledge that one crack can free, up to 12% of the ice, and a stomp takes
  nine cells. The fox can't do either in the air or the water, or within half a second of the last.
- A stomp's crack starts at the top of the ice just ahead of the fox, even if that's uphill.
- "Kick: too little ice!" takes the place of the forecast on rolling, and "Stomp: too little ice!"
  has a line of its own. They're red, and show whenever the fox can strike, even in a roll.
- In a roll, a kick is forecast only if it would leave too little ice, and then with any fish that
  it would sink.
- A fish in ice that melts, crumbles or splits off is lost. If it's above the water, and within six
  cells of the fox or in the very ice that was kicked or stomped, it's caught instead.
- A fish's notice keeps clear of the others and of all other words, such as the alarm or a card. It
  moves up to the nearest free row, or else down. At 80 by 24 or more there's always one, and on a
  smaller screen a notice with no room isn't shown. The screen's edge can still cut one off.
- A key press runs a short way. A standing fox only turns at the first press the other way, and a
  running jump carries on by itself. A fox that's behind the ice scrambles up its face.
- No ice cuts a jump short. The fox grabs hold only once it's rising no faster than it climbs.
- The fox can be in the sea for six seconds, and warms up again at a fifth of that rate. It's in the
  sea from when it falls in until it's back on the ice, so it chills in a jump from the water too.
- A nap passes a warning only if all of it is over within the nap, with no roll: it's called off, or
  the voyage ends. Otherwise the fox wakes a tick before it, or can't nap if it has begun.
- A fox that's on its feet can nap in a roll, or as it runs. A nap that can't start shows no "Zzz".
- "Zzz" follows the fox, stays up in a pause, and goes when the voyage ends.
- The voyage waits for a slow terminal to take each frame, however long that is. When the terminal
  freezes, one more tick passes before the pause, so that the screen shows what came of the last
  key.
- Keys that are typed in a freeze count once it's over, so a P among them carries on from its pause.
- The berg needs 60 cells to carry the fox.
- The voyage ends at the shore when the berg gets there, even if the fox is swimming, or sooner if
  the fox swims or jumps to the coast.
- Reaching the shore scores nothing. Only fish score, and the fox keeps them after a rescue.
- Once no fish are left in the ice, the berg drifts four times as fast.
- The best score is that of one berg or one leg, and lasts until the program exits. Only the logbook
  is saved.
- When a voyage ends, the ice that's left drops or rises to float within two seconds, with its fish
  and a fox that's on it. It doesn't finish a roll. That's only for show, and changes no score.
- The boat comes from the fox's side of the berg, or from the left if the land would be in its way,
  even out of view. It may pass or stop in front of the ice.
- A leg's head start moves the shore and warms the water. Its currents start as its berg's always do.
- After berg 4294967295 comes berg 0, in an expedition too.
- The total that I see as I sail counts this leg's fish as they're caught.
- Only Enter leaves the card between two legs. E does nothing on an expedition's last card.
- Every expedition that ends is offered to the logbook, even with no points, or the same as another.
- L reads the logbook afresh each time, so it shows what another game has saved.
- A save waits up to two seconds for another game's. One that fails isn't tried again.
- A logbook's file is damaged unless it's five entries at most, in order, each with a total from 0 to
  75 and one to five legs. An empty file is damaged too, and so is one of over 64 KB.
- The logbook can't be read or saved through a link that leads out of its folder.
- In a warning and a roll, the alarm names the way to run, which is toward the rising side, and its
  arrows point that way. The forecast's arrow points the way that the berg would roll.
- At 80 by 24 or more, the title card hides no fish.
- In 256 colors, the sky and the sea are blue or violet, and only the aurora is greener.
