# Stay on the Iceberg

A game for the terminal. A fox is adrift on a melting iceberg, with seven old fish frozen into its
underside. Kick ledges off to make the berg roll, stay on top as it turns, and dig out the fish
that come up. The voyage ends at the shore within two minutes, or sooner with a soggy rescue.
Sail a single berg, or an expedition of five that you can lose.

    stet build
    tmp/main        # a random berg
    tmp/main 2      # berg number 2, which is a good one to learn on

It's best at 80 by 24 or larger, with 256 colors or more. With fewer, or with NO_COLOR, it's drawn
in plain characters. A huge screen, such as 480 by 135, can slow the game down, and so can a slow
connection, such as 1 Mbit a second. NO_COLOR helps, since it sends about a tenth as much.

## Playing

| Key | What it does |
|-|-|
| ← → or A D | Run or swim. Hold it against a wall to climb |
| ↑, W or Space | Jump |
| X or K | Kick off the glowing ledge |
| ↓ or S | Stomp a crack straight down. A few in one place split the berg |
| N | Nap, to skip ten seconds |
| P or Esc | Pause |
| Enter | Set sail, or go on from a card |
| E | Start an expedition from this berg, on the title card or a single berg's end card |
| R | Start a single berg again when it's paused or over, or an expedition when it's over |
| L | Open or close the logbook, on the title card or a last card. Esc closes it too |
| Q | Quit |

- The side that you kick tends to rise, and a narrow berg rolls more readily than a wide one. The
  bottom right corner says what a kick would do, and whether it would sink any fish. It warns in red
  of a kick or a stomp that would leave too little ice, though you can still make it.
- When the balance gauge fills, you get two and a half seconds of warning. Head for the rising side,
  as the alarm's arrows point.
- Get near a fish that's above the water to dig it out, or kick it loose. A herring (green) scores
  1, a salmon (pink) 3 and the golden cod 5. Don't dawdle, since they melt out too. Without color
  they're drawn in the letters h, s and c, and the top line has a capital for each one that's caught.
- When the berg splits, you keep the piece beneath the fox, however small. Mind where you stomp.
  But a melted-off piece that's too small to carry the fox just crumbles, if a large one is left.
- A nap passes as if you'd pressed no key, and the fox has to be standing on the ice. It wakes early
  if it lands in the sea or the voyage ends. It also wakes for a roll's warning, and won't nap again
  until that's over, so you still get your two and a half seconds.
- The boat comes if the fox's warmth runs out in the sea, or there's too little ice to carry it.
- If your terminal takes no output for about half a second while you're sailing, the game pauses
  itself, just as P does, until you carry on. It can't know what you've seen, so output that's
  accepted but never shown can still hide a warning. A slow terminal doesn't pause it, unless it's
  so slow, at about 10 KB a second, that the system makes the game wait half a second between
  writes.

## Expeditions

An expedition has five legs: the berg that you start from, and the next four. Each starts with a
warm fox, but 15 seconds nearer the shore than the last, where the water is warmer. Your total is
the points of every fish that you catch, even on a leg that ends in a rescue.

| Leg | 1 | 2 | 3 | 4 | 5 |
|-|-|-|-|-|-|
| Seconds, at most | 120 | 105 | 90 | 75 | 60 |
| Goal for your total | 5 | 12 | 22 | 35 | 50 |

After each leg, a second rescue ends it: "RESCUED TWICE". Failing that, so does a total under the
goal: "TOO HUNGRY TO GO ON". Get through the fifth, and you're "HOME!" You can't start a leg again,
and quitting abandons the expedition.

The logbook keeps your five best expeditions, won or lost, and the older wins a tie. It's in

    $XDG_STATE_HOME/stay-on-the-iceberg/logbook.json

or in `~/.local/state/stay-on-the-iceberg/` if XDG_STATE_HOME isn't set to an absolute path. The game
has no access to files outside those two folders. A damaged logbook is left as it is, and nothing is
saved until you mend or remove it.

## What's proved

The game runs in ticks, 20 to a second. For every tick and every move of a voyage, whether it's a
single berg or a leg:

- **Ice is only ever lost.** Only exposed ice under the water melts. A kick breaks 12% of the ice
  at most, and a stomp nine cells, besides what that splits off. Which cells they take, and how
  fast the ice melts, are only tested.
- **A roll starts only after 50 ticks of warning,** and goes the way that was warned of. Apart from a
  warning's slight tilt, the berg turns only in a roll. That the alarm and the arrows show the
  warning, and that the picture turns to match, are only tested.
- **Only a nap skips time.** Otherwise the game ticks at most once for each beat of a 50 ms timer,
  and never in a pause. That it keeps up with the timer is only tested.
- **The voyage doesn't sail on without the terminal.** It waits while the terminal is slowly taking
  a frame. Once the terminal is frozen, it goes at most one ordinary tick further, and is then paused
  or over. No other beat of the timer pauses it, and none lifts a pause. Telling whether the terminal
  has caught up, is slow or is frozen, is only tested.
- **A nap leaves the voyage exactly as that many ticks with no key would.** The fox naps only while
  you're sailing and it's standing. It wakes after 200 ticks, or as soon as it lands in the sea or
  the voyage ends. Only a warning can wake it sooner, or keep a standing fox from napping.
- **A nap hides none of a roll's warning.** No roll starts in a nap, and the fox never wakes partway
  through a warning unless the voyage is over. That it does sleep through a warning that comes to
  nothing is only tested.
- **The ice that's left decides the roll.** A lean of 24° always starts a warning, which becomes a
  roll unless the lean falls below 8° or changes sides. The roll goes on for just as long as the ice
  pushes that way. The push comes from floating the ice with 62% of it under the water, and the
  side that the water lifts less goes down. Working out where each cell lies for that sum, once the
  berg has turned, is only tested.
- **Melting never ends a voyage for too little ice while it leaves a piece of 60 cells or more.** If
  it leaves one, all the smaller pieces crumble away in that tick. Nothing else crumbles.
- **A split keeps the piece beneath the fox.** Once the melted, crumbled or struck cells are gone,
  what's kept is exactly one connected piece: the largest that has a cell of the fox's footing, or
  the largest of all if it has no footing. The footing is ice straight down from its paws, and a fox
  that's standing on ice always has one. That it's the first ice on the way down, and that a fox in
  the air finds it, are only tested.
- **The forecast says "too little ice" of a blow exactly when the fox can make it,** and it would
  leave fewer than 60 cells. That's proved of the forecast's lines. Drawing them is only tested.
- **A fish is caught exactly when it's above the water,** and either within six cells of the fox or
  in the ice that was just struck. Otherwise it's lost exactly when its ice is gone. Once it's
  caught or lost it stays so. The score counts each caught fish once, at 1, 3 or 5, and never falls.
- **No fish's notice is placed on or against another,** or moved off the screen. That's proved of
  the rows that they're given. Drawing them there, finding the other words that they keep clear of,
  and that each finds room near its fish, are only tested.
- **A voyage is over within 2,400 ticks,** less 300 for each earlier leg, and then nothing changes
  it. It ends at the shore as soon as the berg or the fox gets there, or else as soon as a tick finds
  fewer than 60 cells or no warmth left. Each tick in the sea takes a 120th of the fox's warmth, even
  in a jump, and each tick out of it gives back a fifth as much.
- **A voyage that's under way is replaced only when it's paused, and never if it's a leg.** The best
  score never falls, and counts each voyage that ends.

And for every expedition:

- **Each leg is sailed once and counted once.** It has the next berg's number, and it's counted in
  the tick that ends it, even in a nap, with its own ending and the points of its fish. Apart from
  that, no key changes the legs that are counted until the expedition is over.
- **The outcome follows the rules above.** Nobody gets home with under 50 points or before the fifth
  leg, or sails on after a second rescue.
- **The game tries to save it exactly once, in the tick that ends it,** even in a nap. The entry has
  its first berg, legs sailed and outcome, and a total that's exactly its legs' points. No key but a
  nap's can write to a file.
- **Adding an entry drops another only when five rank above that one.** The new one goes below every
  total that's as high, and above the rest. That's proved of the logbook in memory.

The save itself is only tested: that the entry reaches the file just once, that the file survives a
kill, a power cut, a failing disk and two games at once, and that a damaged one is left untouched.
So are the totals on the screen, and the place that the last card gives.

These proofs take the berg's place in the world and the fox's paws as they find them. Working out
where a cell is in the world, and so whether it's above the water or under a paw, is only tested. So
are the fox's movement and when it can strike, where the coast is, carving a berg and placing its
fish, the rest of the forecast, the ice that settles after the end, that the boat keeps off the
land, the keys and the screen.

The proofs are about calls that return. Indexes and arithmetic that aren't proved safe are checked
at run time, and so is that a new berg is thick enough to hold its fish.

The tests sail whole voyages, with random keys and with a player who plans its kicks. They read the
warning off the screen for a roll each way, and time it, with N held down too. They sail a player
who naps beside one who waits. They sail expeditions to each outcome, and run two games on one
simulated disk. They count the frames of a warning on terminals that lag and freeze. test/run.stet
plays the built program on a terminal, through a freeze and as far as an entry in the logbook.
