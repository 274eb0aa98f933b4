# Stay on the Iceberg

This is a game for the terminal. A fox is adrift on a melting iceberg, with seven old fish frozen
into its underside. You kick ledges off to make the berg roll, stay on top as it turns, and dig out
the fish that come up. The voyage ends at the shore within two minutes, or sooner with a soggy
rescue. You can sail a single berg, or an expedition of five that you can lose.

## Building and running it

You need the Stet toolchain. Run these commands in this folder:

    stet build
    tmp/main        # sails a random berg
    tmp/main 2      # sails berg 2

Bergs are numbered from 0 to 4294967295, and the same number always gives the same berg. To check
the program, run `stet prove --thorough` and then `stet test --thorough --scripts`. AGENTS.md shows
a programmer around the code.

## Your first fish

Run `tmp/main 2`. The title card says "Press Enter to set sail". Then follow these steps:

| What you do | What the screen says |
|-|-|
| Press Enter. | `Kick: rolls left ◄` is in the bottom right corner. |
| Press X within a few seconds. | `►►► TILTING LEFT! Run right. It rolls in 3 ►►►` counts down. |
| Wait. This roll is small enough to stand through. | `►►► ROLLING! Run right ►►►` follows. |
| Once that has gone, hold D for about two seconds. | `+1 herring` floats up, and the top line says `Score 1`. |

Let go of D as soon as you have the fish, or the fox will run on into the sea. Q quits.

## Playing

| Key | What it does |
|-|-|
| ← → or A D | Run or swim. Hold it against a wall to climb |
| ↑, W or Space | Jump |
| X or K | Kick off the glowing ledge |
| ↓ or S | Stomp a crack nine cells down. A few in one place split the berg |
| N | Nap, to skip ten seconds |
| P or Esc | Pause |
| Enter | Set sail, or go on from a card |
| E | Start an expedition from this berg, on the title card or a single berg's end card |
| R | Start a single berg again when it's paused or over, or an expedition when it's over |
| L | Open or close the logbook, on the title card or a last card. Esc closes it too |
| Q | Quit |

- **Kicks.** The side that you kick tends to rise, and a narrow berg rolls more readily than a wide
  one. The forecast in the bottom right corner says what a kick would do, and whether it would sink
  any fish. It warns in red of a kick or a stomp that would leave too little ice, though you can
  still make it.
- **Rolls.** The balance gauge shows the berg's lean, which is how far it would turn to come to
  rest. When the gauge fills, you get two and a half seconds of warning. Head for the rising side,
  as the alarm's arrows point.
- **Fish.** Get near a fish that's above the water to dig it out, or kick it loose. A herring (green)
  scores 1, a salmon (pink) 3 and the golden cod 5. Don't dawdle, since they melt out too, and the
  ice melts faster toward the shore. Without color they're drawn in the letters h, s and c, and the
  top line has a capital for each one that's caught.
- **Splits.** When the berg splits, you keep the piece beneath the fox, however small, so mind where
  you stomp. But a melted-off piece that's too small to carry the fox is a crumb, which just goes if
  a large piece is left.
- **Naps.** A nap passes as if you'd pressed no key, and the fox has to be standing on the ice. It
  wakes early if it lands in the sea or the voyage ends. It also wakes for a roll's warning, and
  won't nap again until that's over, so you still get your two and a half seconds.
- **Rescues.** The boat comes if the fox's warmth runs out, or if there's too little ice to carry
  it, which is under 60 cells. A warm fox lasts six seconds in the sea, and it counts as in the sea
  from when it falls in until it's back on the ice. You keep the fish that you've caught.

## Expeditions

An expedition has five legs: the berg that you start from, and the next four. Each starts with a
warm fox, but 15 seconds nearer the shore than the last, where the water is warmer. Your total is
the points of every fish that you catch, even on a leg that ends in a rescue.

| Leg | 1 | 2 | 3 | 4 | 5 |
|-|-|-|-|-|-|
| Seconds, at most | 120 | 105 | 90 | 75 | 60 |
| Goal for your total | 5 | 12 | 22 | 35 | 50 |

After each leg, a second rescue ends the expedition with "RESCUED TWICE". Failing that, a total
under the goal ends it with "TOO HUNGRY TO GO ON". If you get through the fifth leg, you're "HOME!"
You can't start a leg again, and quitting abandons the expedition.

The logbook keeps your five best expeditions, won or lost, and the older wins a tie. It's the only
thing that the game saves, and it's in

    $XDG_STATE_HOME/stay-on-the-iceberg/logbook.json

or in `~/.local/state/stay-on-the-iceberg/` if XDG_STATE_HOME isn't set to an absolute path. The game
has no access to files outside those two folders. A damaged logbook is left as it is, and nothing is
saved until you mend or remove it.

## Limits

- The game is best at 80 by 24 or larger, with 256 colors or more. With fewer, or with NO_COLOR, it's
  drawn in plain characters.
- A huge screen, such as 480 by 135, can slow the game down, and so can a slow connection, such as
  1 Mbit a second. NO_COLOR helps, since it sends about a tenth as much.
- If your terminal takes no output for about half a second while you're sailing, the game pauses
  itself, just as P does, until you carry on. It can't know what you've seen, so output that's
  accepted but never shown can still hide a warning.
- A slow terminal doesn't pause the game, unless it's so slow, at about 10 KB a second, that the
  system makes the game wait half a second between writes.
- While the terminal is frozen, a signal such as SIGTERM can take about ten seconds to end the game.

## What's proved

The game runs in ticks, 20 to a second. These rules are proved for every tick and every move of a
voyage, whether it's a single berg or a leg. The next section lists what the proofs leave out.

- **Ice is only ever lost.** Only exposed ice under the water melts. A kick breaks at most 12% of
  the ice, and a stomp at most nine cells, besides what that splits off.
- **A roll starts only after 50 ticks of warning,** and goes the way that was warned of. Apart from
  a warning's slight tilt, the berg turns only in a roll.
- **The ice that's left decides the roll.** It floats with 62% under the water, and the side that
  the water lifts less goes down. A lean of 24° always starts a warning, which becomes a roll unless
  the lean falls below 8° or changes sides. The roll lasts just as long as the ice pushes that way.
- **A split keeps exactly one connected piece.** It's the largest that has a cell of the fox's
  footing, or the largest of all if there's no footing. The footing is ice straight down from the
  paws, and a fox that's standing on ice always has one.
- **Melting never ends a voyage for too little ice while it leaves a piece of 60 cells or more.**
  If it leaves one, all the smaller pieces crumble away in that tick. Nothing else crumbles.
- **The forecast has a line on "too little ice"** exactly when the fox can make that blow and it
  would leave fewer than 60 cells.
- **A fish is caught exactly when it's above the water,** and either within six cells of the fox or
  in the ice that was just struck. Otherwise it's lost exactly when its ice is gone, and either fate
  is final. The score counts each caught fish once, at 1, 3 or 5, and never falls.
- **No fish's notice is given a place on or against another,** or a row off the screen.
- **A voyage is over within 2,400 ticks,** less 300 for each earlier leg, and then nothing changes
  it. It ends at the shore as soon as the berg or the fox gets there, or else as soon as a tick finds
  fewer than 60 cells or no warmth left. Each tick in the sea takes a 120th of the fox's warmth, even
  in a jump, and each tick out of it gives back a fifth as much.
- **Only a nap skips time.** Otherwise the game ticks at most once for each beat of a 50 ms timer,
  and never in a pause.
- **A nap leaves the voyage exactly as that many ticks with no key would.** The fox naps only while
  you're sailing and it's standing. It wakes after 200 ticks, or as soon as it lands in the sea or
  the voyage ends. Only a warning can wake it sooner, or keep a standing fox from napping. No roll
  starts in a nap, and the fox never wakes partway through a warning unless the voyage is over.
- **The voyage waits while the terminal is found to be slowly taking a frame.** Once it's found
  frozen, the voyage goes at most one tick further, and is then paused or over. No other beat of the
  timer pauses it, and none lifts a pause.
- **A voyage that's under way is replaced only when it's paused, and never if it's a leg.** The best
  score never falls, and counts each voyage that ends.

These rules are proved for every expedition:

- **Each leg is sailed once and counted once.** It has the next berg's number, and it's counted with
  its own ending and points in the tick that ends it, even in a nap. Apart from that, no key changes
  the counted legs until the expedition is over.
- **The outcome follows the rules under "Expeditions".** Nobody gets home with under 50 points or
  before the fifth leg, or sails on after a second rescue.
- **The game tries to save it exactly once, in the tick that ends it,** even in a nap. The entry has
  its first berg, legs sailed and outcome, and a total that's exactly its legs' points. No key but a
  nap's can write to a file.
- **In the logbook in memory, a new entry drops another only when five rank above that one.** It
  goes below every total that's as high, and above the rest.

The proofs are about calls that return. Indexes and arithmetic that aren't proved safe are checked
at run time, and so is that a new berg is thick enough to hold its fish.

## What's only tested

Nothing in this section is proved.

- **Where things are.** The proofs take the berg's place and the fox's paws as they find them. Tests
  check where a cell lies once the berg has turned, and so how it weighs in the balance and whether
  it's above the water or under a paw. They also check where the coast is, that the footing is the
  first ice on the way down, and that a fox in the air finds it.
- **The ice and the fox.** Tests check how a berg is carved and its fish are placed, how fast it
  melts, and which cells a kick or a stomp takes. They check how the fox moves, when it can strike,
  and that it sleeps through a warning that comes to nothing.
- **The keys and the screen.** Tests check that the alarm and the arrows show a warning, and that
  the picture turns to match. They check the rest of the forecast, the totals, the place that the
  last card gives, the ice that settles after the end, and that the boat keeps off the land. They
  check that the forecast and the notices are drawn, and that each notice finds room near its fish
  and clear of the other words.
- **The timer and the terminal.** Tests check that the game keeps up with its timer, and how it
  tells whether the terminal has caught up, is slow or is frozen.
- **The save itself.** Tests check that an entry reaches the file just once, and that the file
  survives a kill, a power cut, a failing disk and two games at once. They check that a damaged one
  is left untouched.

The tests sail whole voyages, with random keys and with a player who plans its kicks, and they sail
expeditions to each outcome. They time a warning on the screen, with N held down too, and count its
frames on terminals that lag and freeze. test/run.stet plays the built program on a real terminal,
through a freeze and as far as an entry in the logbook.
