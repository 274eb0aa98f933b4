# Stay on the Iceberg

A game for the terminal. A fox is adrift on a melting iceberg, with seven old fish frozen into its
underside. Kick ledges off to make the berg roll, stay on top as it turns, and dig out the fish
that come up. The voyage ends at the shore within two minutes, or sooner with a soggy rescue.

    stet build
    tmp/main        # a random berg
    tmp/main 2      # berg number 2, which is a good one to learn on

It's best at 80 by 24 or larger, with 256 colors or more. With fewer, or with NO_COLOR, it's drawn
in plain characters.

## Playing

| Key | What it does |
|-|-|
| ← → or A D | Run or swim. Hold it against a wall to climb |
| ↑, W or Space | Jump |
| X or K | Kick off the glowing ledge |
| ↓ or S | Stomp a crack straight down. A few in one place split the berg |
| P or Esc | Pause |
| Enter | Set sail, or go on to the next berg |
| R | Start this berg again, when it's paused or over |
| Q | Quit |

- The side that you kick tends to rise, and a narrow berg rolls more readily than a wide one. The
  bottom right corner says what a kick would do, and whether it would sink any fish.
- When the balance gauge fills, you get two and a half seconds of warning. Head for the rising side.
- Get near a fish that's above the water to dig it out, or kick it loose. A herring (green) scores
  1, a salmon (pink) 3 and the golden cod 5. Don't dawdle, since they melt out too.
- When the berg splits, you keep the piece beneath the fox, however small. Mind where you stomp.
- The boat comes if the fox's warmth runs out in the sea, or there's too little ice to carry it.

## What's proved

For every tick and every move of a voyage:

- Ice is only ever lost.
- The berg's attitude changes only in a roll, and a roll starts only after 50 ticks of warning in
  that same direction. Showing the warning, and turning the picture to match, are only tested.
- The berg turns only the way that the balance calculation gives for the ice that's left. The
  calculation itself is only tested, against a textbook version.
- When ice is lost and there's ice beneath the fox, what's kept is exactly one connected piece, with
  a cell from beneath the fox in it. Finding the cells beneath the fox, and choosing the largest
  piece when there are several or none, are only tested.
- A fish is caught only above the water, and once it's caught or lost it stays so. Placing it
  against the water, the fox's reach and adding up the score are only tested.
- A voyage is over within 2,400 ticks, and then nothing changes it.

The rest is only tested: melting, the fox's movement, kicks, which ending comes, the keys and the
screen. The tests sail whole voyages, with random keys and with a player who plans its kicks, and
test/run.stet plays the built program on a terminal. Indexes and arithmetic that aren't proved safe
are checked at run time.
