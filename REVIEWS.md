# Reviews

## 2027-01-07, at 2681ae3 (naps)

**No bug found.**

### What I tried
- **Naps.** 2,000 voyages with random keys, half of them first legs, each beside a twin that waited
  instead. The ice, the fox and the fish always matched, and "Zzz" could be read after each of 4,757
  naps, from 60 by 18 to 200 by 55, with and without color. In the built program: N held through a
  warning, which still lasted 2.5 s, 1,000 Ns at once, and expeditions played by napping.
- **Bergs.** The first tick of bergs 0 to 99,999, and of 60,000 others up to 4294967295. None panics.
  On 41 of the first lot, such as 3524, the first melt starts a warning at once. After an expedition
  that ends on berg 4294967295 comes berg 0.
- **The logbook,** in the built program: a file that's cut short, empty, doubled, out of order, full
  of ties or someone else's JSON; links to it and to its folders; odd values of HOME and
  XDG_STATE_HOME; and four games at once, then killed. No entry was lost or doubled, and damaged
  files were left alone. I couldn't try a read-only file, since I ran as root.
- **The terminal.** Resizing down to nothing, stopping the program in a warning, and bad arguments.

### For the owner to decide
README.md or NOTES.md names each of these, so I don't count them as bugs.
1. **A nap is often shorter than the ticket's ten seconds** (NOTES.md's open question). I tried N once
   a second for an idle, standing fox on bergs 0 to 149. A warning cut 24% of those naps short, and
   in another 7% N did nothing. On berg 2, the fourth N stops at tick 610. Rarely, the warning comes
   to nothing: on berg 14, N at tick 700 stops at 885, and no roll follows. Is that what you want?
   The other choice is a roll with no warning on the screen, which SPEC.md rules out.
2. **An expedition that can't be saved is gone for good.** Make logbook.json a link to a file in
   another folder, or leave it empty, and finish an expedition. The card says "Couldn't save to the
   logbook", but not why, and there's no way to mend the file and save again. Should there be?
3. **On a huge screen, a held key can all but stop the game.** At 480 by 135 in true color, with 30
   presses a second, a 2.5 s warning took 6 s with D held, and 19 s or more with N or an unused key
   (single runs). Up to 320 by 90 it kept time on a quiet machine. Do such screens matter?

## 2027-01-07, at 293ec6d (the fox, the picture and the terminal)

**Two bugs, both only in what's drawn.** Neither changes a score or the logbook.

### Bugs
1. **Near the shore, the rescue boat sails through the land and stops inside it.**
   - Input: run `tmp/main 4` at 80 by 24. Press Enter, then N nine times, and hold D until the card
     comes. The fox swims for the coast, and its warmth runs out just short of it. Berg 58 does the
     same, and color makes no difference.
   - Right answer: the boat comes over the water and floats there. It's a boat, and the card says "A
     boat scoops up one very cold fox."
   - What it did: the boat came from inland, through the rock, and stopped under the lighthouse with
     its whole hull in the land. The fox hopped over the coast to get in, and there they stayed.
2. **The notices of fish that are caught close together are written over each other.**
   - Input: sail berg 0 with the tests' planning player, and look at tick 1,029, at 80 by 24. It has
     just caught a herring and a salmon, five ticks apart.
   - Right answer: "+1 herring" and "+3 salmon" can both be read, since they say what was scored.
   - What it did: it showed "+3 salmonng". On berg 9 at tick 309, "+5 golden cod" hides "+3 salmon"
     altogether, so 8 points look like 5. That player gets a garbled or hidden notice on 15 of bergs
     0 to 149.

### What I tried
- **The fox.** 10,000 voyages with random held keys and about 149,000 blows. It never stuck in the
  air or on a wall, or moved over five cells in a tick. After each fall into the sea with over two
  thirds of its warmth, swimming got it back on the ice. No roll lasted over 105 ticks.
- **The picture.** On bergs 0 to 99,999, each fish starts under the water, in view and in its own
  cell. On 10,000 of them, the title card hid none, from 80 by 24 to about 230 by 80. Drawing 1,000
  voyages and their endings at random sizes didn't panic.
- **A logbook that can't be written,** which the last review couldn't try. I ran the built program
  without root's right to ignore file modes: a read-only or unreadable file, a read-only or closed
  folder, and a write that fails partway. Each time the card said so, and the file was untouched.
- **The terminal.** 22 odd key sequences, such as function keys, a paste and bad UTF-8; TERM unset
  or dumb; four signals; and closing the terminal. Two minutes of mashed keys kept it under 5 MB.

### For the owner to decide
README.md says that showing the warning and keeping up with the timer are only tested. I tried both.
1. **The voyage goes on while the terminal is frozen, so a warning can be missed.** I set sail on
   berg 11, and after 3 s stopped reading the terminal for 8 s, as a stalled connection would. The
   warning then showed for under a tenth of a second before "ROLLING!" With output stopped for 4 s
   around berg 2's first kick, it never showed. Does rule 2 cover that? The game could pause itself.
2. **A slow connection slows the game, even at 80 by 24.** A warning in true color sends about 270
   KB a second. Its 2.5 s took 5.4 s at 125 KB a second (1 Mbit), and 11 s at 60 KB. NO_COLOR sends
   a tenth as much. README.md names only huge screens as slow. Does play over such a link matter?
