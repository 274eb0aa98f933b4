# Reviews

## 2027-01-07, at 2681ae3 (naps)

**No bug found.**

### What I tried
- **Naps.** 2,000 voyages with random keys, half of them first legs, each beside a twin that waited
  instead. The ice, the fox and the fish always matched, and "Zzz" could be read after each of 4,757
  naps, from 60 by 18 to 200 by 55, with and without color. In the built program: N held through a
  warning, which still lasted 2.5 s, 1,000 Ns at once, and expeditions played by napping.
- **Bergs.** The first tick of bergs 0 to 99,999, and of 60,000 others up to 4294967295. None panics.
  On 41 of the first lot, such as 3524, the first melt starts a warning at once. After an expedition
  that ends on berg 4294967295 comes berg 0.
- **The logbook,** in the built program: a file that's cut short, empty, doubled, out of order, full
  of ties or someone else's JSON; links to it and to its folders; odd values of HOME and
  XDG_STATE_HOME; and four games at once, then killed. No entry was lost or doubled, and damaged
  files were left alone. I couldn't try a read-only file, since I ran as root.
- **The terminal.** Resizing down to nothing, stopping the program in a warning, and bad arguments.

### For the owner to decide
README.md or NOTES.md names each of these, so I don't count them as bugs.
1. **A nap is often shorter than the ticket's ten seconds** (NOTES.md's open question). I tried N once
   a second for an idle, standing fox on bergs 0 to 149. A warning cut 24% of those naps short, and
   in another 7% N did nothing. On berg 2, the fourth N stops at tick 610. Rarely, the warning comes
   to nothing: on berg 14, N at tick 700 stops at 885, and no roll follows. Is that what you want?
   The other choice is a roll with no warning on the screen, which SPEC.md rules out.
2. **An expedition that can't be saved is gone for good.** Make logbook.json a link to a file in
   another folder, or leave it empty, and finish an expedition. The card says "Couldn't save to the
   logbook", but not why, and there's no way to mend the file and save again. Should there be?
3. **On a huge screen, a held key can all but stop the game.** At 480 by 135 in true color, with 30
   presses a second, a 2.5 s warning took 6 s with D held, and 19 s or more with N or an unused key
   (single runs). Up to 320 by 90 it kept time on a quiet machine. Do such screens matter?
