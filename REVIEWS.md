# Reviews

## 2027-01-07, at af62ceb
One small bug, in the README's advice. I found none in the race's rules, the paces or saving.

### Bug: stopping as soon as the head is under The Wall's bush can scorch the snake
- **Input.** On The Wall, tap after this many ticks, which is always on the beat: `j` at 0, 9, 18,
  27, 35 and 42, `k` at 50, 61 and 71, `l` at 80, 93, 107, 119, 133, 146, 159 and 172, and `j` at 185
  and 193. After 200 ticks (14.00s at Full) the head is under the bush, at 55% heat. Stop tapping.
- **Right answer.** The snake cools. README.md says "To cool off, stop tapping as soon as your head
  is under a bush", and warns only against stopping later.
- **What it did.** The snake slipped back, lay down with its head just in the sun, and was scorched
  at 18.41s. It did warn "You're lying on hot sand. Tap!" from 14.70s, and the slip is as SPEC.md
  says. With one more `j`, at 200, it cools to 0%.
- **How often.** The advice failed 2 of 400 simulated players who kept to the beat on The Wall, and
  none of 400 on each of the other three courses that have a bush.

### For the owner to decide
Each of these is as README.md or NOTES.md allows, and I saw each in the built game.
1. **A best can be lost with no warning.** With `--bests nodir/f`, arrive and press `q` during "Shade
   at last!". The game exits with 0, and never says "Not saved". Results of five rows don't either.
2. **A failed save isn't tried again until the next best.** After "Not saved", make the folder, run a
   slower race and quit. Those results show "Your best" with no warning, and nothing is saved.
3. **A race of mixed paces is no best, and the game never says so.** With a best of 24.29s, race `j`
   on 5 with a few ticks at Steady. The results show "This run 20.02s" above "Your best 24.29s". The
   pause's notice offers the change without its cost.
4. **Pausing is free, though slowing down isn't.** Pausing for a second before every tap took a
   minute, and was saved as a best of 20.02s at Full.
5. **A key that arrives as Esc ends a paused race at once.** Alt-b does, which some terminals send
   for Option-Left. So does a Left whose bytes come 80 ms apart, as they might on a poor connection.

### What I tried
All but the simulated players was in the built game, on a pseudo-terminal.
- **Paces.** The ticket's cases 1, 3, 4 and 5, Left once a race is over, and a change just before
  the finish.
- **The file.** Links to it, a dangling link, a linked home, no home and odd names. A folder, a
  device, a pipe and a file cut short. A file that's deleted, damaged, replaced or moved during a
  race. Two games at once, and a kill as the snake arrives. No saved best was lost.
- **The terminal.** 5,000 random keys with resizes from 0×0 to 300×90, a held key, a paste, signals,
  a suspension, and no terminal at all. Nothing panicked, and ticks keep time at 480×130.
