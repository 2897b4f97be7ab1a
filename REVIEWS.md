# Reviews

## 2027-01-07, at af62ceb
One small bug, in the README's advice. I found none in the race's rules, the paces or saving.

### Bug: stopping as soon as the head is under The Wall's bush can scorch the snake
- **Input.** On The Wall, tap after this many ticks, which is always on the beat: `j` at 0, 9, 18,
  27, 35 and 42, `k` at 50, 61 and 71, `l` at 80, 93, 107, 119, 133, 146, 159 and 172, and `j` at 185
  and 193. After 200 ticks (14.00s at Full) the head is under the bush, at 55% heat. Stop tapping.
- **Right answer.** The snake cools. README.md says "To cool off, stop tapping as soon as your head
  is under a bush", and warns only against stopping later.
- **What it did.** The snake slipped back, lay down with its head just in the sun, and was scorched
  at 18.41s. It did warn "You're lying on hot sand. Tap!" from 14.70s, and the slip is as SPEC.md
  says. With one more `j`, at 200, it cools to 0%.
- **How often.** The advice failed 2 of 400 simulated players who kept to the beat on The Wall, and
  none of 400 on each of the other three courses that have a bush.

### For the owner to decide
Each of these is as README.md or NOTES.md allows, and I saw each in the built game.
1. **A best can be lost with no warning.** With `--bests nodir/f`, arrive and press `q` during "Shade
   at last!". The game exits with 0, and never says "Not saved". Results of five rows don't either.
2. **A failed save isn't tried again until the next best.** After "Not saved", make the folder, run a
   slower race and quit. Those results show "Your best" with no warning, and nothing is saved.
3. **A race of mixed paces is no best, and the game never says so.** With a best of 24.29s, race `j`
   on 5 with a few ticks at Steady. The results show "This run 20.02s" above "Your best 24.29s". The
   pause's notice offers the change without its cost.
4. **Pausing is free, though slowing down isn't.** Pausing for a second before every tap took a
   minute, and was saved as a best of 20.02s at Full.
5. **A key that arrives as Esc ends a paused race at once.** Alt-b does, which some terminals send
   for Option-Left. So does a Left whose bytes come 80 ms apart, as they might on a poor connection.

### What I tried
All but the simulated players was in the built game, on a pseudo-terminal.
- **Paces.** The ticket's cases 1, 3, 4 and 5, Left once a race is over, and a change just before
  the finish.
- **The file.** Links to it, a dangling link, a linked home, no home and odd names. A folder, a
  device, a pipe and a file cut short. A file that's deleted, damaged, replaced or moved during a
  race. Two games at once, and a kill as the snake arrives. No saved best was lost.
- **The terminal.** 5,000 random keys with resizes from 0×0 to 300×90, a held key, a paste, signals,
  a suspension, and no terminal at all. Nothing panicked, and ticks keep time at 480×130.

## 2027-01-07, a second look, at 6047b90
Two small bugs, in the results' advice and in 256 colors. Nothing panicked, and no saved best was
lost. The code is the same as at af62ceb, so the review above still stands. "`j` on 5" means tapping
`j` whenever the head has swung for five ticks.

### Bug 1: the results tell a player to do what they already did, and miss the real mistake
- **Input.** On The Wall, tap on 7, the end of the green: `j` at ticks 0, 9, 18, 27 and 36, and then
  `l` every 14 ticks from 45 to 241. Rest under the bush, and tap `l` every 14 ticks from 331 on.
  The change to `l` comes on level sand, before the first climb.
- **Right answer.** To tap `l` earlier in the green on the `l!` stretch, as README.md says. On 6, the
  same plan never slips, and takes 36.82s.
- **What it did.** It arrived in 42.91s, having slipped for 3.85s, and said "Grip takes two strides
  to build, so change to k or l before a climb." Changing sooner doesn't help: with `l` from the
  first tap, it still slips, and is scorched at 18.90s.
- **Likewise.** On Morning Ripples, race `j` on 3, as a beginner who rushes might. It's scorched,
  with 97 early taps and a rhythm of 0%, and is told "Use j wherever it holds, and rest under any
  bush." It used only `j`, and there's no bush on the way. It needed "You're rushing", since `j` on
  5 arrives in 20.02s.

### Bug 2: in 256 colors, tracks on the beat can be olive green
- **Input.** With `TERM=xterm-256color` and no `COLORTERM`, climb The Wall with `l` on 6, and then go
  on to the results.
- **Right answer.** Brown tracks. README.md says that taps on the beat leave those, and makes an
  exception only for 16 colors. NOTES.md says that on the snake and the sand, only the head on the
  beat is green.
- **What it did.** The tracks on the steep climb were color 58, which is (95, 95, 0). So was every
  on-beat dot in the results, there and on Morning Ripples, while the legend's sample was tan. Gentle
  climbs in the results were pale green too (186 and 187), and the bushes on the horizon were gray.
  The three kinds of track could still be told apart.

### For the owner to decide
1. **A slow connection slows the race, and it's still called Full.** In full color the game sends
   about 240 KB a second at 80×24, and 590 KB at 200×50. Through 1 Mbit/s, eight real seconds put
   4.55s and 3.01s on the clock, so the second was slower than Slow. README.md doesn't mention this.
2. **"To go faster, tap early in the green" can be slower.** The middle of the green often beats its
   start. On Morning Ripples, `k` on 6 takes 22.89s and gets that advice, and `k` on 5 takes 23.45s.
   On The Wall, following the band with no rest arrives in 30.38s on 6, and is scorched on 5.

### What I tried
All of it was in the built game, on a pseudo-terminal. I chose the taps with a copy of the rules in
Python, which agreed with the game on every race that I compared.
- **A save while another game holds the lock.** After a short wait, both bests are kept, even with
  `q`, Ctrl-C, SIGTERM or a closed terminal during the wait. After three seconds it says "Not
  saved". A lock that's left by a killed game does no harm.
- **The file.** A full or failing disk gives "Not saved", and leaves no litter. A private file stays
  private, a name of 255 bytes works, and a best of 70 minutes opens at once and can be beaten.
- **Colors, by eye.** The list, a race with a ghost and the results, in 16, 256 and all colors.
- **The results.** The advice after nine kinds of race, a dead heat, and a tie with the best.
- **Starting.** Eight settings of `TERM`, `NO_COLOR`, odd values of `HOME`, and wrong arguments.
