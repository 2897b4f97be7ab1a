# Notes

## Rules that must always hold
1. Only the segments that touch the ground gain heat, and none does in the shade.
2. Only the segments that touch the ground leave tracks, and no track is ever lost.
3. My snake never gains or loses a segment, and some of it is always on the ground.
4. I slip exactly when my planted segments grip less than the slope beneath them demands. Otherwise
   what's planted stays where I put it.
5. My tap plants the head, and the patch passes down to the tail without changing.
6. A race ends only when I reach the far shade or get too hot, and then I see my whole trail.
7. Every course can be crossed, and its rival can be beaten.
8. The same taps in the same ticks give the same race, trail, tallies and advice, at any pace, with
   or without a ghost. Changing the pace moves nothing.
9. A best is a whole crossing that I really raced, on that course at that pace, and its ghost repeats
   it exactly.
10. A saved best is never lost or made slower, whenever the game is stopped.
11. A paused race stands still until I go on.
12. When I quit by `q` or Ctrl-C, every best is saved, or I'm told that it isn't.

## Other rules that a player would notice
SPEC.md and README.md give the rest.

### The race
- The clock starts at the first tap. A tap takes effect at the next tick, and ends a pause.
- A tap while the head is down is early, and keeps it down for that key's length from then.
- A slide reaches its top speed at a lack of four units of grip.
- The rival plays by the same rules, on sand of its own, and runs the same race every time.

### The keys and the list of courses
- Capitals work as small letters do.
- Esc and a different key within 50 ms are read as that key with Alt, so neither does anything.
- In the list, `j` and `k` move as the arrows do, and Space starts as Enter does.
- The first course comes again after the last, in the list and from the results.
- The demonstration has no ghost, and changing the pace doesn't restart it.

### Bests
- The results of a race of mixed paces show the best at the pace that it ended at.
- A save fails if the file has been damaged since the game opened, or if another game keeps it
  locked for three seconds, during which the screen stands still. The file is left as it is, and no
  folder is ever made for it.
- An empty file is a damaged one.
- An open game doesn't pick up the bests that another saves, so it can say "Your best yet!" of a
  time that the other has beaten.
- A saved best is raced again when it's read. So the courses and the rules of a race don't change
  unless a ticket says what becomes of the saved bests.

### The screens
- Where markers meet, mine hides the rival's, and both hide the ghost's. A marker on the horizon
  stays in view where its dune is too high or too low to be seen.
- The band marks descents of 11 and 12 as it does climbs. While it shows that mark in a race, the
  last row explains it, in place of the three contacts.
- In a sky of one or two rows, the dunes and bushes are drawn low enough to leave sky above them.
- On the snake and the sand, only the head on the beat is green. The bushes, the band under `j`, the
  gauges and the text have greens of their own.
- In 256 or all colors, sand and clean tracks keep more red than green even in the snake's shadow.
- A lifted segment reddens by way of pink. With 16 colors, it turns red at half heat.
- A terminal that's too short loses the sky first, and then the snake's tail. Its results lose the
  dunes first, then the legend (with "Mixed paces"), the advice and the keys (with "Not saved"), and
  only then a trail, the player's last.
- A notice is written in the sky, or with no sky over the map of the course, and never on the sand.
