# Notes

## Open questions about the spec
- **How does a tap say how long its contact is?** A terminal doesn't report when a key is released,
  so there's a key for each of three lengths.
- **What if the player stops tapping?** A snake can't hover, so after about a second its head drops
  and it lies down until the next tap. That's the only contact that a tap doesn't start.
- **Which slope counts when the planted segments are on different ones?** The steepest. If a
  climb and a descent are equally steep, it's the one under the segment that's nearest the head.
- **Can it slip on the way down a dune?** Yes, by the same rule, and it then slides forward.
- **Must it be playable in fewer than 80 columns?** It runs, but lines are cut off at the right. The
  heat gauge loses its number below about 75 columns and is gone at 51, and a bar that's cut off
  looks fuller than it is. The other choice is to stack the gauges, at the cost of two rows.
- **Must it be playable with no color?** It runs, and the beat gauge stands in for the green head.
  But all tracks look alike, and rusty sand looks like any other. Those would need their own glyphs.

## Rules that must always hold
1. Only the segments that touch the ground gain heat, and none does in the shade.
2. Only the segments that touch the ground leave tracks, and no track is ever lost.
3. My snake never gains or loses a segment, and some of it is always on the ground.
4. I slip exactly when my planted segments grip less than the slope beneath them demands. Otherwise
   what's planted stays where I put it.
5. My tap plants the head, and the patch passes down to the tail without changing.
6. A race ends only when I reach the far shade or get too hot, and then I see my whole trail.
7. Every course can be crossed, and its rival can be beaten.

## Other rules that a player would notice
- A tick is 70 ms, and a tap takes effect at the next one. If there are two, the later one counts.
- The clock starts at the first tap. A tap also ends a pause.
- The beat is the fifth to seventh tick of a swing. The head lies down after the fourteenth.
- A tap while the head is down is early, and keeps it down for that key's length from then.
- A tap on the beat adds one to the flow, up to four, and a miss takes two away. Lying down or
  sliding backward loses all of it.
- A rest with the head in the shade isn't a missed beat, wherever the tail lies. One with the head
  in the sun is.
- A planted segment heats faster while the snake slides, and on rusty sand.
- The greater the lack of grip, the faster the slide, up to a column a tick at a lack of four.
- The rival plays by the same rules, on sand of its own, and runs the same race every time.
- Only a faster arrival replaces a best time. Bests last until the program ends, and nothing is saved.
- In the list of courses, `j` and `k` move as the arrows do, and Space starts as Enter does.
- A terminal that's too short loses the sky first, and then the snake's tail. Its results lose the
  dunes first, then the legend, the advice and the keys, and only then a trail, the player's last.
- A notice is written in the sky, or with no sky over the map of the course, and never on the sand.
