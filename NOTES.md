# Notes

## Open questions about the spec
None.

## Rules that must always hold
1. My dog takes the obstacles in the order of their numbers, and enters each from the side where I
   typed that number. With `--reverse` it takes them from the highest number down to 1, and goes in
   where it would have come out.
2. If I use an obstacle twice, each visit has its own entry direction.
3. If a number could belong to two obstacles, I'm told so, and no path is drawn.
4. Mirroring swaps every left and right turn, and keeps the order and the distances.
5. Between two obstacles, the path never runs through an obstacle.
6. I'm warned, once, of every wrong entrance that's near, straight ahead and in plain sight, and of
   every wrong side of a jump or a wall that has any such part. Of a tyre, only the `@` counts. The
   right entrance is never called a trap, and nor is a seesaw's far end.
7. The mirrored course has the same traps, at the same distances.
8. Output that's lost to a full disk always gives exit code 3. A message on standard error isn't
   output, so if only a complaint is lost, the exit code is still its 1 or 2.
9. My dog is never sent onto a seesaw or a long jump from the wrong end, in the map or in its
   mirror, or with `--reverse`.
10. Where a tunnel runs under a ramp, my dog leaves each by that obstacle's own other end, and the
    crossing is never an entrance or a trap.
11. A course that's walked backwards is as long as it is forwards, and so is each of its legs.
12. If my number is beside both mouths of a tunnel, my dog is never sent in at the one that's farther
    from it. With `--reverse`, rule 1 has it come out where it would have gone in.
13. My dog never runs through one obstacle while it's taking another, except where a tunnel runs
    under a ramp.
14. A way never shows two turns in a row to the same side.

## Other rules
- Jumps are `- | / \`, tunnels are `o` and ramps are `#`. A column is 0.5 m and a line is 1 m.
- A weave (`xxx`), a seesaw (`S==`) and a long jump (`L==`) follow a ramp's rules for numbers, path,
  length and traps. The last two are entered only at their letter, and a number that shows the other
  end is reported with the other misplaced numbers. Either end of a long jump can be a trap.
- Any `=`, `S` and `L` that touch are one shape, which needs just one letter, at an end.
- A tyre (`-@-`) and a wall (`-W-`) follow a jump's rules. The letter has to be the very middle of
  exactly one bar, with that bar's symbol on both sides of it. So no bar has two letters. If it's
  also off the middle of a bar that crosses there, it cuts that one into two jumps.
- A number that's within two columns and one line of two obstacles is reported, even if one is
  nearer.
- The dog crosses a jump in the middle of its bar and at right angles. It's lined up for one cell
  before and after every obstacle, and doesn't slice.
- An obstacle fills its characters' cells, and a route that goes round it turns in the middle of the
  cell off its corner. Numbers are in nobody's way, and the map's edge isn't a fence.
- A number shows a side only if its first and last characters are both nearer to the same entrance.
  Unless it's beside that end of a tunnel or a ramp, it also has to be nearer to it when counted
  along the obstacle. Any other is reported, such as one that's in line with a bar, or halfway along
  a long tunnel. A tunnel's number doesn't have to be at the mouth.
- Nearness to an entrance is measured to where the dog lines up. But a number that's within two
  columns and one line of both mouths is also reported if its first or last character is nearer to
  the `o` where the dog would come out than to the one where it would go in. A tie isn't reported.
- A trap is within 8 m, and within 30° of the way that the dog faces as it leaves an obstacle. The
  side of a tunnel or a ramp is never one.
- If a bar's middle isn't a trap, each of its characters is judged as a bar of one character. The
  nearest that passes gives the distance and gets the `!`. Of two that are equally near, it's the
  first in reading order, so in the mirror that `!` may be at the other.
- A bar can hide its own characters, so a slanted one that's seen almost edge on may be no trap.
- Traps are listed nearest first. A jump is named by its first character, whichever part tempts.
- The numbers have to run from 1, with none missing or repeated.
- Tunnels that touch are one shape, and so are ramps, and weaves. Except at a crossing, a character
  of another obstacle cuts a shape in two.
- Two obstacles that cross between characters are a mistake in the shapes, once for each place. A
  tunnel's slanted step to or from the `#` that it runs under counts. Touching at a corner doesn't.
- A crossing is `o#o` in a straight line, where the `#` is neither end of its ramp, and each `o` is
  alone or is a mouth that faces a character of that ramp next to it. The ramp has to be straight.
- Each mouth that's left facing a ramp is a mistake in the shapes, even at the ramp's end.
- A shape that has a mistake of its own isn't an obstacle yet, so nothing is reported for facing it
  or for crossing it.
- A tunnel whose two mouths meet under a ramp is refused as a closed ring.
- A crossing's `#` is the ramp's, so a number beside it is beside the ramp. But it counts in the
  tunnel's length, and when a number's place is counted along the tunnel.
- A character that's in two crossings is refused as a fork. So a tunnel needs two `o` between two
  ramps, and two tunnels that pass under side by side need two characters' room between them.
- A course is refused if another obstacle blocks a way in or out that it uses, or walls off a leg.
- Mistakes are reported a stage at a time: characters, shapes, where the numbers are, their order,
  blocked entrances, and the first leg that's walled off. `mirror` refuses the same maps as `walk`.
  `--reverse` gives the same messages for them, and only then refuses each number that's at a seesaw
  or a long jump.
- With `--reverse`, each visit keeps its typed number. Sides, turns, equal ways and traps are all
  found afresh, as the dog now runs, and traps are listed in the order of that run.
- Equally short ways are printed with `OR`: the leftmost and the rightmost. Two ways are equal if
  they differ by no more than a nanometre. If both have the same turns, those are printed once.
- Bends to the same side add up to one turn. A turn that rounds to 0° is left out. Then neighbouring
  turns to the same side are added up, and each sum is rounded once.
- A tunnel shows only what all its bends add up to. Turning straight back, as between the visits in
  `1 | 2`, is called `about`.
- The length runs from the first obstacle's entrance to the last one's exit. It's rounded once, so
  it can differ a little from the sum of the rows. There are no traps after the last obstacle.
- Mistakes are placed in the map as it was typed. With `--mirror`, traps are placed in the mirrored
  map, which is flipped between its own leftmost and rightmost characters.
- A note may be indented. Its line counts as empty ground. When it's printed, its tabs, page breaks
  and carriage returns become spaces, and other control characters are replaced. Outside a note, a
  tab is refused, and a no-break space is a space.
- There's no limit on a map's size. README.md says what a huge one costs.
