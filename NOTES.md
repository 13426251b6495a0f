# Notes

## Rules that must always hold
1. My dog takes the obstacles in the order of their numbers, and enters each from the side where I
   typed that number, even if I use an obstacle twice. If my number is beside both mouths of a
   tunnel, my dog is never sent in at the one that's farther from it.
2. With `--reverse`, my dog instead takes them from the highest number down to 1, and goes in where
   it would have come out. The course is as long as it is forwards, and so is each of its legs.
3. My dog is never sent onto a seesaw or a long jump from the wrong end, whatever the options.
4. If a number could belong to two obstacles, I'm told so, and no path is drawn.
5. My dog never runs through an obstacle, either between two others or while it's taking another.
   The one exception is a tunnel that runs under a ramp. There my dog leaves each by that obstacle's
   own other end, and the place where they meet is never an entrance or a trap.
6. I'm warned, once, of every wrong entrance that's near, straight ahead and in plain sight, and of
   every wrong side of a jump or a wall that has any such part. Of a tyre, only the `@` counts. The
   right entrance is never called a trap, and nor is a seesaw's far end.
7. Mirroring swaps every left and right turn. It keeps the order, the distances and the traps, and
   how far off each trap is.
8. A way never shows two turns in a row to the same side.
9. Output that's lost to a full disk always gives exit code 3. A message on standard error isn't
   output, so if only a complaint is lost, the exit code is still its 1 or 2.

## Other rules

### Text
- A note may be indented. When it's printed, its tabs, page breaks and carriage returns become
  spaces, and other control characters are replaced.
- Outside a note, a tab is refused, and a no-break space is a space.

### Shapes
- Tunnels that touch are one shape, and so are ramps, and weaves. So are any `=`, `S` and `L` that
  touch, and that shape needs just one letter, at an end.
- Except at a crossing, a character of another obstacle cuts a shape in two.
- An `@` or a `W` has to be the middle of exactly one bar, with that bar's symbol on both sides of
  it. So no bar has two letters. If it's also off the middle of a second bar that runs through it,
  it cuts that one into two jumps.
- A shape that has a mistake of its own isn't an obstacle yet. So a bent ramp joins no tunnel, and
  nothing is reported for facing such a shape or for clashing with it.
- A character that's in two crossings is reported as a fork. So a tunnel needs two `o` between two
  ramps, and two tunnels that pass under side by side need two characters' room between them.
- A tunnel whose two mouths meet under a ramp is refused as a closed ring.
- A clash is reported once for each place. A tunnel's slanted step to or from the `#` that it runs
  under can clash with a third obstacle. Touching at a corner isn't a clash.

### Numbers
- A number shows a side only if it passes each of these checks. Any other is reported, such as one
  that's in line with a bar, or halfway along a long tunnel. It doesn't have to be at a mouth.
  - Its first and last characters are both nearer to where the dog lines up on that side than to
    where it lines up on the other.
  - For anything that's run from end to end, it's beside that end, or it's nearer to that end when
    counted along the obstacle.
  - If it's beside both ends, none of its characters is nearer to the character where the dog would
    come out than to the one where it would go in. A tie passes.
- A crossing's `#` is the ramp's, so a number beside it is beside the ramp. But it counts in the
  tunnel's length, and when a number's place is counted along the tunnel.

### The path
- The dog takes a jump, a tyre or a wall in the middle of its bar and at right angles, and doesn't
  slice.
- An obstacle fills its characters' cells, and a route that goes round it turns in the middle of the
  cell off its corner. Numbers are in nobody's way.
- Two ways are equally short if they differ by no more than a nanometre. If both have the same
  turns, those are printed once.
- Bends to the same side add up to one turn. A turn that rounds to 0° is left out. Then neighbouring
  turns to the same side are added up, and each sum is rounded once.
- A tunnel shows only what all its bends add up to. Turning straight back, as between the visits in
  `1 | 2`, is called `about`.
- The length runs from the first obstacle's entrance to the last one's exit. It's rounded once, so
  it can differ a little from the sum of the rows.

### Traps
- Either end of a weave or a long jump can be a trap. The side of anything that's run from end to
  end is never one.
- If a bar's middle isn't a trap, each of its characters is judged as a bar of one character. Of two
  that pass and are equally near, the first in reading order gets the `!`, so in the mirror that `!`
  may be at the other.
- A bar can hide its own characters, so a slanted one that's seen almost edge on may be no trap.
- Traps are listed in the order of the run, and nearest first after each obstacle. A bar is named by
  its first character, whichever part tempts.
- With `--mirror`, traps are placed in the mirrored map, which is flipped between its own leftmost
  and rightmost characters.

### Mistakes
- A course is refused if another obstacle blocks a way in or out that it uses, or walls off a leg.
- Mistakes are placed in the map as it was typed, and are reported a stage at a time:
  1. the characters
  2. the shapes, including each mouth that's left facing a ramp, even at the ramp's end, and each
     clash
  3. where the numbers are, including each that shows the wrong end of a seesaw or a long jump
  4. the order of the numbers
  5. blocked entrances
  6. the first leg that's walled off
  7. with `--reverse`, each number that's at a seesaw or a long jump
