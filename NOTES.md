# Notes

## Open questions about the spec
SPEC.md is a brief, and came with no map from the club. These answers are ours, so please check them.
- **What do the club's maps look like?** We chose `- | / \` for jumps, `o` for tunnels and `#` for
  ramps, with a column of 0.5 m and a line of 1 m.
- **When could a number belong to two obstacles?** When both are within two columns and one line of
  it, even if one is nearer. We'd rather ask than guess.
- **What are "nearby" and "straight ahead"?** Within 8 m, and within 30° of the way that the dog
  faces as it leaves an obstacle.
- **Which way does the dog turn when both ways are equally long?** Both are reported. A symmetric
  map is its own mirror image, so choosing one would break rule 4.

## Rules that must always hold
1. My dog takes the obstacles in the order of their numbers, and enters each from the side where I
   typed that number.
2. If I use an obstacle twice, each visit has its own entry direction.
3. If a number could belong to two obstacles, I'm told so, and no path is drawn.
4. Mirroring swaps every left and right turn, and keeps the order and the distances.
5. Between two obstacles, the path never runs through an obstacle.
6. I'm warned of every wrong entrance that's near, straight ahead and in plain sight, and the right
   entrance is never called a trap.
