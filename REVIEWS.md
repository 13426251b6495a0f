# Reviews

Nothing below is open. Bugs 2 and 3 are fixed, and so are the tunnel that's cut at a ramp, the
slanted obstacles that cross and the slanted mouth that was no trap. The owner settled the rest with
no change, and README.md describes it.

## 2027-01-09, at 19ac4ad

Two bugs, both in how a leg goes round things, and neither large. Nothing was found in the order,
the sides, the traps, `--mirror` or `--reverse`.

What was tried, on the built program:
- 31,000 generated courses with every kind of obstacle, curved tunnels and crossings, against a
  separate model written from README.md and NOTES.md: sides, lengths, each leg's net turn and traps.
  Each was mirrored too, and 19,000 were walked backwards. All agreed.
- 478,000 maps of cramped scraps. None crashed, each mirror matched, and each refusal was the same
  with `-rm`.
- 250,000 courses with and without spare obstacles, which found the bugs below.
- Empty, Latin-1, CR LF and doubled maps, odd characters in notes, huge numbers, a link, a pipe, the
  program piped into itself, closed streams, a full disk and a file size limit.
- A crowded 50 m ring with a leg that's walled off, which took 0.04 s.

### Bug 1: a spare obstacle that's in nobody's way shortens a leg, and can change the way round

`walk` on this map gives the leg from 1 as `6.9 m  left 7°, right 214°`, round the south of jump 2:

    2 /
     /       | 1
             |

Add one jump with no number, well away from that path:

     |

    2 /
     /       | 1
             |

Now it's `6.4 m  right 40°, left 193°`, round the north.

Both maps should get the same leg. README.md calls it the shortest run that goes round everything
else, and the new jump doesn't touch the first route. If the 6.4 m route is allowed, it's open on the
first map too. If it isn't allowed, since NOTES.md has a route turn off the corner of what it goes
round, then the second answer is wrong. Taking spare obstacles away made some leg longer in about
2% of the generated courses, by up to 0.8 m.

### Bug 2: one turn is printed as two to the same side

                                           |
                                           |
                                         2 |
                                           |
                         ##





    \
     \ 1
      \

`walk` gives the leg from 1 as `24.5 m  right 186°, right 21°`. It should be one turn, of about
`right 207°`, since NOTES.md says that bends to the same side add up to one turn, and the report
shows nothing between these two. It's rare: 33 of the 250,000 courses had it.

### Known gaps, for the owner to decide

README.md or NOTES.md allows each of these, but they could hurt a user.

- **A tunnel that bends just after a ramp is cut in two, with no warning.** This is walked as a
  straight `tunnel 3.0 m`, and the dog comes out at the bend, right beside the ramp. The piece on the
  other side is taken as a spare tunnel, though its mouth is against the ramp.

         o
         o
      ######
         oooooo 1

- **Slanted obstacles can run through each other.** This is walked as `seesaw 6.7 m`, straight
  through the ramp, and a weave is too. Drawn upright, they're refused. NOTES.md allows it, but
  README.md says that nothing but a tunnel passes under anything.

      1
       S    #
        =  #
         =#
         #=
        #  =
       #    =

- **`--reverse` refuses any course that uses a seesaw or a long jump,** such as examples/klass3.txt.
  The ticket asks for no such refusal. It's the open question in NOTES.md.
- **A note inside a map adds a metre of ground.** Notes are printed above the drawing, so three
  lines of notes between two jumps move them 3 m apart with little to show why.

## 2027-01-09, at fa18a4f

A second review, which looked where the one above didn't. One new bug: a tunnel can be entered at
the wrong end, with no warning. The two bugs above are still open.

What was tried, on the built program:
- Each place beside both ends of a generated curved tunnel, 208,000 in all. Those where the nearer
  mouth was in doubt were walked, which found the bug below.
- 251,000 legs, forwards and backwards, against a separate model: every turn, not just their sum,
  the real length of each backward leg, and the order of 36,000 `OR`s. All agreed.
- 38,000 courses turned upside down, and moved onto dotted ground with CR LF. All kept their walks.
- 145,000 drawings, none of which hid a typed character. On those with one leg, each entrance that's
  ahead was also checked along the direct line of sight. The misses that were looked at were all
  hidden or blocked as README.md describes.
- Thirty odd command lines and file names, pipes that don't block, a 1.6 MB file that isn't a map,
  and a newcomer's ways to draw things, such as a jump with wings or a dashed bar.

### Bug 3: a number that touches one mouth of a tunnel can send the dog in at the other

`walk` on this map:

      1o      2 |
    o  o
    o  o
     oo

The 1 touches the right-hand mouth, 0.5 m from its `o`, and is 1.4 m from the left-hand one's. So the
dog should go in on the right: `tunnel 6.7 m, right 180°`, and then `6.9 m` to jump 2. That's what
`o1` in place of `1o` gives. Rule 1 of NOTES.md has the dog enter where the number is typed, and
README.md says "by the entrance that's nearer to the number". Refusing the number as unclear would
be fair too.

The program sends the dog in on the left, and out past the 1: `tunnel 6.7 m, left 180°`, and then
`5.1 m`. It exits with 0. `--mirror` and `--reverse` have the wrong end too.

It isn't only a U. Here the 1 touches the mouth that faces south, but the dog enters from `W`, at the
other one:

     ooo
    o   o
    o oo
    o1

It happened at 1.6% of the places that are beside both ends of a tunnel. README.md calls the nearer
entrance proved, but its claim measures to where the dog lines up, and not to the mouth. The claim
about a number at one end leaves out a number that's beside both.

### More known gaps, for the owner to decide

- **A slanted tunnel mouth that's right beside a ramp is no trap.** After 1, only the ramp is listed,
  though the mouth is 3.8 m ahead and faces the dog. It counts as blocked, since the ramp touches its
  corner. Move the ramp one column to the right, and both are listed.

                ######
      1 |       o
                 o
                  o

      2 |

- **The path can leave the ring.** Here the dog runs above the first line, outside the dotted ground.
  NOTES.md says that the edge isn't a fence. A fence that's drawn with `-` and `|` does hold the dog,
  but it's taken as four jumps, and reported as traps.

      ......|.........
      1 |...|....2 |..
      ......|.........
      ......|.........
      ......|.........
