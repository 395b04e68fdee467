# Reviews

## 2027-01-08
I read the code, the World's claims and the list of guards, and called the package from another project. Against a separately written model, 60,000 random histories of 120 steps gave no wrong light and no panic. They had shared corners, overlapping walls, crowds of lamps, and positions and radii at the limits. I also measured time and memory for vast worlds, fast cameras and many ties.

### Bugs, both fixed
1. **A fast camera never let go of anything.** Shading a lit world of 32,768 x 32,768 in views of 1280 x 720, 320 or 1,280 pixels apart, took 3.2 GB. README.md says that the buffer only covers what was shaded lately. It now takes 92 or 165 MB.
2. **A vast world ran out of memory at its first lamp.** `World(524_288, 524_288)` with a lamp of radius 50 and a wall took 6.7 GB, though that size is allowed. It now takes 89 MB, and the largest world takes 118 MB.

### A gap in the claims, now closed
`set_lamp`, `set_ambient` and the three calls on walls could have mixed up other lamps' or walls' ids, and still met their claims. The code was right.

### Left to the owner, and since settled
A game now asks about its own x and y with `light_at_xy`. The owner accepted the rest as they are.

| What happens | The alternative |
|-|-|
| **A T-joint on a slanted wall can leak.** With walls (0, 10)-(100, 28) and (79, 24.22)-(79, 200), a lamp at (0, 11) lights pixel (80, 24), since the second wall's end is rounded short of the first. | Extend an end that nearly touches a wall. That would also close slits that were meant. |
| **A torch that's put on a slanted wall lights either side, or neither.** Along (0, 10)-(100, 40), one at x = 50 is dark, one at 51 lights below, and one at 53 lights above. | Let a lamp say which way it faces. |
| **A query's spot is rounded.** In README.md's example, (159.98, 100) is in front of the shut door but reads 11, and (159.96, 100) reads 177. (319.98, 100) gives none, though the world is 320 wide. | Add a query that takes a column and a row. Rounding every Point down would part corners that differ by a float's error. |
| **An id from another world isn't refused.** It removed that world's own first lamp. | Mark each world, which needs a random number or a name from the game. |
| **A lamp is swept over its whole circle.** One that covers 65,536 x 65,536 takes 630 MB, and 0.4 s whenever a door moves, for a view of 320 x 200. One that covered the largest world would need over 100 GB. | Sweep only near the view, and again as the camera moves. |
| **Walls outside the world share a few cells of the grid.** 50,000 over 8192 x 8192 take about 10 s to add to a world of 640 x 360, and 0.03 s if the world covers them. 100,000 copies of one wall take about 100 s. | An index that splits crowded cells. |
| **Queries all over a vast crowd are slow at first.** Among 200,000 lamps of radius 60 in 8192 x 8192, the first million take 17 s. | Go through the list of changed lamps less often, which may save about 40%. |
| **Long walls that all cross take time by their square.** 10,000 around one lamp take about 10 s. | Split wedges where walls cross. |

## 2027-01-08, after beams and mounts
**I found no bug.** I read the code and the claims, and called the package from another project. Against a separately written model, 100,000 random histories of 100 steps gave no wrong light, no list out of order and no panic, and pictures, queries and lists always agreed. They had lamps mounted on walls' middles, ends and joints, beams and mounts on and just off multiples of 45 degrees, crowds of lamps, and positions and radii at the limits. I also ran README.md's examples and the demo, and timed 100,000 lamps on one spot, lists among 100,000 far lamps, 690,000 short walls, and 20,000 frames of lamps coming and going.

### For the owner to decide
The worst is first. Unless a row says otherwise, the world is 320 x 200 with no ambient light, and lamps have radius 150 and color (255, 180, 90).

| What happens | The alternative |
|-|-|
| **A torch in a room's corner can light only the outside.** In a closed room from (100, 50) to (220, 150), a torch at (100, 50) is mounted toward 90, square to the top wall. It lights none of the room, and 13,278 pixels outside: (90, 60) has red 251, and (110, 60) is dark. Mounted toward 0, it lights just the room. Each corner has one such good mount and one bad, and students who snap to a grid will pick both. This is NOTES.md's second open question. | If a mount runs along one of a corner's walls, light the narrower side. Or light neither, as NOTES.md offers. |
| **A mounted torch that's rounded behind a slanted wall can light the far side.** Along (0, 10)-(1000, 310), 40 of the 99 spots at x = 1 to 99 leave the room dark. At (53, 25.9), a mount toward 90 also lights 3,058 pixels behind the wall, such as (80, 30) with red 238. One that's square to the wall lights 3. README.md gives the cure, but only warns that the room goes dark. | Count a mounted lamp that's within an eighth of a pixel of a wall as on it. |
| **Equal shares of a turn may not meet once they're rounded.** At (160, 100), 25 lamps with `Beam(14.4 * k, 14.4)` leave 86 pixels in dark seams: (155, 28) has red 0 and not 152. Eleven equal beams light 42 pixels twice. The ticket asks for this rounding. | Add a way to make a beam from its two edges. |
| **A torch on a pixel's center can show a thief behind its wall.** With a wall along x = 160.5 and a torch at (160.5, 100.5) that's mounted toward 0, (160.2, 100.5) has red 255. The rest of that column is dark. NOTES.md gives this rule. | Keep that pixel dark, like every other center on a wall. |
| **`pixels_painted` can count one lamp's pixel twice, though it hasn't moved.** Removing the wall that puts out a lamp at (160, 100) counts 55,196. If the lamp's color changes in the same frame, it counts 110,392. README.md calls these the pixels that have changed. | Count such a pixel once, or call it a count of work. |
| **Two slow cases aren't in README.md.** In the largest world, a 1920 x 1080 camera that jumps to a new place each frame takes 32 ms a frame and 900 MB, against 2 ms and 35 MB in 32,768 x 32,768. And one lamp takes 4 s to sweep 20,000 short walls in front of 20,000 long ones, though none cross. 2,000 of each take 0.08 s. | Accept them, as with the other slow cases. |
