# Reviews

## 2027-01-08
I read the code, the World's claims and the list of guards, and called the package from another project. Against a separately written model, 60,000 random histories of 120 steps gave no wrong light and no panic. They had shared corners, overlapping walls, crowds of lamps, and positions and radii at the limits. I also measured time and memory for vast worlds, fast cameras and many ties.

### Bugs, both fixed
1. **A fast camera never let go of anything.** Shading a lit world of 32,768 x 32,768 in views of 1280 x 720, 320 or 1,280 pixels apart, took 3.2 GB. README.md says that the buffer only covers what was shaded lately. It now takes 92 or 165 MB.
2. **A vast world ran out of memory at its first lamp.** `World(524_288, 524_288)` with a lamp of radius 50 and a wall took 6.7 GB, though that size is allowed. It now takes 89 MB, and the largest world takes 118 MB.

### A gap in the claims, now closed
`set_lamp`, `set_ambient` and the three calls on walls could have mixed up other lamps' or walls' ids, and still met their claims. The code was right.

### Left to the owner, and since settled
A game now asks about its own x and y with `light_at_xy`. The owner accepted the rest as they are.

| What happens | The alternative |
|-|-|
| **A T-joint on a slanted wall can leak.** With walls (0, 10)-(100, 28) and (79, 24.22)-(79, 200), a lamp at (0, 11) lights pixel (80, 24), since the second wall's end is rounded short of the first. | Extend an end that nearly touches a wall. That would also close slits that were meant. |
| **A torch that's put on a slanted wall lights either side, or neither.** Along (0, 10)-(100, 40), one at x = 50 is dark, one at 51 lights below, and one at 53 lights above. | Let a lamp say which way it faces. |
| **A query's spot is rounded.** In README.md's example, (159.98, 100) is in front of the shut door but reads 11, and (159.96, 100) reads 177. (319.98, 100) gives none, though the world is 320 wide. | Add a query that takes a column and a row. Rounding every Point down would part corners that differ by a float's error. |
| **An id from another world isn't refused.** It removed that world's own first lamp. | Mark each world, which needs a random number or a name from the game. |
| **A lamp is swept over its whole circle.** One that covers 65,536 x 65,536 takes 630 MB, and 0.4 s whenever a door moves, for a view of 320 x 200. One that covered the largest world would need over 100 GB. | Sweep only near the view, and again as the camera moves. |
| **Walls outside the world share a few cells of the grid.** 50,000 over 8192 x 8192 take about 10 s to add to a world of 640 x 360, and 0.03 s if the world covers them. 100,000 copies of one wall take about 100 s. | An index that splits crowded cells. |
| **Queries all over a vast crowd are slow at first.** Among 200,000 lamps of radius 60 in 8192 x 8192, the first million take 17 s. | Go through the list of changed lamps less often, which may save about 40%. |
| **Long walls that all cross take time by their square.** 10,000 around one lamp take about 10 s. | Split wedges where walls cross. |
