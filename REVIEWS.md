# Reviews

## 2027-01-08
I read the code, the World's claims and the list of guards, and called the package from another project. Against a separately written model, 60,000 random histories of 120 steps gave no wrong light and no panic. They had shared corners, overlapping walls, crowds of lamps, and positions and radii at the limits. I also measured time and memory for vast worlds, fast cameras and many ties.

### Bugs, both fixed
1. **A fast camera never let go of anything.** Shading a lit world of 32,768 x 32,768 in views of 1280 x 720, 320 or 1,280 pixels apart, took 3.2 GB. README.md says that the buffer only covers what was shaded lately. It now takes 92 or 165 MB.
2. **A vast world ran out of memory at its first lamp.** `World(524_288, 524_288)` with a lamp of radius 50 and a wall took 6.7 GB, though that size is allowed. It now takes 89 MB, and the largest world takes 118 MB.

### A gap in the claims, now closed
`set_lamp`, `set_ambient` and the three calls on walls could have mixed up other lamps' or walls' ids, and still met their claims. The code was right.

### Left to the owner, and since settled
A game now asks about its own x and y with `light_at_xy`. The owner accepted the rest as they are.

| What happens | The alternative |
|-|-|
| **A T-joint on a slanted wall can leak.** With walls (0, 10)-(100, 28) and (79, 24.22)-(79, 200), a lamp at (0, 11) lights pixel (80, 24), since the second wall's end is rounded short of the first. | Extend an end that nearly touches a wall. That would also close slits that were meant. |
| **A torch that's put on a slanted wall lights either side, or neither.** Along (0, 10)-(100, 40), one at x = 50 is dark, one at 51 lights below, and one at 53 lights above. | Let a lamp say which way it faces. |
| **A query's spot is rounded.** In README.md's example, (159.98, 100) is in front of the shut door but reads 11, and (159.96, 100) reads 177. (319.98, 100) gives none, though the world is 320 wide. | Add a query that takes a column and a row. Rounding every Point down would part corners that differ by a float's error. |
| **An id from another world isn't refused.** It removed that world's own first lamp. | Mark each world, which needs a random number or a name from the game. |
| **A lamp is swept over its whole circle.** One that covers 65,536 x 65,536 takes 630 MB, and 0.4 s whenever a door moves, for a view of 320 x 200. One that covered the largest world would need over 100 GB. | Sweep only near the view, and again as the camera moves. |
| **Walls outside the world share a few cells of the grid.** 50,000 over 8192 x 8192 take about 10 s to add to a world of 640 x 360, and 0.03 s if the world covers them. 100,000 copies of one wall take about 100 s. | An index that splits crowded cells. |
| **Queries all over a vast crowd are slow at first.** Among 200,000 lamps of radius 60 in 8192 x 8192, the first million take 17 s. | Go through the list of changed lamps less often, which may save about 40%. |
| **Long walls that all cross take time by their square.** 10,000 around one lamp take about 10 s. | Split wedges where walls cross. |

## 2027-01-08, after beams and mounts
**I found no bug.** I read the code and the claims, and called the package from another project. Against a separately written model, 100,000 random histories of 100 steps gave no wrong light, no list out of order and no panic, and pictures, queries and lists always agreed. They had lamps mounted on walls' middles, ends and joints, beams and mounts on and just off multiples of 45 degrees, crowds of lamps, and positions and radii at the limits. I also ran README.md's examples and the demo, and timed 100,000 lamps on one spot, lists among 100,000 far lamps, 690,000 short walls, and 20,000 frames of lamps coming and going.

### For the owner to decide
The worst is first. Unless a row says otherwise, the world is 320 x 200 with no ambient light, and lamps have radius 150 and color (255, 180, 90).

| What happens | The alternative |
|-|-|
| **A torch in a room's corner can light only the outside.** In a closed room from (100, 50) to (220, 150), a torch at (100, 50) is mounted toward 90, square to the top wall. It lights none of the room, and 13,278 pixels outside: (90, 60) has red 251, and (110, 60) is dark. Mounted toward 0, it lights just the room. Each corner has one such good mount and one bad, and students who snap to a grid will pick both. This is NOTES.md's second open question. | If a mount runs along one of a corner's walls, light the narrower side. Or light neither, as NOTES.md offers. |
| **A mounted torch that's rounded behind a slanted wall can light the far side.** Along (0, 10)-(1000, 310), 40 of the 99 spots at x = 1 to 99 leave the room dark. At (53, 25.9), a mount toward 90 also lights 3,058 pixels behind the wall, such as (80, 30) with red 238. One that's square to the wall lights 3. README.md gives the cure, but only warns that the room goes dark. | Count a mounted lamp that's within an eighth of a pixel of a wall as on it. |
| **Equal shares of a turn may not meet once they're rounded.** At (160, 100), 25 lamps with `Beam(14.4 * k, 14.4)` leave 86 pixels in dark seams: (155, 28) has red 0 and not 152. Eleven equal beams light 42 pixels twice. The ticket asks for this rounding. | Add a way to make a beam from its two edges. |
| **A torch on a pixel's center can show a thief behind its wall.** With a wall along x = 160.5 and a torch at (160.5, 100.5) that's mounted toward 0, (160.2, 100.5) has red 255. The rest of that column is dark. NOTES.md gives this rule. | Keep that pixel dark, like every other center on a wall. |
| **`pixels_painted` can count one lamp's pixel twice, though it hasn't moved.** Removing the wall that puts out a lamp at (160, 100) counts 55,196. If the lamp's color changes in the same frame, it counts 110,392. README.md calls these the pixels that have changed. | Count such a pixel once, or call it a count of work. |
| **Two slow cases aren't in README.md.** In the largest world, a 1920 x 1080 camera that jumps to a new place each frame takes 32 ms a frame and 900 MB, against 2 ms and 35 MB in 32,768 x 32,768. And one lamp takes 4 s to sweep 20,000 short walls in front of 20,000 long ones, though none cross. 2,000 of each take 0.08 s. | Accept them, as with the other slow cases. |

## 2027-01-08, long games and other targets
**I found one bug, in speed, and no wrong light.** I read the code, and called the package from another project:
- 1,200 random histories of 3,000 steps, in worlds up to the largest, with up to ten cameras, crowds that come and go, and copies of a World that are saved and restored. None panicked, and pictures, queries and lists agreed. The half with no beams or mounts also matched a separately written model.
- 3,000 histories of `update`'s lamps redrawn and pixels, against a count of every pixel. They differ only by the double count that's listed above.
- Twelve shorter histories as JavaScript, as WebAssembly and in parallel, which gave the same answers. A web page and a released program that import the package both build, and the page showed the right light.
- 16,777,216 white lamps on one pixel, over 2^32 ids from one world, and facings up to the largest float.
- Times and memory for half an hour of play, split screens, sliding walls and a million walls of terrain.

### Bug
1. **A 64th lamp makes queries hundreds of times slower, if something near them keeps changing.**
   - **Input.** In `World(8192, 8192)`, lamp k of 64 is at (3776 + 10k, 3996), with radius 4000 and color (255, 180, 90). The lamps never change. In each frame f of 3,600, which is a minute of play, the only wall is set to run from (4096, 4096) to (4156, 4096 + f % 60). The game then makes ten calls of `light_at_xy`, the nth of the whole run at (3096 + 37n % 2000, 3096 + 101n % 1999), and shades a view of 640 x 360 at (0, 0), which no lamp reaches.
   - **The right answer.** It should take about 0.2 s. README.md says that a query "reads the buffer, or asks each lamp in range, whichever is less work", and only warns of hundreds of lamps. Asking each lamp, by `lamps_at_xy` in place of `light_at_xy`, gives the same total of red in 0.2 s and 13 MB. With 63 lamps, `light_at_xy` takes 0.15 s.
   - **What it did.** It took 95 s and 171 MB, which is 26 ms a frame. Leaving out the pictures makes little difference. With radius 2000 it took 24 s, and with 1000 it took 3.8 s, against 0.15 s for 63 lamps. Lamps that move do the same: 64 of radius 4096, among 8,000 short walls in 4096 x 4096, take 9 ms for a frame of ten queries, and 63 take 0.3 ms.

### For the owner to decide
The worst is first.

| What happens | The alternative |
|-|-|
| **Memory grows as a swarm of lamps travels.** In 32,768 x 32,768, 1,000 lamps of radius 30 stay within 100 x 100 pixels, and follow a 640 x 360 camera that moves by (7, 3) a frame and bounces off the edges. That takes 44 MB after 2,000 frames, 110 MB after 20,000, and 421 MB after 108,000, which is half an hour. Jiggling in one place for 20,000 frames takes 38 MB. | Give back the memory for places that lamps have left. |
| **Changing lamps less often, or splitting the screen, is over three times slower.** 100 lamps of radius 250 that move each frame in a 1920 x 1080 view take 0.6 ms a frame. They take 2 ms if they only move in every other frame, or if the same view is shaded as a top and a bottom half. | Keep a lamp that has changed on top of the buffer for more than one picture. |
| **A wall that slides along another slows the game as it goes.** Eight walls of 16 pixels slide by up to 0.3 a frame along a floor of 32-pixel walls, under 16 lamps. A frame goes from 0.2 ms to about 0.7 ms over 4,000 frames, and stays there. With 32 such walls it reaches 0.6 ms, but stays at 0.2 ms if they're a sixteenth of a pixel off the floor. | Accept it, and name it in README.md. |
| **A frame with a swinging door pays for lamps that were never in view.** With a million of them far away, a 640 x 360 frame takes 2.7 ms, against 0.04 ms with none. With 100,000 it takes 0.17 ms. | The same. |
| **`update` counts a black lamp's pixels, though none change.** Adding one that covers `World(8, 8)` gives 1 lamp redrawn and 64 pixels painted. | Call these counts of work, as the last review suggests. |

### Since settled
The slow queries are fixed, and so are the corner torch, the torch on a pixel's center and the double count from the review before. Memory no longer grows as lamps travel, and a wall that slides along another no longer slows the game. The owner accepted the rest, and README.md names them.
