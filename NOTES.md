# Notes

## Open questions
- Does a mount point "exactly along" a wall that ends at the lamp and runs straight behind it? It's taken not to, since that wall parts nothing in the half turn, and the ticket's "as today" only fits a wall that's ahead. So a torch on a room's corner that points straight away from one wall lights its whole half turn, outside. The alternative is to light just the side that the other wall branches to.

## Rules that must always hold
1. A lamp adds nothing to a pixel whose center is behind a wall.
2. Light never slips through a corner that two walls share.
3. A pixel that a lamp can see gets that lamp's light exactly once, fading with distance. There are no seams or bright lines.
4. Removing a lamp subtracts exactly what it added. The light depends on the walls and lamps that are there now, and never on how they got there.
5. A query about any spot in the world gives exactly the light that the picture uses for the pixel holding that spot. For `light_at`, the spot is where its Point was rounded to.
6. Only lamps affected by a change are redrawn. Painting ground again from kept spans when the camera returns isn't a redraw.
7. A lamp adds nothing outside its beam. The rules above hold for lamps with beams, which see only what's in the beam.
8. Lamps that differ only in their beams, which meet edge to edge to make one full turn, give exactly the light of one such lamp with no beam.
9. The lights that are listed for a spot, and the ambient light, add up to exactly the light that the picture uses there.
10. A mounted lamp adds nothing outside the half turn in front of it, and a wall that it's exactly on doesn't put it out. The rules above hold for mounted lamps, so pictures, queries and lists agree about them, and they never light both sides of a wall, or shine through their own.
11. Mounts make no difference to the light of a lamp that has none, on a wall or off it.
12. A few queries a frame cost about what their lists do, however many lamps there are, and whether doors or lamps move.
13. A long game doesn't keep paying for ground that its lamps or its walls have left.

## Other rules
- A wall whose two ends are the same point is allowed, and stops only the ray that passes exactly through it. It stops nothing from a lamp that's mounted on it.
- `brightness()` weighs red, green and blue as 77, 150 and 29 in 256, and rounds down. It includes the ambient light.
- A query answers for the whole pixel, so where a wall cuts through a pixel, every spot in it gets the light of the side that its center is on.
- A removed lamp's pixels count in the next update's `pixels_painted`, but it isn't one of the `lamps_redrawn`.
- An update's counts cover the whole world, though only the pixels that have been shown lately are really painted.
- The buffer lets go of ground that the camera left some pictures ago, however fast it moves. Eight cameras of any size can take turns and lose nothing.
- A beam's width is checked before it's rounded, so -0.01 and 360.01 are refused. A half goes toward the greater number, so a facing of -1/32 becomes 0.
- Any change to a lamp's rounded beam or mount counts as a move in `update`, even one that lights the same pixels, such as turning a beam of width 360.
- A wall that changes inside a lamp's radius counts that lamp in `lamps_swept`, even if the wall is outside the beam or behind the mount.
- A wall that touches a lamp with no mount touches the tip of its beam, so the lamp lights nothing, whichever way it faces.
- A mounted lamp's own wall stops a ray that runs along it, as any wall that's seen end on does. So centers that are on that wall stay dark, even on the half turn's included edge, or exactly at the lamp. That goes for a wall that ends at the lamp too.
- A pillar's corner can't be told from a room's. So a torch there that's mounted along one face lights the pillar's inside.
- A wall branches off to a side of a mount's line at any angle, even backward. One that crosses the line at the lamp branches to both sides, and one of no length to neither.
- A spot's lamps are ordered by the whole number that `brightness()` gives for each one's own light, so different colors can tie.
