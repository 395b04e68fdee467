# Notes

## Rules that must always hold
1. A lamp adds nothing to a pixel whose center is behind a wall, outside its beam, or outside the half turn in front of its mount.
2. Light never slips through a corner that two walls share.
3. A pixel that a lamp can see gets that lamp's light exactly once, fading with distance. There are no seams or bright lines, so lamps that differ only in their beams, which meet edge to edge to make one full turn, give exactly the light of one such lamp with no beam.
4. A wall that a mounted lamp is exactly on doesn't put it out. The lamp never shines through that wall, or lights both its sides.
5. Removing a lamp subtracts exactly what it added. The light depends on the walls and lamps that are there now, and never on how they got there.
6. A query about any spot in the world gives exactly the light that the picture uses for the pixel holding that spot. So do the lights that are listed for the spot, added to the ambient light. For `light_at`, the spot is where its Point was rounded to.
7. Only lamps affected by a change are redrawn. Painting ground again from kept spans when the camera returns isn't a redraw.
8. A few queries a frame cost about what their lists do, however many lamps there are, and whether doors or lamps move.
9. A long game doesn't keep paying for ground that its lamps or its walls have left.

## Other rules
- A wall whose two ends are the same point is allowed, and stops only the ray that passes exactly through it. It stops nothing from a lamp that's mounted on it.
- A mounted lamp's own wall stops a ray that runs along it, as any wall that's seen end on does, even on the half turn's included edge. That goes for a wall that ends at the lamp too.
- A mount that points straight away from a wall's end isn't along that wall. So a torch on a room's corner that points straight away from one wall lights its whole half turn, outside.
- A wall branches off to a side of a mount's line at any angle, even backward. One that crosses the line at the lamp branches to both sides, and one of no length to neither.
- A beam's width is checked before it's rounded, so -0.01 and 360.01 are refused.
- `brightness()` weighs red, green and blue as 77, 150 and 29 in 256, and rounds down, so lamps of different colors can tie in a spot's list. A query's brightness includes the ambient light.
- A removed lamp's pixels count in the next update's `pixels_painted`, but it isn't one of the `lamps_redrawn`.
- A wall that changes inside a lamp's radius counts that lamp in `lamps_swept`, even if the wall is outside the beam or behind the mount.
- The buffer only lets go of ground some pictures after the camera has left it, so eight cameras of any size can take turns and lose nothing.
