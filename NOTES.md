# Notes

## Open questions
- **What does a lamp that stands exactly on a wall light?** The spec doesn't say. It lights nothing, since a wall has no thickness, and the lamp would otherwise shine into the rooms on both sides.
- **Is a pixel whose center is exactly on a wall behind it?** We say yes, so it's dark from both sides. So is a pixel whose line to the lamp only grazes a wall's end, which is what seals a corner.
- **Is an end that rests on the middle of a slanted wall a shared corner?** We say no, so it's only sealed if it still touches once it's rounded.

REVIEWS.md has an example of the last, and some slow cases for the owner to weigh.

## Rules that must always hold
1. A lamp adds nothing to a pixel whose center is behind a wall.
2. Light never slips through a corner that two walls share.
3. A pixel that a lamp can see gets that lamp's light exactly once, fading with distance. There are no seams or bright lines.
4. Removing a lamp subtracts exactly what it added. The light depends on the walls and lamps that are there now, and never on how they got there.
5. A query about any spot in the world gives exactly the light that the picture uses for the pixel holding that spot. For `light_at`, the spot is where its Point was rounded to.
6. Only lamps affected by a change are redrawn.

## Other rules
- A wall whose two ends are the same point is allowed, and stops only the ray that passes exactly through it.
- `brightness()` weighs red, green and blue as 77, 150 and 29 in 256, and rounds down. It includes the ambient light.
- A query answers for the whole pixel, so a spot that's less than a pixel from a wall may get the light of the other side.
- A removed lamp's pixels count in the next update's `pixels_painted`, but it isn't one of the `lamps_redrawn`.
- An update's counts cover the whole world, though only the pixels that have been shown lately are really painted.
- The buffer lets go of ground that the camera left some pictures ago, however fast it moves. Eight cameras of any size can take turns and lose nothing. If the camera comes back, that ground is painted again from the lamps' kept spans, with no new sweep. We don't count that as a redraw under rule 6.
