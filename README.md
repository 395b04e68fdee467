# torchlight
Torches, flashlights, swinging doors and dark corners for a flat game world, with no graphics card. You give it walls and colored lamps. It sweeps around each lamp to find what the lamp can reach, fills that into an integer light buffer, and multiplies your scene by the result. It keeps each lamp's work, so a frame only pays for what changed, and only where the game looks.

## Start here
In your program's folder, add the package with `stet add PATH/TO/THIS/FOLDER games/torchlight`.

```stet
import games/torchlight { Color, Lamp, Point, Wall, World }

fn main() {
  var world = World(320, 200)
  world.set_ambient(Color(10, 10, 20))
  _ = world.add_lamp(Lamp { at: Point(120, 100), radius: 150, color: Color(255, 180, 90) })
  door = world.add_wall(Wall { from: Point(160, 60), to: Point(160, 140) })

  (x, y) = (180.0, 100.0)  // This is where the thief stands.
  if world.light_at_xy(x, y) is some(light) { Console.print("shut: {light.brightness()}") }

  world.set_wall(door, Wall { from: Point(160, 60), to: Point(240, 60) })
  if world.light_at_xy(x, y) is some(light) { Console.print("open: {light.brightness()}") }

  // In each frame, draw your scene as if it were fully lit, and then shade it.
  var scene = List.filled(320 * 200, u32(0xff_c0_c0_c0))
  world.shade(edit scene)
}
```
This prints `shut: 11` and `open: 145`.

A lamp with a `Beam` is a flashlight, and `lamps_at_xy` says whose light a spot is in:

```stet
import games/torchlight { Beam, Color, Lamp, Point, World }

fn main() {
  var world = World(320, 200)
  flashlight = Lamp { at: Point(120.5, 100.5), radius: 150, color: Color(255, 180, 90) }
  guard = world.add_lamp(flashlight)
  for facing in [90.0, 0.0] {
    world.set_lamp(guard, Lamp { ..flashlight, beam: Beam(facing, 60) })
    for lit in world.lamps_at_xy(160.0, 100.0) else [] {
      if lit.id == guard { Console.print("caught facing {facing}: {lit.light.brightness()}") }
    }
  }
}
```
This prints `caught facing 0: 166`.

A lamp with a `Mount` can hang exactly on a wall. The mount points out into the room:

```stet
import games/torchlight { Color, Lamp, Mount, Point, Wall, World }

fn main() {
  var world = World(320, 200)
  _ = world.add_wall(Wall { from: Point(160, 0), to: Point(160, 200) })
  torch = Lamp { at: Point(160, 100), radius: 150, color: Color(255, 180, 90), mount: Mount(180) }
  _ = world.add_lamp(torch)
  for x in [120.0, 200.0] {
    if world.light_at_xy(x, 100.0) is some(light) { Console.print("at {x}: {light.brightness()}") }
  }
}
```
This prints `at 120: 166` and `at 200: 0`.

demo/main.stet is a longer example, in which a guard's flashlight sweeps across a hiding thief, and then a door swings open and shows him to a torch on the wall. It saves six .bmp pictures in the folder that you name:

    stet build demo/main.stet -o tmp/demo && tmp/demo tmp/frames

## A World's calls
| Call | What it does |
|-|-|
| `World(width, height)` | Makes a dark world. Its buffer only covers what you've shaded lately, usually at 3 bytes a pixel. |
| `add_lamp(lamp)`, `add_wall(wall)` | Returns an id, which is never used again. It's only for this world: in another, it may name something else. |
| `set_lamp(id, lamp)`, `set_wall(id, wall)` | Moves or changes one. It fails with `Missing` if that was removed. |
| `lamp(id)`, `wall(id)`, `remove_lamp(id)`, `remove_wall(id)` | Returns it, or none if it was already removed. |
| `set_ambient(color)` | Sets the light that every pixel has, whatever the walls. |
| `light_at_xy(x, y)` | Returns the `red`, `green` and `blue` light on the pixel that holds that spot, or none outside the world. Its `brightness()` is one number, for stealth. |
| `light_at(point)` | The same for a `Point`, which has been rounded, perhaps into the next pixel: `Point(159.98, 100)` is in column 160. Ask about a player with `light_at_xy`. |
| `lamps_at_xy(x, y)` | Lists each lamp that adds anything to that spot's pixel, as a `LampLight` with its `id` and the `light` that it adds. The greatest `brightness()` is first, and in a tie, the lamp that was added earlier. Ambient light isn't listed. It's none just when `light_at_xy` is. |
| `shade(edit scene)` | Multiplies 0xAARRGGBB pixels by the light, in place. Alpha is left alone. |
| `shade_view(edit scene, view)` | The same for a scrolling camera. The `View` has to be inside the world. |
| `update()` | Counts the lamps and pixels that have changed since the light was last asked for, all over the world. Only call it for the counts, since it has to sweep lamps that are out of view. Queries and pictures are always up to date, which is why they take the world by `edit`. |

`update`'s counts are of work, so a black lamp's pixels count, though none looks any different. If a lamp's place, radius, beam and mount are unchanged, each of its pixels counts once at most: those that it gained or lost, or with a new color, all that it reached before or reaches now. Otherwise it has moved, and counts the pixels that it reached before, plus those that it reaches now.

## How the light behaves
- **Positions** are in pixels. Pixel (3, 5) has its center at (3.5, 5.5). A `Point` is rounded to the nearest sixteenth, and points that round to the same place are equal. Lamps and walls may be outside the world.
- **Give `light_at_xy` your own x and y,** with no rounding. It answers for column x rounded down and row y rounded down, just when 0 <= x < width and 0 <= y < height. Any other number gives none, however large, and so does NaN.
- **A pixel is lit** if it's inside the lamp's radius and any beam, and the line from its center to the lamp touches no wall, not even at an end. So a pixel whose center is exactly on a wall is dark from both sides. Walls may cross or overlap. A mounted lamp differs as below.
- **`Beam(facing, width)` takes degrees.** Facing 0 is toward greater x, and 90 toward greater y. The facing is any finite number, and the width is from 0 to 360. Each is rounded to the nearest sixteenth, with halves going up, and beams that round to the same are equal. `facing()` and `width()` read them back, with the facing at least 0 and under 360. A lamp with no `beam` and no `mount` shines all round.
- **A pixel is in a beam** if the direction to its center is from facing - width/2, included, round to facing + width/2, left out. A center exactly at the lamp counts as direction 0. An edge at a multiple of 45 degrees is exact, and any other is within a thousandth of a degree. Beams that meet at an edge leave no gap, and don't overlap.
- **`Mount(facing)` takes degrees,** which are rounded, refused and read back by `facing()` as a beam's are. A mounted lamp lights the half turn in front of it, as `Beam(facing, 180)` would, on a wall or not. If it has a beam too, it lights only what's in both. `set_lamp` can give, turn or take away a mount.
- **A wall that a mounted lamp is exactly on doesn't put it out,** but still hides what's behind it, and every center that's on it is dark, even the lamp's own. So a torch in a corner, or one that's mounted at an angle, lights only the room that its mount points into.
- **A mount that points exactly along a wall that its lamp is on lights one side of that line.** If the walls that the lamp is on branch off to just one side, it's that side, so a torch in a room's corner lights the room. If they branch to both or neither, it's the side of the greater angles. On a pillar's corner, point the mount away from the pillar, and not along a face.
- **A spot on a slanted wall may be rounded off that wall.** If it lands behind, the wall hides the room from the lamp, mounted or not, and the lamp may light the far side. Then split the wall in two at the lamp's own `Point`, so that it's exactly on both, or move the lamp an eighth of a pixel out into the room. A spot on a wall that runs along a row or a column stays on it.
- **Keep a lamp with no mount at least an eighth of a pixel off any wall.** Any closer, and it may be rounded onto the wall or through it. Exactly on a wall, it lights nothing.
- **To seal a joint, give both walls the same point, or let them cross.** An end that's meant to rest on the middle of a slanted wall may be rounded to just short of it, and let a few pixels' light through.
- **Light fades** as (1 - d²/r²)², from the lamp's color at its center to nothing at its radius r.
- **Lamps add up.** Light of 255 shows the scene as you drew it, and more brightens it toward white. A query can be over 255.
- **Limits.** A point's coordinate, a radius, a width or a height can be up to 1,048,576 pixels, and a world can have 16,777,216 lamps.

## Speed
These times are from four shared cores of an Intel Xeon with AVX-512, and vary by a quarter from run to run. To time your own machine, build one of the programs in bench/:

    stet build bench/stealth.stet -o tmp/stealth && tmp/stealth

**bench/stealth.stet** plays a level of 4096 x 4096 pixels with about 8,000 walls. In each frame 64 lanterns move, 32 doors swing, 256 of 512 torches flicker, and the game makes 200 queries and shades a scrolling 1920 x 1080 view. The package takes about 0.7 ms a frame, or 1.5 to 2 ms on one core. Calling `update` adds about 1 ms. The whole program peaks at 27 MB, of which 8 MB is its own scene.

**bench/main.stet** has randomly placed walls. These are milliseconds for a frame, including a picture of up to 1920 x 1080.

| World | Walls | Lamps | Every lamp moves | Every lamp flickers | Ten doors swing | Nothing changes |
|-|-:|-|-:|-:|-:|-:|
| 640 x 360 | 200 | 16 of radius 120 | 0.13 | 0.06 | 0.14 | 0.04 |
| 1920 x 1080 | 1,000 | 100 of radius 250 | 1.4 | 0.6 | 1.1 | 0.3 |
| 4096 x 4096 | 50,000 | 2,000 of radius 100 | 2.2 | 0.5 | 0.4 | 0.3 |

What a frame pays for:
- **A lamp is swept when it's in view,** or when queries keep asking about it. One whose color changes isn't swept again.
- **A beam or a mount that changes** is swept and counted like a move. In bench/main.stet, turning beams of 350 degrees costs about what moving the lamps does, and in the three worlds above, beams of 60 cost a half to two thirds of that.
- **A lamp that has just changed** is added on top of the buffer as the picture is shaded. If it's the same in the next picture, it goes into the buffer, and is then only painted where the camera uncovers new ground.
- **Ground that the camera comes back to** may have left the buffer. It's painted again from the lamps' kept spans, with no new sweep, and that doesn't count as a redraw.
- **A wall that changes** has the lamps in range swept again. Those in the buffer only paint the pixels that they gain or lose.
- **A query** reads the buffer, or asks each lamp in range, whichever is less work. A few a frame cost about what their lists do, however many lamps there are, and whatever changes. Among 64 lamps or more, those that stay the same while queries keep asking about them go into the buffer, even out of view.
- **A list of a spot's lamps** always asks each lamp in range, which takes about 0.15 µs among three. It's no slower with 100,000 more far away, inside the world or outside it.
- **A world of over a billion pixels** finds nearby lamps and walls more slowly, to save memory. In the largest world, bench/stealth.stet's level takes about three times as long, and 200 MB.
- **Mounts** cost the narrowest loops 2 to 3%, even in a game that has none.
- **Sweeping and shading use every core.** Set `STET_CORES=1` to keep them on one. The answers are the same.

The slow cases:
- **A lamp that covers a vast world.** It's swept over its whole circle, however little is in view. That takes about 0.1 s and 150 MB for each billion pixels of the world that it covers, again whenever a wall in range changes. Use `set_ambient` for daylight.
- **Tens of thousands of walls outside the world,** or all in one spot. Adding 50,000 outside takes about 10 s, so make the world as large as the level.
- **The first queries all over a vast crowd of lamps.** Among 200,000 of radius 60 in 8192 x 8192, the first million take about 6 s.
- **A camera that jumps to a new place in every frame of a vast world.** In the largest world, a 1920 x 1080 view then takes 32 ms a frame and 900 MB, against 2 ms and 35 MB in 32,768 x 32,768.
- **Lamps that only move in every other frame, or a view that's shaded in two halves.** Either is over three times slower, since the lamps keep going into the buffer and coming out. 100 of radius 250 take 2 ms a frame, and not 0.6.
- **A door that swings, among a great many lamps that were never in view.** A 640 x 360 frame takes 0.17 ms with 100,000 of them far away and 2.7 ms with a million, against 0.04 ms with none.
- **Tens of thousands of short walls in front of as many long ones.** One lamp takes 4 s to sweep 20,000 of each, and 0.08 s for 2,000.
- **Thousands of long walls that all cross around one lamp.** 2,000 of those take 0.2 s, and 10,000 take up to 10 s. bench/odd.stet times that kind of load, and other unusual ones.

## What's proved, and what's tested
`stet prove --thorough` checks the proofs, which takes about four minutes the first time. They hold for every call that returns, whatever was added, moved, removed or shown before it.

**Proved of a World's own calls:**
- **Each pixel gets exactly its light.** That's the ambient light, plus the faded color of each lamp that reaches the pixel's center, counted once. A lamp reaches a center that's inside its radius, any beam and any mount's half turn, if no wall touches the line between them. So it adds nothing behind a wall or outside its beam. The wall that a lamp is mounted on has the next three rules instead.
- **A mounted lamp's own wall takes no light from the side that the mount points into,** unless the mount points along another wall, and this one changes which side of that is lit. That it also shines round a wall's end or a pillar's corner is only tested.
- **A torch on a corner of just two walls lights the inside as if they weren't there, and nothing else,** if it's mounted into the corner or along either wall. That a mount along a wall shines at all anywhere else is only tested.
- **A lamp that's mounted part way along a wall never lights both sides.** One on a corner that two walls share never lights both its inside and its outside. Any light is on the side that the mount points into. If the mount points exactly along a wall, it's on the side that the lamp's walls branch to, or on that of the greater angles if they branch to both or neither.
- **No lamp lights a center that's on a wall,** unless that wall has no length and the lamp is mounted on it.
- **A query gives its pixel's exact light.** For any two floats, `light_at_xy` answers for the pixel that holds them, and gives none only if they aren't in the world. `light_at` does the same for a `Point`.
- **A picture multiplies each pixel of its view by that light.** A channel becomes channel × light / 255, to the nearest level and at most 255, and alpha is kept. So queries agree with the picture, before it or after.
- **A spot's list has each lamp that adds anything, once, with just what it adds,** and no other. They're in order of `brightness()`, and then of adding. With the ambient light, they add up to the light that the picture uses.
- **Beams that meet edge to edge to make a full turn give exactly the light of no beam,** on lamps that are otherwise alike. They have to meet once they're rounded: 24 beams of 15 degrees do, but 25 of 14.4 leave dark seams.
- **No light slips through a corner that two walls share.** Even a line that only grazes a wall's end is stopped, unless the lamp is mounted on that end.
- **Removing a lamp takes away exactly what it gave.** The light depends only on the lamps, walls and ambient color that are there now.
- **Adding, setting or removing a lamp or a wall changes just that one.** Setting fails just when it has been removed. Queries, pictures and `update` change none of them.
- **The fading curve** gives the lamp's whole color at its center and nothing from its radius on, and never gets brighter further out along either axis.

Those cover the tuned code all the way down: the grids, the joining of walls, the sweep, the floats that mark edges and fill the curve's tables, and a tile's carries.

**Where the proofs stop:**
- They start from points, beams and mounts that are already rounded. A lamp or a wall's end that's rounded off a slanted wall isn't on that wall, so light may get to its other side.
- They use the code's own directions for a beam's edges and for a mount (`start`, `spread` and `has_turned` in beam.stet, and `front` and `ray` in mount.stet). That those are at the angles you asked for is only tested, though for every angle that there can be. They also use its test of which side a wall branches to (`has_branch` in mount.stet).
- They use the code's own integer curve (`loss`, `strength` and `faded` in lamp.stet). That it's within about one level of (1 - d²/r²)² is only tested.
- They take on trust Stet's standard library, and that work on several cores gives what a plain loop would.
- They don't rule out a panic, or running out of memory. The only limit on memory that's proved is on the number of cells in the grids that find nearby lamps and walls.

**Only tested,** mostly against a slow version that checks every pixel against every wall (model.tests):
- That only affected lamps are redrawn, and only where their light changed. The proofs show that no needed work is skipped, and not that none is wasted.
- `update`'s counts, `brightness()`, the rounding and refusing of a `Point`, a `Beam` or a `Mount`, and that an id is never used again.
- That a few queries a frame do no more for a changing lamp than lists do. test/crowds.stet times that at full size.
- That the buffer lets go of ground that's out of view, however the camera moves, and that no memory is kept for where lamps and walls have been. slow/travel.stet measures that at full size.
- That calls within the limits return, and don't panic.

**Checked at run time, with a panic:** the limits above, and that a view is inside the world and its scene has its size. `Point.of(x, y)`, `Beam.of(facing, width)` and `Mount.of(facing)` return none instead of panicking.

`stet add` reports 8 calls of `panic`, about 150 unproved guards and 2 loops that may not end, since it doesn't use the claims. Both loops are proved to end. Four of the panics are limits. The other four check the package's own books, as that no pixel of the buffer goes below zero, and most of the guards check an index or a sum.

## Where things are
| Files | What they do |
|-|-|
| torchlight.stet | Has the World, which notes changes and counts them. |
| lighting.stet, changes.stet, queries.stet, crowds.stet, pictures.stet | Decide what to sweep and paint, and answer queries. |
| sweep.stet, shadow.stet, hood.stet | Find a lamp's wedges of light. |
| spans.stet, outline.stet, stencil.stet | Mark the ends of their spans, and fill those as runs of bits. |
| lamp.stet, glow.stet, layers.stet | Have the fading curve, and get a lamp's light ready to paint. |
| buffer.stet, band.stet, tile.stet | Keep the light buffer. |
| shading.stet, light.stet | Multiply a scene by the light. |
| grid.stet, level.stet, wall_index.stet, runs.stet | Find nearby lamps and walls. |
| geometry.stet, beam.stet, mount.stet, rect.stet | Have the points, walls, beams, mounts and rectangles. |
| sight.stet | Says which walls come between a lamp and a point, and what else a lamp asks of them. |
| plain.stet, promises.stet, probe.stet | Say what the light should be, for the claims. Start here to review the proofs. |
| proved.stet | Has the spec's rules, as laws about several calls. |
| test/, slow/ | Have scripts that check time and memory at full size. |
| ledger.stet, proofs/ | Have the inner claims' terms, and the lemmas. |
