# torchlight
This package gives a flat game world torches, flashlights, swinging doors and dark corners, with no graphics card. You give it walls and colored lamps. It shades your scene with hard shadows, and tells your game how brightly any spot is lit. It keeps each lamp's work, so a frame only pays for what has changed.

## Light and shade a scene
In your program's folder, add the package with `stet add PATH/TO/THIS/FOLDER games/torchlight`. This program puts a door between a lamp and a thief, swings it open, and shades a gray scene.

```stet
import games/torchlight { Color, Lamp, Point, Wall, World }

fn main() {
  var world = World(320, 200)
  world.set_ambient(Color(10, 10, 20))
  _ = world.add_lamp(Lamp { at: Point(120, 100), radius: 150, color: Color(255, 180, 90) })
  door = world.add_wall(Wall { from: Point(160, 60), to: Point(160, 140) })

  (x, y) = (180.0, 100.0)  // This is where the thief stands.
  if world.light_at_xy(x, y) is some(light) { Console.print("shut: {light.brightness()}") }

  world.set_wall(door, Wall { from: Point(160, 60), to: Point(240, 60) })
  if world.light_at_xy(x, y) is some(light) { Console.print("open: {light.brightness()}") }

  // In each frame, draw your scene as if it were fully lit, and then shade it.
  var scene = List.filled(320 * 200, u32(0xff_c0_c0_c0))
  world.shade(edit scene)
  Console.print("his pixel: {scene[100 * 320 + 180].hex(8)}")
}
```
It prints:

    shut: 11
    open: 145
    his pixel: ff8e663e

A scene is a list of 0xAARRGGBB pixels, row by row. Light of 255 shows a pixel as you drew it, less darkens it, and more brightens it toward white. The ambient light is on every pixel, whatever the walls.

In each frame, move your lamps and doors with `set_lamp` and `set_wall`, ask about your players with `light_at_xy`, and call `shade`. If the camera scrolls, call `shade_view` with a `View` of the part that it shows. Queries and pictures are always up to date, which is why the world is a `var`.

demo/main.stet is a longer example, with a guard's flashlight and a torch on a wall. This command saves its six pictures:

    stet build demo/main.stet -o tmp/demo && tmp/demo tmp/frames

## What's proved, and what's only tested
These are proved for every call that returns, whatever was added, moved, removed or shown before it:
- **Each pixel gets exactly its light.** That's the ambient light, plus the faded color of each lamp that reaches the pixel's center, counted once. A lamp adds nothing behind a wall, outside its beam or behind its mount.
- **No light slips through a corner that two walls share.**
- **Removing a lamp takes away exactly what it gave.** The light depends only on what's in the world now.
- **Queries agree with the picture.** A query gives the very light that its pixel is multiplied by. A spot's list has each lamp that adds anything, once and in order, with just what it adds.
- **Beams that meet edge to edge to make a full turn give exactly the light of no beam,** on lamps that are otherwise alike.
- **A lamp that's mounted part way along a wall never lights both sides.** A torch that's mounted into a corner of just two walls lights the inside, and nothing else.
- **Adding, setting or removing a lamp or a wall changes just that one.** Queries, pictures and `update` change none of them.

These are only tested, mostly against a slow version that checks every pixel against every wall:
- Only the lamps that a change affects are redrawn, and `update` counts that work rightly.
- Points, beams and mounts are rounded or refused as this page says, and edges are at the angles that you asked for.
- The fading is within about one level of its formula, and `brightness()` weighs the colors rightly.
- An id is never used again.
- A few queries a frame cost about what their lists do, and no memory is kept for ground that the camera, the lamps and the walls have left.
- Calls within the limits return, and don't panic.

That's enough to start with. The rest of this page has the finer rules by subject, then the speed, and then notes for reviewers.

## Worlds, lamps and walls
| Call | What it does |
|-|-|
| `World(width, height)` | It makes a dark world. Lamps and walls may be outside it. |
| `add_lamp(lamp)`, `add_wall(wall)` | Each returns an id, which is never used again. Don't use it with another world, where it may name something else. |
| `set_lamp(id, lamp)`, `set_wall(id, wall)` | Each moves or changes one, and fails with `Missing` if that was removed. |
| `lamp(id)`, `wall(id)`, `remove_lamp(id)`, `remove_wall(id)` | Each returns the lamp or the wall, or none if it was already removed. |

- Positions are in pixels, and pixel (3, 5) has its center at (3.5, 5.5). A `Point` is rounded to the nearest sixteenth, and points that round to the same place are equal.
- A lamp lights a pixel if its center is inside the radius, and the line from there to the lamp touches no wall, not even at an end. So a center that's exactly on a wall is dark from both sides. Walls may cross or overlap.
- Light fades as (1 - d²/r²)², from the lamp's color at its center to nothing at its radius r. Lamps add up, so the light can be over 255.
- Shading multiplies each channel by light / 255, to the nearest level and at most 255. It leaves alpha alone.
- **Keep a lamp with no mount at least an eighth of a pixel off any wall.** Any closer, and it may be rounded onto the wall or through it. Exactly on a wall, it lights nothing, even with a beam.
- **To seal a joint, give both walls the same point, or let them cross.** An end that's meant to rest on the middle of a slanted wall may be rounded to just short of it, and let a few pixels' light through.
- A coordinate, a radius, a width or a height can be up to 1,048,576 pixels, and a world can have 16,777,216 lamps. A view has to be inside the world, and a scene has to be its view's size. Going past any of these panics. `Point.of`, `Beam.of` and `Mount.of` return none instead.

## Queries
- `light_at_xy(x, y)` returns the `red`, `green` and `blue` light on the whole pixel that holds the spot, even if a wall cuts through that pixel. It answers just when 0 <= x < width and 0 <= y < height. Any other number gives none, and so does NaN.
- `light_at(point)` does the same for a `Point`, which may have been rounded into the next pixel: `Point(159.98, 100)` is in column 160. **So ask about a player with `light_at_xy`,** and don't round his x and y.
- `lamps_at_xy(x, y)` lists each lamp that adds anything to that pixel, as a `LampLight` with its `id` and the `light` that it adds. The greatest `brightness()` is first, and in a tie, the lamp that was added earlier. The ambient light isn't listed. It returns none just when `light_at_xy` does.

## Beams
A lamp with a `Beam` is a flashlight. This program prints `caught facing 0: 166`.

```stet
import games/torchlight { Beam, Color, Lamp, Point, World }

fn main() {
  var world = World(320, 200)
  flashlight = Lamp { at: Point(120.5, 100.5), radius: 150, color: Color(255, 180, 90) }
  guard = world.add_lamp(flashlight)
  for facing in [90.0, 0.0] {
    world.set_lamp(guard, Lamp { ..flashlight, beam: Beam(facing, 60) })
    for lit in world.lamps_at_xy(160.0, 100.0) else [] {
      if lit.id == guard { Console.print("caught facing {facing}: {lit.light.brightness()}") }
    }
  }
}
```
- `Beam(facing, width)` takes degrees. Facing 0 is toward greater x, and 90 is toward greater y. The facing is any finite number, and the width is from 0 to 360.
- Each is rounded to the nearest sixteenth, with halves going toward the greater number, and beams that round to the same are equal. `facing()` and `width()` read them back, with the facing at least 0 and under 360.
- A pixel is in the beam if the direction to its center is from facing - width/2, included, round to facing + width/2, left out. A center exactly at the lamp counts as direction 0. An edge at a multiple of 45 degrees is exact, and any other is within a thousandth of a degree.
- Beams that meet at an edge leave no gap, and don't overlap. **They have to meet once they're rounded:** 24 beams of 15 degrees do, but 25 of 14.4 leave dark seams.

## Mounts
A lamp with a `Mount` can hang exactly on a wall, with the mount pointing out into the room. This program prints `at 120: 166` and `at 200: 0`.

```stet
import games/torchlight { Color, Lamp, Mount, Point, Wall, World }

fn main() {
  var world = World(320, 200)
  _ = world.add_wall(Wall { from: Point(160, 0), to: Point(160, 200) })
  torch = Lamp { at: Point(160, 100), radius: 150, color: Color(255, 180, 90), mount: Mount(180) }
  _ = world.add_lamp(torch)
  for x in [120.0, 200.0] {
    if world.light_at_xy(x, 100.0) is some(light) { Console.print("at {x}: {light.brightness()}") }
  }
}
```
- `Mount(facing)` takes degrees, which are rounded, refused and read back as a beam's facing is. The lamp lights the half turn in front of it, as `Beam(facing, 180)` would, on a wall or not. If it has a beam too, it lights only what's in both.
- A wall that the lamp is exactly on doesn't put it out, but still hides what's behind it. Every center on that wall is dark, even the lamp's own. So a torch in a corner, or one that's mounted at an angle, lights only the room that it points into.
- A mount that points exactly along such a wall lights one side of that line. If the lamp's walls branch off to just one side, it's that side, so a torch in a room's corner lights the room. If they branch to both or neither, it's the side of the greater angles.
- **On a pillar's corner, point the mount away from the pillar.** That corner looks like a room's, so a mount along a face lights the pillar's inside.
- **A spot on a slanted wall may be rounded off that wall.** If a lamp lands behind it, the room is dark, and the far side may be lit. Split the wall in two at the lamp's own `Point`, or move the lamp an eighth of a pixel out into the room. A spot on a wall that runs along a row or a column stays on it.

## Counting the work
`update()` returns the `lamps_swept`, `lamps_redrawn` and `pixels_painted` for the changes since the light was last asked for. To sweep a lamp is to find what it can reach. Only call `update` if you want the counts, since they cover the whole world, and so it has to sweep lamps that are out of view.

The counts are of work, so a black lamp's pixels count. A lamp has moved if its place, radius, beam or mount has changed, even if it lights the same pixels. It then counts the pixels that it reached before, plus those that it reaches now. Any other lamp counts the pixels that it gained or lost, or with a new color, all that it reached before or reaches now, once each.

## Speed
These times are from four shared cores of an Intel Xeon with AVX-512, and vary by a quarter from run to run. To time your own machine, build one of the programs in bench/:

    stet build bench/stealth.stet -o tmp/stealth && tmp/stealth

That one plays a level of 4096 x 4096 pixels with about 8,000 walls. In each frame 64 lanterns move, 32 doors swing, 256 of 512 torches flicker, and the game makes 200 queries and shades a scrolling 1920 x 1080 view. The package takes about 0.7 ms a frame, or 1.5 to 2 ms on one core, and `update` adds about 1 ms. The whole program peaks at 27 MB.

bench/main.stet has randomly placed walls. These are its milliseconds for a frame, including a picture of up to 1920 x 1080.

| World | Walls | Lamps | Every lamp moves | Every lamp flickers | Ten doors swing | Nothing changes |
|-|-:|-|-:|-:|-:|-:|
| 640 x 360 | 200 | 16 of radius 120 | 0.13 | 0.06 | 0.14 | 0.04 |
| 1920 x 1080 | 1,000 | 100 of radius 250 | 1.4 | 0.6 | 1.1 | 0.3 |
| 4096 x 4096 | 50,000 | 2,000 of radius 100 | 2.2 | 0.5 | 0.4 | 0.3 |

- A lamp is only swept when it's in view, or when queries keep asking about it. It's swept again if it moves or a wall in range changes, but not for a new color.
- The light buffer only covers what you've shaded lately, usually at 3 bytes a pixel. Ground that the camera comes back to is painted again with no new sweep.
- A query reads the buffer or asks each lamp in range, whichever is less work. Among 64 lamps or more, those that stay the same while queries keep asking about them go into the buffer, even out of view.
- A list always asks each lamp in range, which takes about 0.15 µs among three. Lamps that are far away add nothing to that.
- Sweeping and shading use every core. `STET_CORES=1` keeps them on one, with the same answers.

### Vast worlds are slow in these cases
- A world of over a billion pixels finds nearby lamps and walls more slowly. In the largest, the stealth level takes about three times as long, and 200 MB.
- A lamp is swept over its whole circle, however little is in view. Each sweep takes about 0.1 s and 150 MB for each billion pixels that it covers, so use `set_ambient` for daylight.
- A 1920 x 1080 camera that jumps to a new place in every frame of the largest world takes 32 ms a frame and 900 MB, against 2 ms and 35 MB in 32,768 x 32,768.

### Lamps are slow in these cases
- Lamps that only move in every other frame are over three times slower, since they keep going into the buffer and coming out. So is a view that's shaded in two halves.
- The first million queries all over 200,000 lamps of radius 60, in 8192 x 8192, take about 6 s.
- A door that swings pays for lamps that were never in view. A 640 x 360 frame takes 0.17 ms with 100,000 of them far away and 2.7 ms with a million, against 0.04 ms with none.

### Walls are slow in these cases
- Tens of thousands of walls outside the world, or all in one spot, are slow to add. 50,000 outside take about 10 s, so make the world as large as the level.
- One lamp takes 4 s to sweep 20,000 short walls in front of 20,000 long ones, and 0.08 s for 2,000 of each.
- Long walls that all cross around one lamp take 0.2 s for 2,000, and up to 10 s for 10,000. bench/odd.stet times that load, and other unusual ones.

## For reviewers
`stet prove --thorough` checks the proofs, which takes about four minutes the first time, and `stet test --thorough --scripts` runs the tests. To review the promises, read plain.stet, the claims in torchlight.stet, and the laws in proved.stet.

The proofs cover the tuned code all the way down. They also show these finer rules:
- The fading gives a lamp's whole color at its center and nothing from its radius on, and never gets brighter further out along either axis.
- No lamp lights a center that's on a wall, unless that wall has no length and the lamp is mounted on it. A line that only grazes a wall's end is stopped, unless the lamp is mounted on that end.
- A mounted lamp's own wall takes no light from the side that the mount points into, unless the mount points along another wall, and this one changes which side of that is lit. That it also shines round a wall's end or a pillar's corner is only tested.
- A lamp that's mounted on a corner never lights both its inside and its outside. A mount along a wall lights no side but the one that "Mounts" gives. On a corner of just two walls it's proved to light the inside. That it shines at all anywhere else is only tested.

The proofs have these limits:
- They start from points, beams and mounts that are already rounded. A lamp or a wall's end that's rounded off a slanted wall isn't on that wall.
- They use the code's own directions for a beam's edges and a mount (`start`, `spread` and `has_turned` in beam.stet, and `front` and `ray` in mount.stet), which are tested for every angle that there can be. They also use its test of which way a wall branches (`has_branch` in mount.stet), and its integer curve (`loss`, `strength` and `faded` in lamp.stet).
- They take on trust Stet's standard library, and that work on several cores gives what a plain loop would.
- They don't rule out a panic, or running out of memory. `stet add` reports 7 calls of `panic`, about 150 unproved guards and 2 loops that may not end, since it doesn't use the claims. Both loops are proved to end. Four of the panics are limits, and the rest check the package's own books.

| Files | What they do |
|-|-|
| torchlight.stet | It has the World, which notes changes and counts them. |
| lighting.stet, changes.stet, queries.stet, crowds.stet, pictures.stet | They decide what to sweep and paint, and answer queries. |
| sweep.stet, shadow.stet, hood.stet, arms.stet, level_row.stet | They find what a lamp can reach. |
| spans.stet, outline.stet, stencil.stet | They mark the ends of its spans, and fill those as runs of bits. |
| lamp.stet, glow.stet, layers.stet | They have the fading curve, and get a lamp's light ready to paint. |
| buffer.stet, band.stet, tile.stet | They keep the light buffer. |
| shading.stet, light.stet | They multiply a scene by the light. |
| grid.stet, level.stet, wall_index.stet, runs.stet | They find nearby lamps and walls. |
| geometry.stet, beam.stet, mount.stet, rect.stet, sight.stet | They have the shapes, and say which walls come between a lamp and a point. |
| plain.stet, promises.stet, probe.stet, proved.stet | They say what the light should be, and state the laws. |
| ledger.stet, proofs/ | They have the inner claims' terms, and the lemmas. |
| tests/, model.tests | They have a World's tests by subject, and the slow version. |
| test/, slow/ | They have scripts that check time and memory at full size. |
