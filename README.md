# torchlight
Torches, swinging doors and dark corners for a flat game world, with no graphics card. You give it walls and colored lamps. It sweeps around each lamp to find what the lamp can reach, fills that into an integer light buffer, and multiplies your scene by the result. It keeps each lamp's work, so a frame only pays for what changed.

## Start here
In your program's folder, add the package with `stet add PATH/TO/THIS/FOLDER games/torchlight`.

```stet
import games/torchlight { Color, Lamp, Point, Wall, World }

fn main() {
  var world = World(320, 200)
  world.set_ambient(Color(10, 10, 20))
  _ = world.add_lamp(Lamp { at: Point(120, 100), radius: 150, color: Color(255, 180, 90) })
  door = world.add_wall(Wall { from: Point(160, 60), to: Point(160, 140) })

  thief = Point(180, 100)
  if world.light_at(thief) is some(light) { Console.print("shut: {light.brightness()}") }

  world.set_wall(door, Wall { from: Point(160, 60), to: Point(240, 60) })
  if world.light_at(thief) is some(light) { Console.print("open: {light.brightness()}") }

  // In each frame, draw your scene as if it were fully lit, and then shade it.
  var scene = List.filled(320 * 200, u32(0xff_c0_c0_c0))
  world.shade(edit scene)
}
```
This prints `shut: 11` and `open: 145`.

demo/main.stet is a longer example, in which a door swings open on a hiding thief. It saves six .bmp pictures in the folder that you name:

    stet build demo/main.stet -o tmp/demo && tmp/demo tmp/frames

## A World's calls
| Call | What it does |
|-|-|
| `World(width, height)` | Makes a dark world. Its buffer takes 12 bytes for each pixel. |
| `add_lamp(lamp)`, `add_wall(wall)` | Returns an id, which is never used again. |
| `set_lamp(id, lamp)`, `set_wall(id, wall)` | Moves or changes one. It fails with `Missing` if that was removed. |
| `lamp(id)`, `wall(id)`, `remove_lamp(id)`, `remove_wall(id)` | Returns it, or none if it was already removed. |
| `set_ambient(color)` | Sets the light that every pixel has, whatever the walls. |
| `light_at(point)` | Returns the `red`, `green` and `blue` light on that point's pixel, or none outside the world. Its `brightness()` is one number, for stealth. |
| `shade(edit scene)` | Multiplies 0xAARRGGBB pixels by the light, in place. Alpha is left alone. |
| `shade_view(edit scene, view)` | The same for a scrolling camera. The `View` has to be inside the world. |
| `update()` | Redraws now, and returns counts of the work. You needn't call it, since `light_at` and `shade` do. That's why they take the world by `edit`. |

## How the light behaves
- **Positions** are in pixels, and are rounded to a sixteenth. Pixel (3, 5) has its center at (3.5, 5.5). Lamps and walls may be outside the world.
- **A pixel is lit** if it's inside the lamp's radius, and the line from its center to the lamp touches no wall, not even at an end. Walls may cross or overlap.
- **Keep a torch a little off its wall.** A lamp that's exactly on a wall lights nothing.
- **To seal a joint, give both walls the same point, or let them cross.** An end that's meant to rest on the middle of a slanted wall may be rounded to just short of it.
- **Light fades** as (1 - d²/r²)², from the lamp's color at its center to nothing at its radius r.
- **Lamps add up.** Light of 255 shows the scene as you drew it, and more brightens it toward white. A query can be over 255.
- **Limits.** A coordinate, a radius, a width or a height can be up to 1,048,576 pixels, and a world can have 16,777,216 lamps.

## Speed
These are milliseconds for a frame, on one core of an AMD EPYC with AVX-512, among randomly placed walls. To time your own machine, run `stet build bench/main.stet -o tmp/bench && tmp/bench`.

| World | Walls | Lamps | Every lamp moves | Every lamp flickers | Ten doors swing | Shading |
|-|-:|-|-:|-:|-:|-:|
| 640 x 360 | 200 | 16 of radius 120 | 0.6 | 0.1 | 0.3 | 0.05 |
| 1920 x 1080 | 1,000 | 100 of radius 250 | 14 | 5 | 5 | 1 |
| 4096 x 4096 | 50,000 | 2,000 of radius 100 | 130 | 35 | 2 | 2, for a 1920 x 1080 view |

A lamp whose color changes isn't swept again. A wall that changes has the lamps in range swept, and only the pixels that they gain or lose are painted. The slow case is thousands of long walls that all cross each other around one lamp: 2,000 of those took half a second.

## What's proved, and what's tested
Proved, for every call that returns:
- Each pixel that's shaded is changed by just the light that the buffer gives a query for that pixel. A channel becomes channel × light / 255, to the nearest level and at most 255.
- The fading curve gives the lamp's whole color at its center and nothing from its radius on, and never gets brighter further out along either axis.
- Cutting spans by a straight edge keeps exactly the pixels whose centers are on the lit side.
- Painting one span takes away the old color's share and adds the new one's, modulo 2³², and leaves the rest of the row alone.

Only tested, mostly against a slow version that checks every pixel against every wall (model.tests):
- That the sweep picks the right edges, and so that no light gets behind a wall or through a corner.
- That the right spans are painted, and so that removing a lamp subtracts exactly what it added, and only affected lamps are redrawn.
- Finding a point's pixel, unpacking a pixel's channels, finding the walls near a lamp, and that the buffer is up to date when it's read.

Checked at run time, with a panic: the limits above, and that a scene has the size of its view. `Point.of(x, y)` returns none instead of panicking. The package isn't proved free of other panics.

## Where things are
torchlight.stet has the World, and decides what to redraw. sweep.stet finds a lamp's wedges of light, spans.stet turns them into pixels, and buffer.stet paints and shades. geometry.stet, lamp.stet and wall_index.stet have the points, the fading curve and the search for nearby walls.
