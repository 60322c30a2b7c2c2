import random
import ./layout { Arm }
import ./packing { ColumnId, Depth }
import ./picture { decode }

fn layout_of(columns: Int, bits: Int, take arms: List<Arm>) -> Layout {
  Layout { columns, bits, serial_hz: 1, light_mm: 2.0, arms }
}

fn reel_of(layout: Layout, picture: Picture) -> Reel {
  var reel = Reel(layout.format(), layout.columns)
  add_picture(edit reel, layout, picture)
  reel
}

// Returns one light's red, green and blue levels in each column.
fn ring(layout: Layout, picture: Str, light: Size) -> List<[u8; 3]> {
  reel = reel_of(layout, decode(picture))
  List.filled_by(layout.columns, index => {
    column = reel.column(ColumnId { picture: 0, index })
    var color = [u8(0); 3]
    for primary, edit level in color { level = reel.format.level(column, 3 * light + primary) }
    color
  })
}

const one_light = Arm { lights: 1, first_mm: 9.0, last_mm: 9.0 }

// The top row is red and green, and the bottom row is blue and white.
const quarters: Str = "P3 2 2 1  1 0 0  0 1 0  0 0 1  1 1 1"

test "columns run clockwise from the top" {
  expect ring(layout_of(4, 2, [one_light]), quarters, 0)
    == [[0, 3, 0], [3, 3, 3], [0, 0, 3], [3, 0, 0]]
}

test "an arm at an angle shows what's under it" {
  layout = layout_of(4, 1, [one_light, Arm { ..one_light, degrees: each(90.0, -270.0) }])
  expect ring(layout, quarters, 1) == [[1, 1, 1], [0, 0, 1], [1, 0, 0], [0, 1, 0]]
}

test "an arm that's wired from its tip has the edge of the picture first" {
  layout = layout_of(4, 1, [Arm { lights: 2, first_mm: 9.0, last_mm: 1.0 }])
  dot = "P2 3 3 1  0 0 0  0 1 0  0 0 0"
  expect ring(layout, dot, 0) == List.filled(4, [u8(0); 3])
  expect ring(layout, dot, 1) == List.filled(4, [u8(1); 3])
}

test "a wide picture isn't stretched, and has black above and below" {
  reds = ring(layout_of(12, 1, [one_light]), "P2 5 3 1 {"1 ".repeat(15)}", 0).map(color => color[0])
  expect reds[0] == 0 and reds[2] == 1 and reds[3] == 1 and reds[5] == 0
}

test "a tall picture keeps its top and bottom, and has black at its sides" {
  // The top row is red, the bottom row is blue, and the rest is green.
  tall = "P3 3 5 1 {"1 0 0 ".repeat(3)}{"0 1 0 ".repeat(9)}{"0 0 1 ".repeat(3)}"
  colors = ring(layout_of(12, 1, [one_light]), tall, 0)
  expect colors[0] == [1, 0, 0] and colors[5] == [0, 0, 1]
  expect colors[2] == [0, 0, 0] and colors[9] == [0, 0, 0]
}

test "around a ring, the levels add up to the picture's light" (gray: u8, bits: Depth) {
  picture = "P2 1 1 255 {gray}"
  wanted = 500.0 * F64(decode(picture).color_at(0, 0)[0]) * F64((1 << bits) - 1)
  total = ring(layout_of(500, bits, [one_light]), picture, 0).sum(color => Int(color[0]))
  expect (F64(total) - wanted).abs() < 1.1
}

test "one white pixel lights the whole rim, with no notches" {
  layout = layout_of(4096, 8, [Arm { lights: 1, first_mm: 200.0, last_mm: 200.0 }])
  expect ring(layout, "P2 1 1 1 1", 0).count(color => color != [255; 3]) == 0
}

// Returns a black and white square. `is_white` is given each pixel's middle, right and down from
// the hub.
fn line_art(side: Int, is_white: fn(F64, F64) -> Bool) -> Picture {
  var file = copy "P5 {side} {side} 1\n".bytes
  middle = F64(side - 1) / 2.0
  for y in 0..side {
    for x in 0..side {
      file.push(if is_white(F64(x) - middle, F64(y) - middle) { 1 } else { 0 })
    }
  }

  decode(file)
}

fn level_at(reel: Reel, index: Size, channel: Size) -> F64 {
  F64(reel.format.level(reel.column(ColumnId { picture: 0, index }), channel))
}

// A plain version of the average over a ring's part, which is in pixels from the hub and in turns.
// It follows evenly spaced rays, and cuts each wherever it enters another pixel.
fn plain_average(picture: Picture, radii: (F64, F64), turns: (F64, F64), rays: Int) -> [F64; 3] {
  (inner, outer) = radii
  (hub_x, hub_y) = (F64(picture.width) / 2.0, F64(picture.height) / 2.0)
  var total = [0.0; 3], total_area = 0.0
  for ray in 0..rays {
    radians = tau * (turns.0 + (turns.1 - turns.0) * (F64(ray) + 0.5) / F64(rays))
    (right, down) = (radians.sin(), -radians.cos())
    var cuts: List<F64> = [inner, outer]
    if inner < 0.0 { cuts.push(0.0) }
    for (hub, slope) in [(hub_x, right), (hub_y, down)] {
      (from, to) = (pixel_at(hub + inner * slope), pixel_at(hub + outer * slope))
      for edge in min(from, to) + 1..=max(from, to) { cuts.push((F64(edge) - hub) / slope) }
    }

    cuts.sort_by(cut => cut)
    for i in 1..cuts.size {
      radius = (cuts[i - 1] + cuts[i]) / 2.0
      area = radius.abs() * (cuts[i] - cuts[i - 1])
      color = picture.color_at(pixel_at(hub_x + radius * right), pixel_at(hub_y + radius * down))
      for primary in 0..3 { total[primary] += area * F64(color[primary]) }
      total_area += area
    }
  }

  for edit sum in total { sum /= total_area }
  total
}

fn pixel_at(position: F64) -> Int { position.floor().to_int() else panic("it's finite") }

// The demo layout, at 8 bits.
fn demo_layout() -> Layout {
  arms: List<Arm> = [
    Arm { lights: 32, first_mm: 1.0, last_mm: 125.0 },
    Arm { degrees: 180.0, lights: 32, first_mm: 127.0, last_mm: 3.0 },
  ]

  Layout { ..layout_of(360, 8, arms), light_mm: 1.6 }
}

// Returns the true level of a square gray picture for one of the demo's lights, in one column.
fn demo_level(picture: Picture, light: Size, column: Size) -> F64 {
  (degrees, mm) = if light < 32 { (0, 1 + 4 * light) } else { (180, 127 - 4 * (light - 32)) }
  pixels_per_mm = F64(picture.width) / 255.6
  radii = (pixels_per_mm * (F64(mm) - 0.8), pixels_per_mm * (F64(mm) + 0.8))
  turns = (F64(degrees + column) / 360.0, F64(degrees + column + 1) / 360.0)
  255.0 * plain_average(picture, radii, turns, rays: 64)[0]
}

test "a ring that's one pixel wide is seen all the way round" {
  picture = line_art(2048, (x, y) => ((x * x + y * y).sqrt() - 809.0).abs() < 0.5)
  reel = reel_of(demo_layout(), picture)
  light = 25  // at 101 mm
  for column in 0..360 {
    level = level_at(reel, column, 3 * light)
    expect (level - 20.0).abs() <= 8.0
    expect (level - demo_level(picture, light, column)).abs() < 2.0
  }
}

test "stripes that are one pixel wide are blended, with no wedges" {
  picture = line_art(1280, (x, _) => pixel_at(x) & 1 == 0)
  reel = reel_of(demo_layout(), picture)
  for light in 0..64 {
    for column in 0..360 {
      expect (level_at(reel, column, 3 * light) - demo_level(picture, light, column)).abs() < 8.0
    }
  }
}

test "thin rings or spokes that cover a third of a patch light it by a third" {
  are_rings = each(true, false)
  picture = line_art(64, (x, y) => {
    // There's a ring every 4 pixels, or a spoke every eighth of a turn.
    lines = if are_rings { x.hypot(y) / 4.0 } else { 8.0 * x.atan2(y) / tau }
    x.hypot(y) > 15.0 and (lines - lines.round()).abs() < 1.0 / 6.0
  })

  arm = Arm { lights: 2, first_mm: 0.0, last_mm: 24.0 }
  expect reel_of(Layout { ..layout_of(2, 2, [arm]), light_mm: 16.0 }, picture).bytes
    == [0x05, 0x40, 0x05, 0x40]
}

test "the average is within a thousandth, even if all the light is where the chords cut it off" {
  // Just the outer edge of the light passes over white.
  picture = line_art(1000, (x, y) => x * x + y * y > 498.0 * 498.0)
  (radius_mm, light_mm) = each((0.0, 1000.0), (250.0, 500.0), (450.0, 100.0), (498.0, 4.0))
  arm = Arm { lights: 1, first_mm: radius_mm, last_mm: radius_mm }
  layout = Layout { ..layout_of(each(2, 7), 8, [arm]), light_mm }
  (span, chords) = (1.0 / F64(layout.columns), chords_per_column(layout))
  directions = List.filled_by(chords + 1, end => direction(span * F64(end) / F64(chords)))

  found = patch_color(picture, directions, layout.lights()[0], pixels_per_mm(layout, picture))
  wanted = plain_average(picture, (500.0 - light_mm, 500.0), (0.0, span), rays: 4000)
  expect (found[0] - wanted[0]).abs() < 0.001
}

test "the narrowest lights on the longest arm show plain white, at the hub and at the rim" {
  arm = Arm { degrees: each(0.0, 33.3), lights: 2, first_mm: 0.0, last_mm: 100_000.0 }
  layout = Layout { ..layout_of(each(2, 16_384), 8, [arm]), light_mm: 0.01 }
  expect reel_of(layout, line_art(each(1, 2, 100), (_, _) => true)).bytes.all(byte => byte == 255)
}

test "the limit is 2 billion, for lights times their width times columns and the shorter side" {
  // There are 4,000 lights, each 125 pixels wide, and the shorter side is 2 pixels.
  arms: List<Arm> = [Arm { lights: 4000, first_mm: 0.0, last_mm: 1.0 }]
  picture = decode("P2 {each("250 2", "2 250")} 1 {"0 ".repeat(500)}")
  expect is_practical(layout_of(3998, 8, arms), picture)
  expect not is_practical(layout_of(3999, 8, arms), picture)
}

// The rest of this file tries generated kits and pictures.

type Few = Int where 1 <= it <= 7
type Pixels = Int where 1 <= it <= 100
type ArmDegrees = Int where -360 <= it <= 360
type Millimeters = Int where 0 <= it <= 40

data SmallArm { degrees: ArmDegrees, lights: Few, first_mm: Millimeters, last_mm: Millimeters }

fn SmallArm.light_places(self) -> List<(F64, F64)> {
  spacing = F64(@last_mm - @first_mm) / F64(max(@lights - 1, 1))
  List.filled_by(@lights, light => (F64(@degrees), F64(@first_mm) + F64(light) * spacing))
}

test "each light shows the average of the whole patch that it sweeps" (
  arms: [SmallArm; 2],
  light_mm: Few,
  width: Pixels,
  height: Pixels,
  extra_columns: Few,
  seed: u32,
) {
  var rng = random.new(seed), text = "P3 {width} {height} 255"
  for _ in 0..3 * width * height { text.add(" {rng.below(256)}") }
  picture = decode(text)
  layout = layout_of(1 + extra_columns, 8, arms.map(arm => Arm {
    degrees: F64(arm.degrees),
    lights: arm.lights,
    first_mm: F64(arm.first_mm),
    last_mm: F64(arm.last_mm),
  }))

  reel = reel_of(Layout { ..layout, light_mm: F64(light_mm) }, picture)
  places = arms.flat_map(arm => arm.light_places())
  diameter_mm = 2.0 * (try places.max_by(place => place.1)).1 + F64(light_mm)
  pixels_per_mm = F64(if height > width { height } else { width }) / diameter_mm
  for light, (degrees, mm) in places {
    inner = pixels_per_mm * (mm - F64(light_mm) / 2.0)
    radii = (inner, inner + pixels_per_mm * F64(light_mm))

    // Dithering carries up to a level from each column on, so it's the totals so far that have to
    // agree. Each column may add a quarter of a level, and the plain version's rays as much again.
    var errors = [0.0; 3]
    for column in 0..reel.columns {
      start = degrees / 360.0 + F64(column) / F64(reel.columns)
      wanted = plain_average(picture, radii, (start, start + 1.0 / F64(reel.columns)), rays: 1440)
      for primary, edit error in errors {
        error += level_at(reel, column, 3 * light + primary) - 255.0 * wanted[primary]
        expect error.abs() < 1.0 + 0.5 * F64(column + 1)
      }
    }
  }
}

type Doublings = Int where 1 <= it <= 4

fn expect_packed_as_enlargement(width: Few, height: Few, doublings: Doublings, seed: u32) {
  var rng = random.new(seed)
  grays = List.filled_by(width * height, _ => rng.below(256))
  layout =
    layout_of(360, 8, [Arm { lights: 8, first_mm: 0.0, last_mm: 100.0 + 900.0 * rng.float() }])
  packed = [1, 1 << doublings].map(scale => {
    var text = "P2 {scale * width} {scale * height} 255"
    for y in 0..scale * height {
      for x in 0..scale * width { text.add(" {grays[y / scale * width + x / scale]}") }
    }

    reel_of(layout, decode(text))
  })

  expect packed[0] == packed[1]
}

test "a picture with few pixels is packed just as an enlargement of it is" (
  width: Few,
  height: Few,
  doublings: Doublings,
  seed: u32,
) {
  expect_packed_as_enlargement(width, height, doublings, seed)
}

test "so is one whose hub light lies evenly across two pixels" {
  expect_packed_as_enlargement(width: 2, height: 7, doublings: 1, seed: 12)
}

test "dithering draws an even gray with no spokes and no colors" {
  layout = layout_of(16, 1, [Arm { lights: 8, first_mm: 2.0, last_mm: 16.0 }])
  rings = List.filled_by(8, light => ring(layout, "P2 1 1 255 188", light))
  for column in 0..16 {
    colors = rings.map(ring => ring[column])
    expect colors.all(color => color == [color[0]; 3])
    expect 3 <= colors.count(color => color[0] == 1) <= 5
  }
}
