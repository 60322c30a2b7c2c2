import random
import ./layout { Arm }
import ./packing { ColumnId, Depth }
import ./picture { decode }

fn layout_of(columns: Int, bits: Int, take arms: List<Arm>) -> Layout {
  Layout { columns, bits, serial_hz: 1, light_mm: 2.0, arms }
}

// Returns one light's red, green and blue levels in each column.
fn ring(layout: Layout, picture: Str, light: Size) -> List<[u8; 3]> {
  var reel = Reel(layout.format(), layout.columns)
  add_picture(edit reel, layout, decode(picture))
  List.filled_by(layout.columns, index => {
    column = reel.column(ColumnId { picture: 0, index })
    var color = [u8(0); 3]
    for primary, edit level in color { level = reel.format.level(column, 3 * light + primary) }
    color
  })
}

const one_light = Arm { lights: 1, first_mm: 9.0, last_mm: 9.0 }

// The top row is red and green, and the bottom row is blue and white.
const quarters: Str = "P3 2 2 1  1 0 0  0 1 0  0 0 1  1 1 1"

test "columns run clockwise from the top" {
  expect ring(layout_of(4, 2, [one_light]), quarters, 0)
    == [[0, 3, 0], [3, 3, 3], [0, 0, 3], [3, 0, 0]]
}

test "an arm at an angle shows what's under it" {
  layout = layout_of(4, 1, [one_light, Arm { ..one_light, degrees: each(90.0, -270.0) }])
  expect ring(layout, quarters, 1) == [[1, 1, 1], [0, 0, 1], [1, 0, 0], [0, 1, 0]]
}

test "an arm that's wired from its tip has the edge of the picture first" {
  layout = layout_of(4, 1, [Arm { lights: 2, first_mm: 9.0, last_mm: 1.0 }])
  dot = "P2 3 3 1  0 0 0  0 1 0  0 0 0"
  expect ring(layout, dot, 0) == List.filled(4, [u8(0); 3])
  expect ring(layout, dot, 1) == List.filled(4, [u8(1); 3])
}

test "a wide picture isn't stretched, and has black above and below" {
  reds = ring(layout_of(12, 1, [one_light]), "P2 5 3 1 {"1 ".repeat(15)}", 0).map(color => color[0])
  expect reds[0] == 0 and reds[2] == 1 and reds[3] == 1 and reds[5] == 0
}

test "a tall picture keeps its top and bottom, and has black at its sides" {
  // The top row is red, the bottom row is blue, and the rest is green.
  tall = "P3 3 5 1 {"1 0 0 ".repeat(3)}{"0 1 0 ".repeat(9)}{"0 0 1 ".repeat(3)}"
  colors = ring(layout_of(12, 1, [one_light]), tall, 0)
  expect colors[0] == [1, 0, 0] and colors[5] == [0, 0, 1]
  expect colors[2] == [0, 0, 0] and colors[9] == [0, 0, 0]
}

test "around a ring, the levels add up to the picture's light" (gray: u8, bits: Depth) {
  picture = "P2 1 1 255 {gray}"
  wanted = 500.0 * F64(decode(picture).color_at(0, 0)[0]) * F64((1 << bits) - 1)
  total = ring(layout_of(500, bits, [one_light]), picture, 0).sum(color => Int(color[0]))
  expect (F64(total) - wanted).abs() < 1.1
}

test "one white pixel lights the whole rim, with no notches" {
  layout = layout_of(4096, 8, [Arm { lights: 1, first_mm: 200.0, last_mm: 200.0 }])
  expect ring(layout, "P2 1 1 1 1", 0).count(color => color != [255; 3]) == 0
}

// The rest of this file compares generated kits and pictures with a plain version in floats.

type Few = Int where 1 <= it <= 7
type ArmDegrees = Int where -360 <= it <= 360
type Millimeters = Int where 0 <= it <= 40

data SmallArm { degrees: ArmDegrees, lights: Few, first_mm: Millimeters, last_mm: Millimeters }

fn SmallArm.light_places(self) -> List<(F64, F64)> {
  spacing = F64(@last_mm - @first_mm) / F64(max(@lights - 1, 1))
  List.filled_by(@lights, light => (F64(@degrees), F64(@first_mm) + F64(light) * spacing))
}

// Returns the least and the most light that's within a hundredth of a pixel of a point, since
// rounding may put a point that's on an edge in either pixel.
fn light_near(picture: Picture, primary: Size, x: F64, y: F64) -> (F64, F64) {
  var least = 1.0, most = 0.0
  for (right, down) in [(-0.01, -0.01), (-0.01, 0.01), (0.01, -0.01), (0.01, 0.01)] {
    column = (x + right).floor().to_int() else panic("it's finite")
    row = (y + down).floor().to_int() else panic("it's finite")
    amount = F64(picture.color_at(column, row)[primary])
    (least, most) = (min(least, amount), max(most, amount))
  }

  (least, most)
}

test "each light shows the patch of the picture that it sweeps" (
  arms: [SmallArm; 2],
  width: Few,
  height: Few,
  extra_columns: Few,
  seed: u32,
) {
  var rng = random.new(seed), text = "P3 {width} {height} 255"
  for _ in 0..3 * width * height { text.add(" {rng.below(256)}") }
  picture = decode(text)
  layout = layout_of(1 + extra_columns, 8, arms.map(arm => Arm {
    degrees: F64(arm.degrees),
    lights: arm.lights,
    first_mm: F64(arm.first_mm),
    last_mm: F64(arm.last_mm),
  }))

  places = arms.flat_map(arm => arm.light_places())
  diameter_mm = 2.0 * (try places.max_by(place => place.1)).1 + 2.0
  pixels_per_mm = F64(if height > width { height } else { width }) / diameter_mm
  for light, (degrees, mm) in places {
    colors = ring(layout, text, light)
    for primary in 0..3 {
      // Dithering carries each column's error on, so it's the totals so far that have to agree.
      var shown = 0.0, least = 0.0, most = 0.0
      for column, color in colors {
        for along in [0.125, 0.375, 0.625, 0.875] {
          radians = (degrees + 360.0 * (F64(column) + along) / F64(colors.size)).to_radians()
          for outward_mm in [-0.75, -0.25, 0.25, 0.75] {
            x = F64(width) / 2.0 + pixels_per_mm * (mm + outward_mm) * radians.sin()
            y = F64(height) / 2.0 - pixels_per_mm * (mm + outward_mm) * radians.cos()
            (low, high) = light_near(picture, primary, x, y)
            least += 255.0 * low / 16.0
            most += 255.0 * high / 16.0
          }
        }

        shown += F64(color[primary])
        expect least - 1.0 < shown < most + 1.0
      }
    }
  }
}

type Doublings = Int where 1 <= it <= 4

test "a picture with few pixels is packed just as an enlargement of it is" (
  width: Few,
  height: Few,
  doublings: Doublings,
  seed: u32,
) {
  var rng = random.new(seed)
  grays = List.filled_by(width * height, _ => rng.below(256))
  layout =
    layout_of(360, 8, [Arm { lights: 8, first_mm: 0.0, last_mm: 100.0 + 900.0 * rng.float() }])
  packed = [1, 1 << doublings].map(scale => {
    var text = "P2 {scale * width} {scale * height} 255"
    for y in 0..scale * height {
      for x in 0..scale * width { text.add(" {grays[y / scale * width + x / scale]}") }
    }

    var reel = Reel(layout.format(), layout.columns)
    add_picture(edit reel, layout, decode(text))
    reel
  })

  expect packed[0] == packed[1]
}

test "dithering draws an even gray with no spokes and no colors" {
  layout = layout_of(16, 1, [Arm { lights: 8, first_mm: 2.0, last_mm: 16.0 }])
  rings = List.filled_by(8, light => ring(layout, "P2 1 1 255 188", light))
  for column in 0..16 {
    colors = rings.map(ring => ring[column])
    expect colors.all(color => color == [color[0]; 3])
    expect 3 <= colors.count(color => color[0] == 1) <= 5
  }
}
