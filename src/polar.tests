import ./layout { Arm }
import ./packing { ColumnId, Depth }
import ./picture { decode }

fn layout_of(columns: Int, bits: Int, take arms: List<Arm>) -> Layout {
  Layout { columns, bits, serial_hz: 1, light_mm: 2.0, arms }
}

// Returns one light's red, green and blue levels in each column.
fn ring(layout: Layout, picture: Str, light: Size) -> List<[u8; 3]> {
  var reel = Reel(layout.format(), layout.columns)
  add_picture(edit reel, layout, decode(picture))
  List.filled_by(layout.columns, index => {
    column = reel.column(ColumnId { picture: 0, index })
    var color = [u8(0); 3]
    for primary, edit level in color { level = reel.format.level(column, 3 * light + primary) }
    color
  })
}

const one_light = Arm { lights: 1, first_mm: 9.0, last_mm: 9.0 }

// The top row is red and green, and the bottom row is blue and white.
const quarters: Str = "P3 2 2 1  1 0 0  0 1 0  0 0 1  1 1 1"

test "columns run clockwise from the top" {
  expect ring(layout_of(4, 2, [one_light]), quarters, 0)
    == [[0, 3, 0], [3, 3, 3], [0, 0, 3], [3, 0, 0]]
}

test "an arm at an angle shows what's under it" {
  layout = layout_of(4, 1, [one_light, Arm { ..one_light, degrees: each(90.0, -270.0) }])
  expect ring(layout, quarters, 1) == [[1, 1, 1], [0, 0, 1], [1, 0, 0], [0, 1, 0]]
}

test "an arm that's wired from its tip has the edge of the picture first" {
  layout = layout_of(4, 1, [Arm { lights: 2, first_mm: 9.0, last_mm: 1.0 }])
  dot = "P2 3 3 1  0 0 0  0 1 0  0 0 0"
  expect ring(layout, dot, 0) == List.filled(4, [u8(0); 3])
  expect ring(layout, dot, 1) == List.filled(4, [u8(1); 3])
}

test "a wide picture isn't stretched, and has black above and below" {
  reds = ring(layout_of(12, 1, [one_light]), "P2 5 3 1 {"1 ".repeat(15)}", 0).map(color => color[0])
  expect reds[0] == 0 and reds[2] == 1 and reds[3] == 1 and reds[5] == 0
}

test "around a ring, the levels add up to the picture's light" (gray: u8, bits: Depth) {
  picture = "P2 1 1 255 {gray}"
  wanted = 500.0 * F64(decode(picture).color_at(0, 0)[0]) * F64((1 << bits) - 1)
  total = ring(layout_of(500, bits, [one_light]), picture, 0).sum(color => Int(color[0]))
  expect (F64(total) - wanted).abs() < 1.1
}
