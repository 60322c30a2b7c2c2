// Averages a picture over shapes with straight sides. Each pixel is an evenly colored square, and
// counts for just the area of it that's covered, so no detail can fall between samples.
import ./picture { Color, Picture }

// In pixels, right and down from the picture's top left corner.
pub data Point { x: F64, y: F64 }

// The corners of a convex shape, in clockwise order. Two may be the same.
pub type Quad = [Point; 4]

pub type Average { light: [F64; 3] = [0.0; 3], area: F64 = 0.0 }

pub fn Average.new() -> Average { Average {} }

// Returns the average of all that was added. It isn't rounded to a Color, since the average of two
// pixels can be just halfway between two of those, and then the least error would choose.
pub fn Average.amounts(self) -> [F64; 3] {
  scale = 1.0 / @area
  [scale * @light[0], scale * @light[1], scale * @light[2]]
}

// Adds one shape. Whatever lies outside the picture is black.
pub inline fn Average.add(edit self, picture: Picture, quad: Quad) {
  [a, b, c, d] = quad
  area = ((c.x - a.x) * (d.y - b.y) - (c.y - a.y) * (d.x - b.x)) / 2.0
  @area += area

  left = pixel_at(min(min(a.x, b.x), min(c.x, d.x)))
  right = pixel_at(max(max(a.x, b.x), max(c.x, d.x)))
  top = pixel_at(min(min(a.y, b.y), min(c.y, d.y)))
  bottom = pixel_at(max(max(a.y, b.y), max(c.y, d.y)))
  if left == right and top == bottom { return @add_color(picture.color_at(left, top), area) }
  if right < 0 or left >= picture.width { return }
  for row in max(top, 0)..min(bottom + 1, picture.height) { @add_row(picture, quad, row) }
}

fn Average.add_row(edit self, picture: Picture, quad: Quad, row: Int) {
  var sides = [Side {}; 4], left = F64.infinity(), right = -F64.infinity()
  for corner, edit side in sides {
    side = side_in_row(quad[corner], quad[(corner + 1) & 3], row) else continue
    (left, right) = (min(left, side.left), max(right, side.right))
  }

  if left > right { return }  // The shape only touches this row.
  first = max(pixel_at(left), 0)
  var area_so_far = if left < 0.0 { area_left_of(0.0, sides) } else { 0.0 }
  for column in first..min(pixel_at(right) + 1, picture.width) {
    area = area_left_of(min(F64(column + 1), right), sides)
    @add_color(picture.color_at(column, row), area - area_so_far)
    area_so_far = area
  }
}

fn Average.add_color(edit self, color: Color, area: F64) {
  for primary in 0..3 { @light[primary] += area * F64(color[primary]) }
}

// The part of a shape's side that's in one row of pixels. A clockwise outline rises on the shape's
// left, and has a negative rise on its right.
data Side { left: F64 = 0.0, right: F64 = 0.0, rise: F64 = 0.0 }

fn side_in_row(from: Point, to: Point, row: Int) -> Side? {
  (top, bottom) = (F64(row), F64(row + 1))
  (from_y, to_y) = (from.y.clamp(top, bottom), to.y.clamp(top, bottom))
  if from_y == to_y { return none }
  slope = (to.x - from.x) / (to.y - from.y)
  (from_x, to_x) = (from.x + slope * (from_y - from.y), from.x + slope * (to_y - from.y))
  Side { left: min(from_x, to_x), right: max(from_x, to_x), rise: from_y - to_y }
}

// Returns how much of the shape's row is left of x. That's the area between x and the sides on the
// shape's left, less that between x and the sides on its right.
fn area_left_of(x: F64, sides: [Side; 4]) -> F64 {
  var area = 0.0
  for side in sides {
    if x >= side.right {
      area += side.rise * (x - (side.left + side.right) / 2.0)
    } else if x > side.left {
      area += side.rise * (x - side.left) * (x - side.left) / (2.0 * (side.right - side.left))
    }
  }

  area
}

fn pixel_at(position: F64) -> Int {
  position.floor().to_int() else panic("every shape is near the picture")
}
