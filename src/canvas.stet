// Turns rings around the hub into square pixels. Each pixel gets all the light that falls in its
// square, so no detail can fall between samples.
import math { tau }
import ./picture { Color }

// Rings are drawn as thin circles, each of which is followed exactly through the pixels. They're
// evenly spaced, wherever the rings' edges are, so that an even color stays even.
const circles_per_pixel = 32

// The hub is in the middle, and rows run from the top.
pub type Canvas { size: Size, pixels: List<Color> }

pub fn Canvas.new(size: Size) -> Canvas {
  Canvas { size, pixels: List.filled(size * size, [F32(0); 3]) }
}

pub fn Canvas.color_at(self, x: Size, y: Size) -> Color { @pixels[y * @size + x] }

// Adds a ring between two distances from the hub, in pixels. It has a color for each of its
// sectors, which run clockwise from the top.
pub fn Canvas.add_ring(edit self, colors: [Color], inner: F64, outer: F64) {
  totals = running_totals(colors)
  spacing = 1.0 / F64(circles_per_pixel)
  for circle in whole(inner / spacing)..circles_per_pixel * @size / 2 {
    (near, far) = (max(inner, F64(circle) * spacing), min(outer, F64(circle + 1) * spacing))
    if near >= outer { break }
    sector_area = tau / 2.0 * (far * far - near * near) / F64(colors.size)
    @add_circle(totals, (F64(circle) + 0.5) * spacing, sector_area)
  }
}

fn Canvas.add_circle(edit self, totals: [[F64; 3]], radius: F64, sector_area: F64) {
  path = top_right_path(@size, radius)
  last = @size - 1
  for quarter in 0..4 {
    var before = total_at(totals, F64(quarter) / 4.0)
    for Crossing { x, y, leaves_at } in path {
      (column, row) = match quarter {
        0 => (x, y)
        1 => (last - y, x)
        2 => (last - x, last - y)
        else => (y, last - x)
      }

      after = total_at(totals, F64(quarter) / 4.0 + leaves_at)
      edit pixel = @pixels[row * @size + column]
      for channel in 0..3 {
        pixel[channel] += F32(sector_area * (after[channel] - before[channel]))
      }

      before = after
    }
  }
}

// A pixel that a circle goes through, and the angle at which it leaves, in turns.
data Crossing { x: Size, y: Size, leaves_at: F64 }

// Follows a circle from its top to its right. The other quarters are the same, turned around.
fn top_right_path(size: Size, radius: F64) -> List<Crossing> {
  middle = F64(size) / 2.0
  (first, last) = (size / 2, whole(middle + radius))

  // The circle meets the lines between columns at these angles. It meets those between rows as far
  // short of a quarter turn.
  angles = List.filled_by(last - first, i => ((F64(first + i + 1) - middle) / radius).asin() / tau)
  var right = 0, up = angles.size
  List.filled_by(2 * angles.size + 1, _ => {
    (x, y) = (first + right, size - 1 - (first + up))
    at_side = if right < angles.size { angles[right] } else { 0.25 }
    at_bottom = if up > 0 { 0.25 - angles[up - 1] } else { 0.25 }
    if at_side < at_bottom { right += 1 } else { up -= 1 }
    Crossing { x, y, leaves_at: min(at_side, at_bottom) }
  })
}

// Item n is the sum of the first n colors.
fn running_totals(colors: [Color]) -> List<[F64; 3]> {
  var totals = List.filled(colors.size + 1, [0.0; 3])
  for sector, color in colors {
    for channel in 0..3 {
      totals[sector + 1][channel] = totals[sector][channel] + color[channel]
    }
  }

  totals
}

// Returns the sum of the colors up to an angle of 0 to 1 turn, which may be partway into a sector.
inline fn total_at(totals: [[F64; 3]], turns: F64) -> [F64; 3] {
  sectors = totals.size - 1
  position = turns * F64(sectors)
  sector = min(whole(position), sectors - 1)
  var total = totals[sector]
  for channel, edit amount in total {
    amount += (position - F64(sector)) * (totals[sector + 1][channel] - amount)
  }

  total
}

inline fn whole(position: F64) -> Int { position.to_int() else panic("every ring is finite") }
