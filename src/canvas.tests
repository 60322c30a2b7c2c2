type Side = Int where 16 <= it <= 60
type Percent = Int where 0 <= it <= 100

const white: [Color] = [[1.0, 1.0, 1.0]]

test "each sector is drawn at its own angle, and the pixels on an axis are shared" {
  var canvas = Canvas(5)
  canvas.add_ring([[1.0, 0.0, 0.0], [0.0, 1.0, 0.0], [0.0, 0.0, 1.0], [0.0, 0.0, 0.0]], 0.0, 2.5)
  (x, y, expected) = each(
    (3, 1, [1.0, 0.0, 0.0]),
    (3, 3, [0.0, 1.0, 0.0]),
    (1, 3, [0.0, 0.0, 1.0]),
    (1, 1, [0.0, 0.0, 0.0]),
    (3, 2, [0.5, 0.5, 0.0]),
    (2, 2, [0.25, 0.25, 0.25]),
  )

  for channel, amount in canvas.color_at(x, y) {
    expect F64(amount).is_near(expected[channel], 0.002)
  }
}

test "none of a ring's light is lost, however thin it is" (side: Side, a: Percent, b: Percent) {
  inner = F64(side) / 2.0 * F64(a) / 100.0
  outer = inner + (F64(side) / 2.0 - inner) * (F64(b) / 100.0).powi(3)
  var canvas = Canvas(side)
  canvas.add_ring(white, inner, outer)
  area = tau / 2.0 * (outer * outer - inner * inner)
  expect canvas.pixels.sum(color => F64(color[0])).is_near(area, 1e-5 * area)
}

test "rings side by side leave no seam, wherever they meet" (side: Side, cuts: List<Percent>) {
  middle = F64(side) / 2.0
  var canvas = Canvas(side), inner = 0.0
  for cut in cuts.sorted() + [100] {
    outer = middle * F64(cut) / 100.0
    canvas.add_ring(white, inner, outer)
    inner = outer
  }

  for y in 0..side {
    for x in 0..side {
      if (F64(x) + 0.5 - middle).hypot(F64(y) + 0.5 - middle) > middle - 1.0 { continue }
      expect F64(canvas.color_at(x, y)[0]).is_near(1.0, 0.004)
    }
  }
}
