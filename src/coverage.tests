import ./picture { decode }

fn gray_over(picture: Str, corners: [(F64, F64); 4]) -> F64 {
  var average = Average()
  [a, b, c, d] = corners
  average.add(decode(picture), [
    Point { x: a.0, y: a.1 },
    Point { x: b.0, y: b.1 },
    Point { x: c.0, y: c.1 },
    Point { x: d.0, y: d.1 },
  ])

  average.amounts()[0]
}

// Only the middle pixel is white.
const dot: Str = "P2 3 3 1  0 0 0  0 1 0  0 0 0"

test "a pixel counts for the area of it that's covered" {
  (corners, share) = each(
    ([(1.1, 1.1), (1.2, 1.1), (1.2, 1.2), (1.1, 1.2)], 1.0),        // inside it
    ([(1.0, 1.0), (2.0, 1.0), (2.0, 2.0), (1.0, 2.0)], 1.0),        // on its edges
    ([(0.5, 0.5), (1.5, 0.5), (1.5, 1.5), (0.5, 1.5)], 0.25),       // over its corner
    ([(1.5, 0.5), (2.5, 1.5), (1.5, 2.5), (0.5, 1.5)], 0.5),        // a diamond around it
    ([(0.0, 0.0), (3.0, 0.0), (0.0, 3.0), (0.0, 0.0)], 1.0 / 9.0),  // a triangle over half of it
  )

  expect (gray_over(dot, corners) - share).abs() < 1e-12
}

test "beyond each edge of the picture it's black" {
  (x, y) = each((-0.75, 0.0), (0.75, 0.0), (0.0, -0.75), (0.0, 0.75))
  expect gray_over("P2 1 1 1 1", [(x, y), (x + 1.0, y), (x + 1.0, y + 1.0), (x, y + 1.0)]) == 0.25
}
