type Sixtyfourths = Int where 0 <= it < 64

// The plain version walks along each arc, in sixty-fourths of a turn.
test "each sector gets the share of it that an arc crosses" (
  paths: List<(Sixtyfourths, Sixtyfourths)>,
) {
  var arcs = List<Arc>(), expected = List.filled(8, 0.0)
  for (start, length) in paths {
    from = 5.0 + F64(start) / 64.0
    arcs.push(Arc { from, to: from + F64(length) / 64.0, ticks: 0, column: none })
    for at in start..start + length { expected[at % 64 / 8] += 3.0 / 8.0 }
  }

  expect sum_along(arcs, 0.0, 8, 1, _ => Passes { count: 3.0 }).map(sum => sum.count) == expected
}

fn blurred(ring: [Passes], turns: F64) -> List<F64> {
  var counts = List.filled(ring.size, 0.0)
  blur(ring, reach_of(turns, ring.size), (sector, mean) => { counts[sector] = mean.count })
  counts
}

test "a flash is smeared over its light's width, and keeps its light" {
  var ring = List.filled(16, Passes {})
  ring[15].count = 5.0
  expect blurred(ring, 0.25) == List.filled_by(16, i => if i <= 1 or i >= 13 { 1.0 } else { 0.0 })
  expect blurred(ring, 1.0).count(amount => amount == 5.0 / 15.0) == 15
}
