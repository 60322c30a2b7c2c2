// Ten spans of 8 ticks, at a turn a tick. Span n shows the byte n, apart from span 3, which is
// dark.
fn eye_after_run(looks: [Ticks]) -> Eye {
  var eye = Eye(looks, 12, 1)
  for n in 0..10 {
    (start, end) = (8 * n, 8 * n + 8)
    bytes = [u8(n)]
    column = if n == 3 { none } else { bytes[..] }
    eye.watch(Span { start, end, start_angle: F64(start), end_angle: F64(end), column })
  }

  eye
}

fn seen(eye: Eye, look: Ticks) -> List<(F64, F64, u8?)> {
  eye.arcs_at(look).map(arc => (arc.from, arc.to, arc.column.map(bytes => bytes[0])))
}

test "each look sees just the time that lingers, in whatever order they're given" {
  eye = eye_after_run([80, 34, 0, 30, 4])
  expect seen(eye, 0).is_empty()
  expect seen(eye, 4) == [(0.0, 4.0, 0)]
  expect seen(eye, 30) == [(18.0, 24.0, 2), (24.0, 30.0, none)]
  expect seen(eye, 34) == [(22.0, 24.0, 2), (24.0, 32.0, none), (32.0, 34.0, 4)]
  expect seen(eye, 80) == [(68.0, 72.0, 8), (72.0, 80.0, 9)]
  expect eye.arcs_at(34).map(arc => arc.ticks) == [2, 8, 2]
}

test "what nobody looks at isn't kept" { expect eye_after_run([44]).memories.size == 2 }

test "spans that look the same are joined, up to a step of the rotor" {
  var eye = Eye([10_000], 10_000, 1)
  for start in 0..10_000 {
    (start_angle, end_angle) = (F64(start), F64(start + 1))
    eye.watch(Span { start, end: start + 1, start_angle, end_angle, column: none })
  }

  expect seen(eye, 10_000)
    == [(0.0, 4000.0, none), (4000.0, 8000.0, none), (8000.0, 10_000.0, none)]
}
