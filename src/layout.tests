const two_arms: Str = """
  \{"columns": 360, "bits": 4, "serial_hz": 8000000, "light_mm": 4, "arms": [
    \{"lights": 3, "first_mm": 10, "last_mm": 30},
    \{"degrees": 180, "lights": 2, "first_mm": 35, "last_mm": 15}
  ], "controller": \{"min_rpm": 900}}
  """

fn read_layout(text: Str) -> Layout { json.decode_strict<Layout>(text) }

test "a layout places each light, whichever way its arm is wired" {
  layout = read_layout(two_arms)
  expect layout.format() == Format { lights: 5, bits: 4 }
  expect layout.arms[0].radius_mm(1) == 20.0 and layout.arms[1].radius_mm(1) == 15.0
  expect layout.arms[1].turns() == 0.5
  expect layout.radius_mm() == 37.0
  expect layout.controller == Tuning { min_rpm: 900 }
}

test "the lights are listed along the chain, from one arm on to the next" {
  lights = read_layout(two_arms).lights()
  expect lights.map(light => light.radius_mm) == [10.0, 20.0, 30.0, 35.0, 15.0]
  expect lights[3]
    == Light { turns: 0.5, radius_mm: 35.0, inner_mm: 33.0, outer_mm: 37.0, first_channel: 9 }
}

test "a number that's out of range, or a misspelled name, is refused" {
  (good, bad) = each(
    (`"columns": 360`, `"columns": 1`),
    (`"bits": 4`, `"bits": 9`),
    (`"serial_hz": 8000000`, `"serial_hz": 0`),
    (`"light_mm": 4`, `"light_mm": 0`),
    (`"lights": 3`, `"lights": 4095`),
    (`"first_mm": 10`, `"first_mm": -1`),
    (`"min_rpm": 900`, `"min_rpm": 9000`),
    (`"min_rpm": 900`, `"max_strays": 101`),
    (`"min_rpm": 900`, `"max_strays": -1`),
    (`"degrees"`, `"angle"`),
  )

  expect read_layout(two_arms.replace(good, bad)) fails json.Error { .. }
}

test "the debounce time may be half a turn at the top speed, and no more" {
  (max_rpm, most) = each((900, 33_333), (6000, 5000), (100_000, 300))
  layout = two_arms.replace("900", "900, \"max_rpm\": {max_rpm}, \"debounce_us\": TIME")
  expect read_layout(layout.replace("TIME", "{most}")).controller.debounce_us == most
  for time in [-1, most + 1, Int.max_value()] {
    expect read_layout(layout.replace("TIME", "{time}")) fails json.Error { .. }
  }
}

test "a layout needs an arm" {
  expect read_layout(
    `{"columns": 2, "bits": 1, "serial_hz": 1, "light_mm": 1, "arms": []}`
  ) fails json.Error { .. }
}
