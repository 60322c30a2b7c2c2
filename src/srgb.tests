test "every 8-bit value comes back from its amount of light" {
  for value in 0..=255 { expect from_light(to_light(F64(value) / 255.0)) == value }
}
