// Converts between the sRGB values in picture files and amounts of light, which can be averaged.
must only panic explicitly

// Returns the amount of light that an sRGB value stands for. Both are from 0 to 1.
pub fn to_light(value: F64) -> F32 {
  F32(if value <= 0.04045 { value / 12.92 } else { ((value + 0.055) / 1.055).pow(2.4) })
}

// Returns the nearest 8-bit sRGB value to an amount of light.
pub fn from_light(light: F32) -> u8 {
  value = if light <= 0.0031308 { 12.92 * light } else { 1.055 * light.pow(1.0 / 2.4) - 0.055 }
  u8((255.0 * value + 0.5).to_int_clamped(0, 255))
}
