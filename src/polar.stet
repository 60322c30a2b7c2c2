// Converts pictures to packed polar columns.
//
// Angles run clockwise from the top. While column n of N is lit, the rotor goes from n/N to (n+1)/N
// of a turn past the index. A picture is centered on the hub, with its longer side across the disc.
import arrays
import math { tau }
import ./layout { Layout }
import ./packing { Reel, channels_per_light }
import ./picture { Color, Picture }

// Each light's level is the average of this many points each way, over the patch that it sweeps.
const samples = 4

data Direction { right: F64, down: F64 }

pub fn add_picture(edit reel: Reel, layout: Layout, picture: Picture) {
  require reel.format == layout.format() and reel.columns == layout.columns

  pixels_per_mm = F64(max(picture.width, picture.height)) / (2.0 * layout.radius_mm())
  light_width = layout.light_mm * pixels_per_mm
  full_level = reel.format.full_level()
  var errors = List.filled_by(reel.format.channels(), starting_error)
  reel.add_picture((column, edit levels) => {
    var channel = 0
    for arm in layout.arms {
      directions = arrays.filled_by<samples, Direction>(sample => {
        direction(arm.turns() + (F64(column) + sample_offset(sample)) / F64(layout.columns))
      })

      for light in 0..arm.lights {
        color = patch_color(picture, directions, arm.radius_mm(light) * pixels_per_mm, light_width)
        for amount in color {
          levels[channel] = dither(amount, full_level, edit errors[channel])
          channel += 1
        }
      }
    }
  })
}

fn sample_offset(sample: Int) -> F64 { (F64(sample) + 0.5) / F64(samples) }

fn direction(turns: F64) -> Direction {
  Direction { right: (tau * turns).sin(), down: -(tau * turns).cos() }
}

// The radius and the width are in pixels.
fn patch_color(
  picture: Picture,
  directions: [Direction; samples],
  radius: F64,
  width: F64,
) -> Color {
  (hub_x, hub_y) = (F64(picture.width) / 2.0, F64(picture.height) / 2.0)
  var total: Color = [0.0; 3]
  for sample in 0..samples {
    distance = radius + (sample_offset(sample) - 0.5) * width
    for toward in directions {
      color = picture.color_at(hub_x + distance * toward.right, hub_y + distance * toward.down)
      for channel in 0..3 {
        total[channel] += color[channel] * (1.0 / F32(samples * samples))
      }
    }
  }

  total
}

// Returns the nearest level, and carries what was rounded off to the same light's next column,
// where the eye blends it back in.
fn dither(amount: F32, full_level: u8, edit error: F32) -> u8 {
  wanted = amount * F32(full_level) + error
  level = (wanted + 0.5).to_int_clamped(0, full_level)
  error = wanted - F32(level)
  u8(level)
}

// Neighboring lights start out of step, or an even color would be drawn as spokes. The golden ratio
// spreads them well. A light's three channels start in step, so that gray stays gray.
fn starting_error(channel: Int) -> F32 {
  phase = F64(channel / channels_per_light) * 0.618034
  F32(0.98 * (phase - phase.floor() - 0.5))
}
