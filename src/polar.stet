// Converts pictures to packed polar columns.
//
// Angles run clockwise from the top. While column n of N is lit, the rotor goes from n/N to (n+1)/N
// of a turn past the index. A picture is centered on the hub, with its longer side across the disc.
import math { tau }
import ./layout { Layout }
import ./packing { Reel, channels_per_light }
import ./picture { Color, Picture }

// Each light's level is the average of this many points each way, over the patch that it sweeps.
const samples = 4

// Points are found in fixed point, which is several times as quick as converting floats to indexes.
const direction_bits = 24

// The fewer pixels a picture has, the more finely each is divided, since it covers more lights.
fn distance_bits(picture: Picture) -> Int {
  36 - u32(max(picture.width, picture.height)).bit_width()
}

data Direction { right: i32, down: i32 }

// Where one light's samples are along its arm, from the hub.
type Distances = [Int; samples]

pub fn add_picture(edit reel: Reel, layout: Layout, picture: Picture) {
  require reel.format == layout.format() and reel.columns == layout.columns

  distances = sample_distances(layout, picture)
  full_level = reel.format.full_level()
  var errors = List.filled_by(reel.format.channels(), starting_error)
  reel.add_picture((column, edit levels) => {
    var light = 0
    for arm in layout.arms {
      var directions = [Direction { right: 0, down: 0 }; samples]
      for sample, edit toward in directions {
        toward =
          direction(arm.turns() + (F64(column) + sample_offset(sample)) / F64(layout.columns))
      }

      for _ in 0..arm.lights {
        for primary, amount in patch_color(picture, directions, distances[light]) {
          channel = channels_per_light * light + primary
          levels[channel] = dither(amount, full_level, edit errors[channel])
        }

        light += 1
      }
    }
  })
}

fn sample_distances(layout: Layout, picture: Picture) -> List<Distances> {
  pixels_per_mm = F64(max(picture.width, picture.height)) / (2.0 * layout.radius_mm())
  layout.arms.flat_map(arm => List.filled_by(arm.lights, light => {
    var distances: Distances = [0; samples]
    for sample, edit distance in distances {
      mm = arm.radius_mm(light) + (sample_offset(sample) - 0.5) * layout.light_mm
      distance = to_fixed_point(mm * pixels_per_mm, distance_bits(picture))
    }

    distances
  }))
}

fn sample_offset(sample: Int) -> F64 { (F64(sample) + 0.5) / F64(samples) }

fn direction(turns: F64) -> Direction {
  Direction {
    right: i32(to_fixed_point((tau * turns).sin(), direction_bits)),
    down: i32(to_fixed_point(-(tau * turns).cos(), direction_bits)),
  }
}

fn to_fixed_point(number: F64, bits: Int) -> Int {
  (number * F64(1 << bits)).round().to_int() else panic("every sample is near the picture")
}

fn patch_color(picture: Picture, directions: [Direction; samples], distances: Distances) -> Color {
  point_bits = direction_bits + distance_bits(picture)
  (hub_x, hub_y) = (picture.width << (point_bits - 1), picture.height << (point_bits - 1))
  var total: Color = [0.0; 3]
  for distance in distances {
    for toward in directions {
      (x, y) = (hub_x + distance * toward.right, hub_y + distance * toward.down)
      color = picture.color_at(x >> point_bits, y >> point_bits)
      for primary in 0..3 { total[primary] += color[primary] }
    }
  }

  for edit sum in total { sum /= F32(samples * samples) }
  total
}

// Returns the nearest level, and carries what was rounded off to the same light's next column,
// where the eye blends it back in.
fn dither(amount: F32, full_level: u8, edit error: F32) -> u8 {
  wanted = amount * F32(full_level) + error
  level = (wanted + 0.5).to_int_clamped(0, full_level)
  error = wanted - F32(level)
  u8(level)
}

// Neighboring lights start out of step, or an even color would be drawn as spokes. The golden ratio
// spreads them well. A light's three channels start in step, so that gray stays gray.
fn starting_error(channel: Int) -> F32 {
  phase = F64(channel / channels_per_light) * 0.618034
  F32(0.98 * (phase - phase.floor() - 0.5))
}
