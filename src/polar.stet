// Converts pictures to packed polar columns.
//
// Angles run clockwise from the top. While column n of N is lit, the rotor goes from n/N to (n+1)/N
// of a turn past the index. A picture is centered on the hub, with its longer side across the disc.
import math { tau }
import ./coverage { Average, Point }
import ./layout { Layout, Light }
import ./packing { Reel, channels_per_light }
import ./picture { Picture }

// A light's level is the average over the patch that it sweeps in a column. The patch's arcs are
// drawn as straight chords, which cut off at most this share of it. So the average is out by at
// most this share of full brightness.
const max_error = 0.001

// This much work usually takes up to about a minute. But `is_practical` counts too little for a
// very thin, tall picture on thousands of lights at the hub, which can take many minutes.
const max_work = 2e9

data Direction { right: F64, down: F64 }

pub fn add_picture(edit reel: Reel, layout: Layout, picture: Picture) {
  require reel.format == layout.format() and reel.columns == layout.columns

  lights = layout.lights()
  arms = lights.chunks_by(light => light.turns)  // An arm's lights share their directions.
  scale = pixels_per_mm(layout, picture)
  chords = chords_per_column(layout)
  full_level = reel.format.full_level()
  var errors = List.filled_by(reel.format.channels(), starting_error)
  var directions = List.filled(chords + 1, direction(0.0))
  reel.add_picture((column, edit levels) => {
    for arm in arms {
      for chord, edit toward in directions {
        toward =
          direction(arm[0].turns + (F64(column) + F64(chord) / F64(chords)) / F64(layout.columns))
      }

      for light in arm {
        for primary, amount in patch_color(picture, directions, light, scale) {
          channel = light.first_channel + primary
          levels[channel] = dither(amount, full_level, edit errors[channel])
        }
      }
    }
  })
}

// Whether the picture can be averaged in reasonable time. Each light reads the pixels across its
// width in every column, and all those of its ring in a turn.
pub fn is_practical(layout: Layout, picture: Picture) -> Bool {
  width = layout.light_mm * pixels_per_mm(layout, picture)
  length = layout.columns + min(picture.width, picture.height)
  F64(layout.format().lights) * width * F64(length) <= max_work
}

fn pixels_per_mm(layout: Layout, picture: Picture) -> F64 {
  F64(max(picture.width, picture.height)) / (2.0 * layout.radius_mm())
}

// A chord across `a` radians cuts off under a²/6 of its sector, and the sector is at most
// `radius / light_mm` times as large as a light's part of it.
fn chords_per_column(layout: Layout) -> Int {
  radians = (6.0 * max_error * min(1.0, layout.light_mm / layout.radius_mm())).sqrt()
  (tau / F64(layout.columns) / radians).ceil().to_int() else panic("a light has some width")
}

fn direction(turns: F64) -> Direction {
  Direction { right: (tau * turns).sin(), down: -(tau * turns).cos() }
}

// `directions` are those of the chords' ends, in clockwise order. `scale` is in pixels to a
// millimeter.
fn patch_color(picture: Picture, directions: [Direction], light: Light, scale: F64) -> [F64; 3] {
  (inner, outer) = (scale * light.inner_mm, scale * light.outer_mm)
  var average = Average()
  add_band(edit average, picture, directions, max(inner, 0.0), outer)
  if inner < 0.0 { add_band(edit average, picture, directions, 0.0, inner) }
  average.amounts()
}

// Adds what's swept between two distances on the same side of the hub.
inline fn add_band(
  edit average: Average,
  picture: Picture,
  directions: [Direction],
  near: F64,
  far: F64,
) {
  for end in 1..directions.size {
    (from, to) = (directions[end - 1], directions[end])
    average.add(picture, [
      point(picture, from, near),
      point(picture, from, far),
      point(picture, to, far),
      point(picture, to, near),
    ])
  }
}

fn point(picture: Picture, toward: Direction, distance: F64) -> Point {
  Point {
    x: F64(picture.width) / 2.0 + distance * toward.right,
    y: F64(picture.height) / 2.0 + distance * toward.down,
  }
}

// Returns the nearest level, and carries what was rounded off to the same light's next column,
// where the eye blends it back in.
fn dither(amount: F64, full_level: u8, edit error: F64) -> u8 {
  wanted = amount * F64(full_level) + error
  level = (wanted + 0.5).to_int_clamped(0, full_level)
  error = wanted - F64(level)
  u8(level)
}

// Neighboring lights start out of step, or an even color would be drawn as spokes. The golden ratio
// spreads them well. A light's three channels start in step, so that gray stays gray.
fn starting_error(channel: Int) -> F64 {
  phase = F64(channel / channels_per_light) * 0.618034
  0.98 * (phase - phase.floor() - 0.5)
}
