// Draws what lingers in the eye. Each light leaves a ring, at the angles that the rotor really had.
// A point's brightness is the average over the times that the light passed it, so a picture that
// wobbles is blurred, and one that was dark for some of the time is dim.
import math { tau }
import ./eye { Arc }
import ./layout { Arm, Layout }
import ./packing { channels_per_light }
import ./picture { Color }
import ./png { Image }

pub type Pixels = Int where 16 <= it <= 4096

const views_per_row = 4

// Returns a black image with room for this many views.
pub fn new_sheet(views: Size, size: Pixels) -> Image {
  require views > 0

  (width, height) = (size * min(views, views_per_row), size * views.ceil_div(views_per_row))
  Image { width, height, rgb: List.filled(3 * width * height, u8(0)) }
}

// Draws the view with this number, counting from 0 and in rows.
pub fn draw(edit sheet: Image, number: Size, size: Pixels, layout: Layout, arcs: [Arc]) {
  disc = expose(layout, arcs, size)
  (left, top) = (size * (number % views_per_row), size * (number / views_per_row))
  middle = F64(size - 1) / 2.0
  for y in 0..size {
    for x in 0..size {
      at = 3 * ((top + y) * sheet.width + left + x)
      color = disc.color_at(F64(x) - middle, F64(y) - middle)
      for channel, amount in color { sheet.rgb[at + channel] = to_srgb(amount) }
    }
  }
}

fn to_srgb(light: F32) -> u8 {
  value = if light <= 0.0031308 { 12.92 * light } else { 1.055 * light.pow(1.0 / 2.4) - 0.055 }
  u8((255.0 * value + 0.5).to_int_clamped(0, 255))
}

// A picture in polar form. Band n is from n to n + 1 pixels from the hub, and is split into
// sectors.
type Disc { sectors: Size, bands: List<List<Spot>> }

// `cover` is how many lights' worth have passed over it, since lights may overlap.
type Spot { color: Color = [0.0; 3], cover: F32 = 0.0 }

fn expose(layout: Layout, arcs: [Arc], size: Pixels) -> Disc {
  sectors = 4 * size
  blank = List.filled(sectors, Spot {})
  var disc = Disc { sectors, bands: List.filled(size / 2, blank) }

  format = layout.format()
  pixels_per_mm = F64(disc.bands.size) / layout.radius_mm()
  width = layout.light_mm * pixels_per_mm
  var ring = List.filled(sectors, Spot {}), first_channel = 0
  for arm in layout.arms {
    passes = sum_along(arcs, arm, sectors, _ => 1.0)
    reached = passes.map(count => min(1.0, count))
    for light in 0..arm.lights {
      radius = arm.radius_mm(light) * pixels_per_mm
      smear = width / (tau * max(radius, width / tau))
      for sector, cover in blur(reached, smear) { ring[sector].cover = F32(cover) }
      for channel in 0..channels_per_light {
        var amounts = sum_along(arcs, arm, sectors, arc => {
          column = arc.column else return 0.0
          F64(format.level(column, first_channel + channel)) / F64(format.full_level())
        })

        for sector, edit amount in amounts { amount /= max(1.0, passes[sector]) }
        for sector, amount in blur(amounts, smear) { ring[sector].color[channel] = F32(amount) }
      }

      disc.add_ring(ring, radius - width / 2.0, radius + width / 2.0)
      first_channel += channels_per_light
    }
  }

  disc
}

// For each sector, adds up the arcs' values, each times the share of the sector that it crosses.
// An arc is under a turn long. It's entered as a step up and a step down, so its length costs
// nothing.
fn sum_along(arcs: [Arc], arm: Arm, sectors: Size, value_of: fn(Arc) -> F64) -> List<F64> {
  var steps = List.filled(2 * sectors + 2, 0.0)
  for arc in arcs {
    value = value_of(arc)
    if value == 0.0 { continue }
    angle = arc.from + arm.turns()
    from = angle - angle.floor()
    add_step(edit steps, from * F64(sectors), value)
    add_step(edit steps, (from + (arc.to - arc.from)) * F64(sectors), -value)
  }

  var sums = List.filled(sectors, 0.0), level = 0.0
  for lap in 0..2 {
    for sector, edit sum in sums {
      level += steps[lap * sectors + sector]
      sum += level
    }
  }

  sums
}

fn add_step(edit steps: [F64], position: F64, height: F64) {
  sector = position.to_int() else panic("angles are finite")
  past = position - F64(sector)
  steps[sector] += height * (1.0 - past)
  steps[sector + 1] += height * past
}

// Smears a ring over this share of a turn, as a light's own width does.
fn blur(ring: [F64], turns: F64) -> List<F64> {
  reach = (turns * F64(ring.size) / 2.0).to_int_clamped(0, ring.size / 2 - 1)
  var total = ring[ring.size - reach..].sum() + ring[..reach].sum()
  var blurred = List<F64>()
  for sector in 0..ring.size {
    (ahead, behind) = (sector + reach, sector - reach)
    total += ring[if ahead < ring.size { ahead } else { ahead - ring.size }]
    blurred.push(total / F64(2 * reach + 1))
    total -= ring[if behind >= 0 { behind } else { behind + ring.size }]
  }

  blurred
}

fn Disc.add_ring(edit self, ring: [Spot], inner: F64, outer: F64) {
  for radius, edit band in @bands {
    overlap = F32(min(outer, F64(radius + 1)) - max(inner, F64(radius)))
    if overlap <= 0.0 { continue }
    for sector, edit spot in band {
      spot.cover += overlap * ring[sector].cover
      for channel in 0..3 { spot.color[channel] += overlap * ring[sector].color[channel] }
    }
  }
}

// The point is in pixels from the hub, to the right and down. It blends the two nearest bands.
fn Disc.color_at(self, x: F64, y: F64) -> Color {
  sector = ((x.atan2(-y) / tau + 1.0) * F64(@sectors)).to_int_clamped(0, 2 * @sectors) % @sectors
  position = max(0.0, (x * x + y * y).sqrt() - 0.5)
  inner = position.to_int() else panic("pixels are finite")
  past = F32(position - F64(inner))
  var color: Color = [0.0; 3]
  for (radius, share) in [(inner, 1.0 - past), (inner + 1, past)] {
    band = @bands.get(radius) else break  // Beyond the rim it's black.
    spot = band[sector]
    weight = share / max(1.0, spot.cover)
    for channel in 0..3 { color[channel] += weight * spot.color[channel] }
  }

  color
}
