// Draws what lingers in the eye. Each light leaves a ring, at the angles that the rotor really had.
// A point's brightness is the average over the times that the light passed it, so a picture that
// wobbles is blurred, and one that was dark for some of the time is dim.
import math { tau }
import ./canvas { Canvas }
import ./eye { Arc }
import ./layout { Layout }
import ./packing { channels_per_light }
import ./picture { Color }
import ./png { Image }

pub type Pixels = Int where 16 <= it <= 4096

const views_per_row = 4

// A ring has this many sectors whatever the view's size, so that every size shows the same picture.
// One is a fifth of a pixel wide at the rim of the largest view.
const sectors_per_ring = 65_536

// Returns a black image with room for this many views.
pub fn new_sheet(views: Size, size: Pixels) -> Image {
  require views > 0

  (width, height) = (size * min(views, views_per_row), size * views.ceil_div(views_per_row))
  Image { width, height, rgb: List.filled(3 * width * height, u8(0)) }
}

// Draws the view with this number, counting from 0 and in rows.
pub fn draw(edit sheet: Image, number: Size, size: Pixels, layout: Layout, arcs: [Arc]) {
  canvas = expose(layout, arcs, size)
  (left, top) = (size * (number % views_per_row), size * (number / views_per_row))
  for y in 0..size {
    for x in 0..size {
      at = 3 * ((top + y) * sheet.width + left + x)
      for channel, amount in canvas.color_at(x, y) { sheet.rgb[at + channel] = to_srgb(amount) }
    }
  }
}

fn to_srgb(light: F32) -> u8 {
  value = if light <= 0.0031308 { 12.92 * light } else { 1.055 * light.pow(1.0 / 2.4) - 0.055 }
  u8((255.0 * value + 0.5).to_int_clamped(0, 255))
}

// `cover` is how many lights' worth have passed over it, since lights may overlap.
data Spot { color: [F64; 3] = [0.0; 3], cover: F64 = 0.0 }

fn Spot.add(edit self, other: Spot, times: F64) {
  for channel in 0..3 { @color[channel] += times * other.color[channel] }
  @cover += times * other.cover
}

fn Spot.average(self) -> Color {
  scale = 1.0 / max(1.0, @cover)
  [F32(scale * @color[0]), F32(scale * @color[1]), F32(scale * @color[2])]
}

// `turns` is its arm's angle.
data Light { radius_mm: F64, turns: F64, first_channel: Size }

// Where a light's ring begins or ends, on the way out from the hub.
data Edge { radius_mm: F64, begins: Bool, light: Light }

fn ring_edges(layout: Layout) -> List<Edge> {
  var edges = List<Edge>(), first_channel = 0
  for arm in layout.arms {
    for number in 0..arm.lights {
      light = Light { radius_mm: arm.radius_mm(number), turns: arm.turns(), first_channel }
      inner = max(0.0, light.radius_mm - layout.light_mm / 2.0)
      edges.push(Edge { radius_mm: inner, begins: true, light })
      edges.push(Edge { radius_mm: light.radius_mm + layout.light_mm / 2.0, begins: false, light })
      first_channel += channels_per_light
    }
  }

  edges.sorted_by(edge => (edge.radius_mm, edge.begins))
}

// The same lights pass all the way from one edge to the next, so that's where they're averaged.
// Within a whole pixel, lights that overlap couldn't be told from lights side by side.
fn expose(layout: Layout, arcs: [Arc], size: Pixels) -> Canvas {
  var canvas = Canvas(size)
  pixels_per_mm = F64(size) / 2.0 / layout.radius_mm()
  var ring = List.filled(sectors_per_ring, Spot {}), lights = 0, inner = 0.0
  for edge in ring_edges(layout) {
    outer = edge.radius_mm * pixels_per_mm
    if lights > 0 and inner < outer {
      canvas.add_ring(ring.map(spot => spot.average()), inner, outer)
    }

    inner = outer

    change = if edge.begins { 1 } else { -1 }
    lights += change
    if lights == 0 {
      ring.fill(Spot {})
    } else {
      // A trail is worked out again to take it away, since thousands of them may overlap.
      for sector, spot in trail(layout, edge.light, arcs) { ring[sector].add(spot, F64(change)) }
    }
  }

  canvas
}

// Returns what one light leaves in each sector of its ring.
fn trail(layout: Layout, light: Light, arcs: [Arc]) -> List<Spot> {
  format = layout.format()
  smear = layout.light_mm / max(tau * light.radius_mm, layout.light_mm)
  passes = sum_along(arcs, light.turns, sectors_per_ring, _ => 1.0)
  var spots = blur(passes.map(count => min(1.0, count)), smear).map(cover => Spot { cover })
  for channel in 0..channels_per_light {
    var amounts = sum_along(arcs, light.turns, sectors_per_ring, arc => {
      column = arc.column else return 0.0
      F64(format.level(column, light.first_channel + channel)) / F64(format.full_level())
    })

    for sector, edit amount in amounts { amount /= max(1.0, passes[sector]) }
    for sector, amount in blur(amounts, smear) { spots[sector].color[channel] = amount }
  }

  spots
}

// For each sector, adds up the arcs' values, each times the share of the sector that it crosses.
// An arc is under a turn long. It's entered as a step up and a step down, so its length costs
// nothing.
fn sum_along(arcs: [Arc], turns: F64, sectors: Size, value_of: fn(Arc) -> F64) -> List<F64> {
  var steps = List.filled(2 * sectors + 2, 0.0)
  for arc in arcs {
    value = value_of(arc)
    if value == 0.0 { continue }
    angle = arc.from + turns
    from = angle - angle.floor()
    add_step(edit steps, from * F64(sectors), value)
    add_step(edit steps, (from + (arc.to - arc.from)) * F64(sectors), -value)
  }

  var sums = List.filled(sectors, 0.0), level = 0.0
  for lap in 0..2 {
    for sector, edit sum in sums {
      level += steps[lap * sectors + sector]
      sum += level
    }
  }

  sums
}

fn add_step(edit steps: [F64], position: F64, height: F64) {
  sector = position.to_int() else panic("angles are finite")
  past = position - F64(sector)
  steps[sector] += height * (1.0 - past)
  steps[sector + 1] += height * past
}

// Smears a ring over this share of a turn, as a light's own width does.
fn blur(ring: [F64], turns: F64) -> List<F64> {
  reach = (turns * F64(ring.size) / 2.0).to_int_clamped(0, ring.size / 2 - 1)
  var total = ring[ring.size - reach..].sum() + ring[..reach].sum()
  var blurred = List<F64>()
  for sector in 0..ring.size {
    (ahead, behind) = (sector + reach, sector - reach)
    total += ring[if ahead < ring.size { ahead } else { ahead - ring.size }]
    blurred.push(total / F64(2 * reach + 1))
    total -= ring[if behind >= 0 { behind } else { behind + ring.size }]
  }

  blurred
}
