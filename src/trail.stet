// Works out what one light leaves around its ring, at the angles that the rotor really had.
// A point's brightness is the average over the times that the light was there, so a picture that
// wobbles is blurred, and one that was dark for some of the time is dim.
import math { tau }
import ./eye { Arc }
import ./layout { Layout, Light }
import ./picture { Color }
import ./timer { ticks_per_second }

// A ring has this many sectors whatever the view's size, so that every size shows the same picture.
// One is a fifth of a pixel wide at the rim of the largest view.
pub const sectors_per_ring = 65_536

// A pass over a point counts once, or once for each millisecond that it takes if that's more. So a
// light that stands still or creeps is averaged over time, and outweighs its earlier passes.
const passes_per_tick = 1000.0 / F64(ticks_per_second)

// Less than this is left by rounding, where the light has never been. The shortest look counts for
// a thousand times as much.
const least_passes = 1e-6

// A light that moves less than this share of a sector in an arc stands still. It's spread over its
// whole sector, since its passes can't be divided by next to no length.
const shortest_track = 0.01

// One light's passes over a place: how many there were, and the sum of the colors that it showed.
data Passes { color: [F64; 3] = [0.0; 3], count: F64 = 0.0 }

inline fn Passes.add(edit self, other: Passes, times: F64) {
  for channel in 0..3 { @color[channel] += times * other.color[channel] }
  @count += times * other.count
}

// The lights that have been over a place: how many there are, and the sum of their average colors.
// `lights` is rounded just as the colors are, so it's only close to a whole number.
pub data Mix { color: [F64; 3] = [0.0; 3], lights: F64 = 0.0 }

// A `change` of 1 adds the light that made these passes, and -1 takes it out again.
inline fn Mix.add(edit self, passes: Passes, change: F64) {
  per_pass = change / passes.count
  for channel in 0..3 { @color[channel] += per_pass * passes.color[channel] }
  @lights += per_pass * passes.count
}

// It's black if it has no lights.
pub fn Mix.average(self) -> Color {
  scale = if @lights < 0.5 { 0.0 } else { 1.0 / @lights }
  [F32(scale * @color[0]), F32(scale * @color[1]), F32(scale * @color[2])]
}

// With a `change` of 1, mixes the light's average color into each sector that it has been over. -1
// takes it out again.
pub fn add_trail(edit ring: [Mix], layout: Layout, light: Light, arcs: [Arc], change: F64) {
  format = layout.format()
  per_level = 1.0 / F64(format.full_level())
  reach = reach_of(layout.light_mm / (tau * light.radius_mm), ring.size)
  passes = sum_along(arcs, light.turns, ring.size, 2 * reach + 1, arc => {
    var shown = Passes { count: 1.0 }
    if arc.column is some(column) {
      for channel, edit amount in shown.color {
        amount = per_level * F64(format.level(column, light.first_channel + channel))
      }
    }

    shown
  })

  blur(passes, reach, (sector, seen) => {
    if seen.count >= least_passes { ring[sector].add(seen, change) }
  })
}

// Returns how many sectors a light covers on each side of its middle, if it's this many turns wide.
fn reach_of(turns: F64, sectors: Size) -> Size {
  (turns * F64(sectors) / 2.0).to_int_clamped(0, sectors / 2 - 1)
}

// For each sector, adds up the arcs' values, each times the passes that the light's middle makes
// through it. The light is `width` sectors wide, and its arm is at the angle `turns`.
//
// An arc is entered as a step up where it starts and a step down where it ends, so its length costs
// nothing. Each sector's sum is then the total of the steps up to it.
fn sum_along(
  arcs: [Arc],
  turns: F64,
  sectors: Size,
  width: Size,
  value_of: fn(Arc) -> Passes,
) -> List<Passes> {
  var steps = List.filled(sectors + 2, Passes {})  // A step at the very end spills into two more.
  for arc in arcs {
    add_track(edit steps, sectors, track_of(arc, turns, sectors, width), value_of(arc))
  }

  steps.truncate(sectors)
  for sector in 1..sectors { steps[sector].add(steps[sector - 1], 1.0) }
  steps
}

// Where a light's middle goes during an arc, in sectors from the top, and the passes that it makes
// through all of those sectors together.
data Track { from: F64, length: F64, passes: F64 }

inline fn track_of(arc: Arc, turns: F64, sectors: Size, width: Size) -> Track {
  angle = arc.from + turns
  from = (angle - angle.floor()) * F64(sectors)
  length = (arc.to - arc.from) * F64(sectors)
  passes = max(length, F64(arc.ticks) * passes_per_tick * F64(width))
  if length < shortest_track { return Track { from: from.floor(), length: 1.0, passes } }
  Track { from, length, passes }
}

// A track is under a turn long. If it crosses the top, it goes on from the first sector.
inline fn add_track(edit steps: [Passes], sectors: Size, track: Track, value: Passes) {
  height = track.passes / track.length
  var to = track.from + track.length
  if to > F64(sectors) {
    steps[0].add(value, height)
    to -= F64(sectors)
  }

  add_step(edit steps, track.from, value, height)
  add_step(edit steps, to, value, -height)
}

// A step that's partway into a sector gives that sector just its share.
inline fn add_step(edit steps: [Passes], position: F64, value: Passes, height: F64) {
  sector = position.to_int() else panic("angles are finite")
  past = position - F64(sector)
  steps[sector].add(value, height * (1.0 - past))
  steps[sector + 1].add(value, height * past)
}

// Gives `take_sector` the mean of the sectors within `reach` of each, as a light's own width does.
inline fn blur(ring: [Passes], reach: Size, take_sector: fn(Size, Passes)) {
  share = 1.0 / F64(2 * reach + 1)
  var mean = Passes {}
  for passes in ring[ring.size - reach..] { mean.add(passes, share) }
  for passes in ring[..reach] { mean.add(passes, share) }
  for sector in 0..ring.size {
    (ahead, behind) = (sector + reach, sector - reach)
    mean.add(ring[if ahead < ring.size { ahead } else { ahead - ring.size }], share)
    take_sector(sector, mean)
    mean.add(ring[if behind >= 0 { behind } else { behind + ring.size }], -share)
  }
}
