import math { tau }
import ./eye { Eye }
import ./layout { Arm }
import ./rig { Span }

// At 64 pixels across, a millimeter is a pixel.
fn layout_of(take arms: List<Arm>) -> Layout {
  Layout { columns: 4, bits: 8, serial_hz: 1, light_mm: 4.0, arms }
}

const tip = Arm { lights: 1, first_mm: 30.0, last_mm: 30.0 }
const red: [u8] = [0, 0, 255]
const black: [u8; 3] = [0, 0, 0]

// An arc has to be under a turn long, so this has two.
fn whole_turn(column: [u8]) -> List<Arc> {
  [0.0, 0.5].map(from => Arc { from, to: from + 0.5, ticks: 1, column })
}

fn drawn(layout: Layout, arcs: [Arc], size: Pixels = 64) -> Image {
  var sheet = new_sheet(1, size)
  draw(edit sheet, 0, size, layout, arcs)
  sheet
}

fn pixel(image: Image, x: Int, y: Int) -> [u8; 3] {
  at = 3 * (y * image.width + x)
  [image.rgb[at], image.rgb[at + 1], image.rgb[at + 2]]
}

// Returns the tip's ring at the top right, bottom right, bottom left and top left.
fn corners(image: Image) -> List<[u8; 3]> {
  [(53, 10), (53, 53), (10, 53), (10, 10)].map(((x, y)) => pixel(image, x, y))
}

test "a light is seen where it was, and at its own radius" {
  image = drawn(layout_of([tip]), [Arc { from: 7.0, to: 7.25, ticks: 1, column: red }])
  expect corners(image) == [[255, 0, 0], black, black, black]
  expect pixel(image, 45, 18) == black and pixel(image, 63, 0) == black
}

test "an arm's angle is added, even across the top" {
  layout = layout_of([Arm { ..tip, degrees: each(270.0, -90.0) }])
  expect corners(drawn(layout, [Arc { from: 0.0, to: 0.5, ticks: 1, column: red }]))
    == [[255, 0, 0], black, black, [255, 0, 0]]
}

test "more passes are no brighter, and a dark one dims what was seen" {
  arcs = [
    Arc { from: 0.0, to: 0.75, ticks: 1, column: red },
    Arc { from: 0.75, to: 1.25, ticks: 1, column: red },
    Arc { from: 1.25, to: 1.5, ticks: 1, column: none },
  ]

  expect corners(drawn(layout_of([tip]), arcs))
    == [[255, 0, 0], [188, 0, 0], [255, 0, 0], [255, 0, 0]]
}

test "two lights on one ring are averaged" {
  red_and_green: [u8] = [0, 255, 0, 0, 0, 255]
  image = drawn(layout_of([tip, Arm { ..tip, degrees: 180.0 }]), whole_turn(red_and_green))
  expect corners(image).all(color => color == [188, 188, 0])
}

test "two arms paint a whole ring in half a turn, at full brightness" {
  both_red: [u8] = [0, 0, 255, 0, 0, 255]
  layout = layout_of([tip, Arm { ..tip, degrees: 180.0 }])
  image = drawn(layout, [Arc { from: 0.0, to: 0.5, ticks: 1, column: both_red }])
  expect corners(image).all(color => color == [255, 0, 0])
}

test "a light on the hub is a dot" {
  hub = Arm { lights: 1, first_mm: 0.0, last_mm: 0.0 }
  expect pixel(drawn(layout_of([hub]), whole_turn(red)), 32, 32) == [255, 0, 0]
}

type Sixtyfourths = Int where 0 <= it < 64

type ArmCount = Int where 1 <= it <= 6

// Draws evenly spaced arms whose lights are all red, as the rotor goes this far.
fn red_arms(count: ArmCount, start: F64, turns: F64) -> Image {
  arms = List.filled_by(count, i => Arm { ..tip, degrees: 360.0 * F64(i) / F64(count) })
  column = List.filled_by(3 * count, i => red[i % 3])
  drawn(
    layout_of(arms),
    List.filled_by(4, i => Arc {
      from: start + turns * F64(i) / 4.0,
      to: start + turns * F64(i + 1) / 4.0,
      ticks: 1,
      column: column[..],
    }),
  )
}

test "a ring is as bright whichever arms painted it, and however often" (
  count: ArmCount,
  start: Sixtyfourths,
  extra: Sixtyfourths,
) {
  (from, share) = (F64(start) / 64.0, 1.0 / F64(count))
  (by_one, by_all) = (red_arms(1, 0.0, 1.0), red_arms(count, from, share))
  for i, level in by_all.rgb { expect (Int(level) - Int(by_one.rgb[i])).abs() <= 1 }

  expect corners(red_arms(count, from, share + F64(extra) / 32.0)) == corners(by_one)
}

// Returns how much of a pixel is within this many pixels of the hub, by cutting it into strips.
fn share_within(radius: F64, x: Int, y: Int) -> F64 {
  (a, b) = (F64(max(x - 32, 31 - x)), F64(max(y - 32, 31 - y)))
  var share = 0.0
  for strip in 0..100 {
    across = min(a, b) + (F64(strip) + 0.5) / 100.0
    share += (max(0.0, radius * radius - across * across).sqrt() - max(a, b)).clamp(0.0, 1.0)
  }

  share / 100.0
}

test "each light is a round ring, as wide as the light and centered on the hub" {
  // The lights are red, green and blue. The rim is 16 mm out, so a millimeter is two pixels.
  arm = Arm { lights: 3, first_mm: 3.0, last_mm: 15.0 }
  colors: [u8] = [255, 0, 0, 0, 255, 0, 0, 0, 255]
  image = drawn(Layout { ..layout_of([arm]), light_mm: 2.0 }, whole_turn(colors))
  for y in 0..64 {
    for x in 0..64 {
      for channel, level in pixel(image, x, y) {
        radius = F64(6 + 12 * channel)
        cover = share_within(radius + 2.0, x, y) - share_within(radius - 2.0, x, y)
        expect to_light(level).is_near(cover, if cover == 0.0 or cover == 1.0 { 0.0 } else { 0.01 })
      }
    }
  }
}

type SmallSize = Int where 16 <= it <= 80
type Place = Int where 0 <= it <= 24      // in quarters of a millimeter
type LampWidth = Int where 1 <= it <= 12  // the same

// An arm with one light. Places are few, so that rings are often shared, wholly or partly.
data Lamp { place: Place, angle: Sixtyfourths, levels: [u8; 3] }
type Lamps = List<Lamp> where 1 <= it.size <= 5

fn kit_of(lamps: Lamps, width: LampWidth) -> Layout {
  arms = lamps.map(lamp => Arm {
    degrees: 360.0 * F64(lamp.angle) / 64.0,
    lights: 1,
    first_mm: F64(lamp.place) / 4.0,
    last_mm: F64(lamp.place) / 4.0,
  })

  Layout { ..layout_of(arms), light_mm: F64(width) / 4.0 }
}

fn column_of(lamps: Lamps) -> List<u8> { lamps.flat_map(lamp => copy lamp.levels[..]).reversed() }

// The tests have their own copy of this, so that a slip in srgb.stet can't hide itself.
fn to_light(level: u8) -> F64 {
  value = F64(level) / 255.0
  if value <= 0.04045 { value / 12.92 } else { ((value + 0.055) / 1.055).pow(2.4) }
}

// The plain version adds up hoops an eighth of a millimeter wide. Each is in a ring or out of it.
test "at any size, a view holds the light of its rings, averaged where they overlap" (
  lamps: Lamps,
  width: LampWidth,
  size: SmallSize,
) {
  (layout, column) = (kit_of(lamps, width), column_of(lamps))
  image = drawn(layout, whole_turn(column), size)
  square_mm = (2.0 * layout.radius_mm() / F64(size)).powi(2)
  for channel in 0..3 {
    var expected = 0.0, seen = 0.0
    for hoop in 0..64 {
      over = lamps.filter(lamp => (2 * hoop + 1 - 4 * lamp.place).abs() < 2 * width)
      for lamp in over {
        area = tau * (F64(hoop) + 0.5) / 64.0
        expected += area * F64(lamp.levels[channel]) / 255.0 / F64(over.size)
      }
    }

    for rgb in image.rgb.chunks(3) { seen += square_mm * to_light(rgb[channel]) }

    // However faint it is, each pixel may be rounded by half of the first level.
    rounding = to_light(1) / 2.0 * square_mm * F64(size * size)
    expect seen.is_near(expected, 0.03 * expected + rounding)
  }
}

// How far the rotor goes while the lights stay the same, and which of the lamps are on.
data Stretch { length: Length, lit: [Bool; 5] }
type Length = Int where 1 <= it <= 256  // in 1024ths of a turn
type Stretches = List<Stretch> where 1 <= it.size <= 6

fn levels_of(lamps: Lamps, lit: [Bool; 5]) -> List<[u8; 3]> {
  List.filled_by(lamps.size, i => if lit[i] { lamps[i].levels } else { black })
}

// The stretches are repeated for just one turn.
fn one_turn_of(stretches: Stretches, lamps: Lamps) -> List<PlainSpan> {
  var spans = List<PlainSpan>(), at = 0
  while at < 1024 {
    stretch = stretches[spans.size % stretches.size]
    end = min(at + stretch.length, 1024)
    levels = levels_of(lamps, stretch.lit)
    spans.push(PlainSpan { from: F64(at) / 1024.0, to: F64(end) / 1024.0, ticks: 1, levels })
    at = end
  }

  spans
}

// A span of the run, with each lamp's levels in place of a packed column.
data PlainSpan { from: F64, to: F64, ticks: Size, levels: List<[u8; 3]> }

fn PlainSpan.share_between(self, low: F64, high: F64) -> F64 {
  if @from == @to {
    return if low <= @from < high { 1.0 } else { 0.0 }
  }

  max(0.0, min(@to, high) - max(@from, low)) / (@to - @from)
}

// A plain version of what's seen at a point, which is in millimeters right and down from the hub.
fn plain_point(layout: Layout, spans: [PlainSpan], x: F64, y: F64) -> [F64; 3] {
  var sum = [0.0; 3], lights = 0.0
  for light, arm in layout.arms {
    if (x.hypot(y) - arm.first_mm).abs() > layout.light_mm / 2.0 { continue }
    reach = min(0.5, layout.light_mm / 2.0 / (tau * arm.first_mm))
    angle = (x.atan2(-y) / tau - arm.degrees / 360.0).floor_mod(1.0)
    var shown = [0.0; 3], passes = 0.0
    for span in spans {
      // A pass counts once, or once for each millisecond that it takes.
      weight = max((span.to - span.from) / (2.0 * reach), F64(span.ticks) / 16_000.0)
      for lap in -1..=3 {
        over = weight * span.share_between(angle + F64(lap) - reach, angle + F64(lap) + reach)
        if over == 0.0 { continue }
        passes += over
        for channel, level in span.levels[light] { shown[channel] += over * F64(level) / 255.0 }
      }
    }

    if passes == 0.0 { continue }
    for channel in 0..3 { sum[channel] += shown[channel] / passes }
    lights += 1.0
  }

  for edit amount in sum { amount /= max(1.0, lights) }
  sum
}

// Takes 610 points of the pixel's square, on a lattice that has no two in a row or a column.
fn plain_pixel(layout: Layout, spans: [PlainSpan], size: Pixels, x: Int, y: Int) -> [F64; 3] {
  pixel_mm = 2.0 * layout.radius_mm() / F64(size)
  var sum = [0.0; 3]
  for i in 0..610 {
    right = F64(x) + (F64(i) + 0.5) / 610.0 - F64(size) / 2.0
    down = F64(y) + (F64(377 * i % 610) + 0.5) / 610.0 - F64(size) / 2.0
    for channel, amount in plain_point(layout, spans, right * pixel_mm, down * pixel_mm) {
      sum[channel] += amount / 610.0
    }
  }

  sum
}

fn view_of(layout: Layout, spans: [PlainSpan], size: Pixels) -> Image {
  look = spans.sum(span => Int(span.ticks))
  var eye = Eye([look], look, layout.format().column_size()), start = 0
  for span in spans {
    column = span.levels.flat_map(rgb => copy rgb[..]).reversed()
    end = start + span.ticks
    eye.watch(Span { start, end, start_angle: span.from, end_angle: span.to, column: column[..] })
    start = end
  }

  drawn(layout, eye.arcs_at(look), size)
}

// Compares one row and one column of the view with the plain version.
fn expect_plain_view(layout: Layout, spans: [PlainSpan], size: Pixels, line: Size) {
  image = view_of(layout, spans, size)
  for along in 0..size {
    for (x, y) in [(along, line), (line, along)] {
      for channel, amount in plain_pixel(layout, spans, size, x, y) {
        expect to_light(pixel(image, x, y)[channel]).is_near(amount, 0.04)
      }
    }
  }
}

test "at any size, each pixel shows the average light over its square" (
  lamps: Lamps,
  width: LampWidth,
  stretches: Stretches,
  size: SmallSize,
  line: u8,
) {
  expect_plain_view(kit_of(lamps, width), one_turn_of(stretches, lamps), size, Int(line) % size)
}

test "a view is a larger one scaled down" (
  lamps: Lamps,
  width: LampWidth,
  stretches: Stretches,
  smaller: SmallSize,
) {
  (layout, spans) = (kit_of(lamps, width), one_turn_of(stretches, lamps))
  (small, large) = (view_of(layout, spans, smaller), view_of(layout, spans, 2 * smaller))
  for y in 0..smaller {
    for x in 0..smaller {
      for channel, level in pixel(small, x, y) {
        var sum = 0.0
        for i in 0..4 {
          sum += to_light(pixel(large, 2 * x + i % 2, 2 * y + i / 2)[channel])
        }

        expect to_light(level).is_near(sum / 4.0, 0.04)
      }
    }
  }
}

// How far the rotor goes in one of its moves.
table Pace | turns: F64 {
  still    | 0.0
  barely   | 1e-13
  creeping | 0.0003
  slow     | 0.02
  quick    | 0.4
}

type MoveMs = Int where 1 <= it <= 40
data Move { pace: Pace, ms: MoveMs, lit: [Bool; 5] }
type Moves = List<Move> where 1 <= it.size <= 6

// The eye joins spans that are shorter than a step, so none of these is.
fn spans_of(moves: Moves, lamps: Lamps) -> List<PlainSpan> {
  var to = 0.0
  moves.map(move => {
    from = to
    to += move.pace.turns
    PlainSpan { from, to, ticks: 16_000 * move.ms, levels: levels_of(lamps, move.lit) }
  })
}

test "however the rotor stops and starts, each pixel shows the average light over its square" (
  lamps: Lamps,
  width: LampWidth,
  moves: Moves,
  size: SmallSize,
  line: u8,
) {
  expect_plain_view(kit_of(lamps, width), spans_of(moves, lamps), size, Int(line) % size)
}

test "a light that stays on is seen at full brightness, however little it moves or briefly" {
  (pace, ticks) = (each(Pace.all), each(16, 16_000_000))
  from = each(0.125, 99_000_000.125) - pace.turns
  span = PlainSpan { from, to: from + pace.turns, ticks, levels: [[255, 0, 0]] }
  image = view_of(layout_of([tip]), [span], 64)
  expect pixel(image, 53, 10) == [255, 0, 0] and pixel(image, 56, 14) == black
}

test "a still light is as bright as the share of the time that it's on" (moves: Moves) {
  spans = moves.map(move => PlainSpan {
    from: 0.125,
    to: 0.125,
    ticks: 16_000 * move.ms,
    levels: [[if move.lit[0] { 255 } else { 0 }, 0, 0]],
  })

  share = F64(moves.sum(move => Int(move.lit[0]) * move.ms)) / F64(moves.sum(move => Int(move.ms)))
  image = view_of(layout_of([tip]), spans, 64)
  expect to_light(pixel(image, 53, 10)[0]).is_near(share, 0.005)

  // The light is 4 pixels square, and that's all that's seen.
  seen = image.rgb.sum(level => to_light(level))
  expect seen.is_near(16.0 * share, 0.2 * share)
}

test "views go four to a row" {
  var sheet = new_sheet(6, 64)
  draw(edit sheet, 5, 64, layout_of([tip]), [Arc { from: 0.0, to: 0.25, ticks: 1, column: red }])
  expect (sheet.width, sheet.height) == (256, 128)
  expect pixel(sheet, 64 + 53, 64 + 10) == [255, 0, 0] and pixel(sheet, 53, 10) == black
}
