// Remembers what the lights did just before each moment at which somebody looks.
import ./motor { step_ticks }
import ./rig { Span }
import ./timer { Ticks }

// Part of the rotor's path, in turns, how long it took, and the packed column that was lit along
// it.
pub data Arc { from: F64, to: F64, ticks: Ticks, column: [u8]? }

data Memory { start: Ticks, end: Ticks, start_angle: F64, end_angle: F64, column_at: Size? }

pub type Eye {
  persistence: Ticks,
  column_size: Size,
  looks_ahead: List<Ticks>,  // with the soonest last
  memories: List<Memory> = [],
  columns: List<u8> = [],
}

pub fn Eye.new(looks: [Ticks], persistence: Ticks, column_size: Size) -> Eye {
  Eye { persistence, column_size, looks_ahead: looks.sorted().reversed() }
}

// This is called for every column, and spans have to come in order.
pub fn Eye.watch(edit self, span: Span) {
  while @looks_ahead.last() is some(look) and look <= span.start { _ = @looks_ahead.pop() }
  if @looks_ahead.last() is some(look) and span.end > look - @persistence { @remember(span) }
}

fn Eye.remember(edit self, span: Span) {
  var column_at: Size? = none
  if span.column is some(column) {
    if not @columns.ends_with(column) { @columns.extend(column) }
    column_at = @columns.size - column.size
  }

  // A fast rotor can pass millions of columns a second with no change in the lights. Joining them
  // keeps drawing quick, and stopping at a step keeps each memory under a turn and at an even
  // speed.
  Span { start, end, start_angle, end_angle, .. } = span
  if edit @memories.last() is some(last)
      and last.end == start
      and last.column_at == column_at
      and end - last.start <= step_ticks {
    last.end = end
    last.end_angle = end_angle
    return
  }

  @memories.push(Memory { start, end, start_angle, end_angle, column_at })
}

// Returns what still lingers at one of the moments that `new` was given.
pub fn Eye.arcs_at(self, look: Ticks) -> List<Arc> {
  since = look - @persistence
  first = @memories.partition_point(memory => memory.end <= since)
  var arcs = List<Arc>()
  for memory in @memories[first..] {
    if memory.start >= look { break }
    (start, end) = (max(memory.start, since), min(memory.end, look))
    arcs.push(Arc {
      from: memory.angle_at(start),
      to: memory.angle_at(end),
      ticks: end - start,
      column: if memory.column_at is some(at) { @columns[at..at + @column_size] } else { none },
    })
  }

  arcs
}

fn Memory.angle_at(self, time: Int) -> F64 {
  @start_angle + (@end_angle - @start_angle) * F64(time - @start) / F64(@end - @start)
}
