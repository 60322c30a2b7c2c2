// The packed form of the pictures, which is just what goes down the wire to the light drivers.
//
// Each light has three channels: red, green and blue. A column is one big-endian number, with a
// digit of `bits` bits for each channel. The first light's red is the lowest digit, so it's sent
// last and stays nearest to the controller. Zeros pad the top of the number to a whole byte.
// They're sent first, and fall off the far end of the chain.
import ./sweep { ColumnCount }

pub const channels_per_light = 3

pub type LightCount = Int where 1 <= it <= 4096
pub type Depth = Int where 1 <= it <= 8

pub data Format { lights: LightCount, bits: Depth }

pub fn Format.channels(self) -> Size { @lights * channels_per_light }

pub fn Format.full_level(self) -> u8 { u8((1 << @bits) - 1) }

pub fn Format.column_size(self) -> Size { (@channels() * @bits + 7) >> 3 }

// Whether the bytes are the column that sets each channel to its level.
pub spec fn Format.is_packed(self, column: [u8], levels: [u8]) -> Bool {
  levels.size == 3 * @lights
    and (every level in levels { level < 1 << @bits })
    and column.size == (levels.size * @bits).ceil_div(8)
    and big_endian(column) == number_with_digits(levels, 1 << @bits)
}

// The first digit is the lowest.
spec fn number_with_digits(digits: [u8], base: Int) -> Int {
  if digits.size == 0 { 0 } else { digits[0] + base * number_with_digits(digits[1..], base) }
}

// Appends the column that sets each channel to its level.
pub fn Format.pack(self, levels: [u8], edit output: List<u8>) {
  require levels.size == @channels()
  require every level in levels { level <= @full_level() }

  claim (old output).is_prefix_of(output) and @is_packed(output[(old output).size..], levels)

  spec start = output.size
  var pending = 0, pending_bits = 8 * @column_size() - levels.size * @bits
  for at, level in reverse levels {
    invariant 0 <= pending_bits < 8 and 0 <= pending < 1 << pending_bits
    invariant 8 * (output.size - start) + pending_bits + at * @bits == 8 * @column_size()
    invariant big_endian(output[start..]) * (1 << pending_bits) + pending
      == number_with_digits(levels[at..], 1 << @bits)

    pending = (pending << @bits) | level
    pending_bits += @bits
    if pending_bits >= 8 {
      pending_bits -= 8
      output.push(u8(pending >> pending_bits))
      pending &= (1 << pending_bits) - 1
    }
  }
}

// Returns the level to which a packed column sets one channel.
pub fn Format.level(self, column: [u8], channel: Size) -> u8 {
  require column.size == @column_size() and channel < @channels()

  lowest_bit = channel * @bits
  at = column.size - 1 - (lowest_bit >> 3)
  pair = Int(column[at]) | (if at > 0 { Int(column[at - 1]) << 8 } else { 0 })
  u8.wrap(pair >> (lowest_bit & 7)) & @full_level()
}

pub data ColumnId { picture: Size, index: Size }

// All the packed pictures, one after another, as they'd lie in the controller's flash.
pub type Reel {
  pub readonly format: Format,
  pub readonly columns: ColumnCount,
  pub readonly pictures: Size = 0,
  pub readonly bytes: List<u8> = [],
}
  claim @bytes.size == @pictures * @columns * @format.column_size()

pub spec fn Reel.has(self, id: ColumnId) -> Bool { id.picture < @pictures and id.index < @columns }

pub fn Reel.new(format: Format, columns: ColumnCount) -> Reel { Reel { format, columns } }

// Adds a picture. `fill` is called for each column in order, and sets the level of every channel.
pub fn Reel.add_picture(edit self, fill: fn(Size, edit [u8])) {
  claim @pictures == old @pictures + 1 and @format == old @format and @columns == old @columns
  claim before fill_column(index, _, _) { index == fill_column.calls.size }
  claim fill_column.calls.size == @columns

  // Each of the new picture's ids gives the levels that were set for that column.
  claim every fill_column(index, levels, _) returned _ {
    index < @columns
      and @format.is_packed(@column(ColumnId { picture: old @pictures, index }), levels)
  }

  // The earlier pictures' ids give what they did before.
  claim every id: ColumnId {
    if (old self).has(id) { @column(id) == (old self).column(id) }
  }

  var levels = List.filled(@format.channels(), u8(0))
  for index in 0..@columns {
    invariant @bytes.size == (@pictures * @columns + index) * @format.column_size()
    invariant every fill_column(done, filled, _) returned _ {
      done < index
        and @format.is_packed(
          slot(@bytes, @format.column_size(), @pictures * @columns + done),
          filled,
        )
    }

    fill_column(index, edit levels, fill)
    @format.pack(levels, edit @bytes)
  }

  @pictures += 1
}

// Claims can't name the calls of a parameter, so they name this function's.
inline fn fill_column(index: Size, edit levels: [u8], fill: fn(Size, edit [u8])) {
  fill(index, edit levels)
}

spec fn slot(bytes: [u8], size: Int, number: Int) -> [u8] {
  bytes.slice(number * size, number * size + size) else []
}

pub fn Reel.column(self, id: ColumnId) -> [u8] {
  require id.picture < @pictures and id.index < @columns

  claim never panics
  claim result.size == @format.column_size()
  claim result == slot(@bytes, @format.column_size(), id.picture * @columns + id.index)

  size = @format.column_size()
  start = (id.picture * @columns + id.index) * size
  @bytes[start..start + size]
}
