// The packed form of the pictures, which is just what goes down the wire to the light drivers.
//
// Each light has three channels: red, green and blue. A column is one big-endian number, with a
// digit of `bits` bits for each channel. The first light's red is the lowest digit, so it's sent
// last and stays nearest to the controller. Zeros pad the top of the number to a whole byte.
// They're sent first, and fall off the far end of the chain.
import ./sweep { ColumnCount }

pub const channels_per_light = 3

pub type LightCount = Int where 1 <= it <= 4096
pub type Depth = Int where 1 <= it <= 8

pub data Format { lights: LightCount, bits: Depth }

pub fn Format.channels(self) -> Size { @lights * channels_per_light }

pub fn Format.full_level(self) -> u8 { u8((1 << @bits) - 1) }

pub fn Format.column_size(self) -> Size { (@channels() * @bits + 7) >> 3 }

// Appends the column that sets each channel to its level.
pub fn Format.pack(self, levels: [u8], edit output: List<u8>) {
  require levels.size == @channels()
  require every level in levels { level <= @full_level() }

  var pending = 0, pending_bits = 8 * @column_size() - levels.size * @bits
  for level in reverse levels {
    pending = (pending << @bits) | level
    pending_bits += @bits
    if pending_bits >= 8 {
      pending_bits -= 8
      output.push(u8(pending >> pending_bits))
      pending &= (1 << pending_bits) - 1
    }
  }
}

// Returns the level to which a packed column sets one channel.
pub fn Format.level(self, column: [u8], channel: Size) -> u8 {
  require column.size == @column_size() and channel < @channels()

  lowest_bit = channel * @bits
  at = column.size - 1 - (lowest_bit >> 3)
  pair = Int(column[at]) | (if at > 0 { Int(column[at - 1]) << 8 } else { 0 })
  u8.wrap(pair >> (lowest_bit & 7)) & @full_level()
}

pub data ColumnId { picture: Size, index: Size }

// All the packed pictures, one after another, as they'd lie in the controller's flash.
pub type Reel {
  pub readonly format: Format,
  pub readonly columns: ColumnCount,
  pub readonly pictures: Size = 0,
  pub readonly bytes: List<u8> = [],
}

pub fn Reel.new(format: Format, columns: ColumnCount) -> Reel { Reel { format, columns } }

// Adds a picture. `fill` is called for each column in order, and sets the level of every channel.
pub fn Reel.add_picture(edit self, fill: fn(Size, edit [u8])) {
  var levels = List.filled(@format.channels(), u8(0))
  for index in 0..@columns {
    fill(index, edit levels)
    @format.pack(levels, edit @bytes)
  }

  @pictures += 1
}

pub fn Reel.column(self, id: ColumnId) -> [u8] {
  require id.picture < @pictures and id.index < @columns

  size = @format.column_size()
  start = (id.picture * @columns + id.index) * size
  @bytes[start..start + size]
}
