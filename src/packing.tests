import random

fn packed(format: Format, levels: [u8]) -> List<u8> {
  var output = List<u8>()
  format.pack(levels, edit output)
  output
}

test "the format, worked by hand" {
  expect packed(Format { lights: 1, bits: 8 }, [1, 2, 3]) == [3, 2, 1]
  expect packed(Format { lights: 1, bits: 4 }, [0xa, 0xb, 0xc]) == [0x0c, 0xba]
  expect packed(Format { lights: 1, bits: 3 }, [1, 2, 7]) == [0b1, 0b11_010_001]
  expect packed(Format { lights: 2, bits: 1 }, [1, 0, 0, 0, 1, 1]) == [0b110_001]
}

// The plain version is a real shift register, clocked a bit at a time. Its stage 0 is nearest to
// the controller.
fn clock_into_chain(column: [u8], stages: Size) -> List<u8> {
  var chain = List.filled(stages, u8(0))
  for byte in column {
    for bit in reverse 0..8 {
      chain.insert(0, (byte >> bit) & 1)
      chain.truncate(stages)
    }
  }

  chain
}

type FewLights = Int where 1 <= it <= 20

test "each level reaches its own channel of a real shift register" (
  lights: FewLights,
  bits: Depth,
  seed: u32,
) {
  format = Format { lights, bits }
  var rng = random.new(seed)
  levels = List.filled_by(3 * lights, _ => u8(rng.below(1 << bits)))
  column = packed(format, levels)
  expect column.size == (3 * lights * bits).ceil_div(8)

  chain = clock_into_chain(column, 3 * lights * bits)
  for channel, level in levels {
    var held = 0
    for bit in 0..bits { held += Int(chain[channel * bits + bit]) << bit }
    expect held == level
    expect format.level(column, channel) == level
  }
}

test "a reel finds each column of each picture" {
  var reel = Reel(Format { lights: 1, bits: 8 }, 3)
  for picture in 0..2 {
    reel.add_picture((index, edit levels) => levels.copy_from([u8(index), u8(picture), 9]))
  }

  (picture, index) = (each(0..2), each(0..3))
  expect reel.column(ColumnId { picture, index }) == [9, u8(picture), u8(index)]
  expect reel.bytes.size == 18
}
