// Reads a picture in Netpbm's PPM or PGM format, as text (P2, P3) or binary (P5, P6).
must only panic explicitly

import ./srgb

// Red, green and blue, as amounts of light from 0 to 1.
pub type Color = [F32; 3]

type Side = Int where 1 <= it < 1 << 28
type FullScale = Int where 1 <= it <= 65_535

pub type Picture { pub readonly width: Side, pub readonly height: Side, pixels: List<Color> }
  where pixels.size == width * height

// Returns a pixel, or black outside the picture. The top left one is (0, 0).
pub fn Picture.color_at(self, x: Int, y: Int) -> Color {
  if 0 <= x < @width and 0 <= y < @height { @pixels[y * @width + x] } else { [0.0; 3] }
}

pub table Problem | message: Str {
  not_netpbm      | "it isn't a PPM or PGM picture"
  bad_header      | "its header needs a width, a height and a largest value of 1 to 65535"
  cut_short       | "it has fewer pixels than its header says"
  bad_sample      | "a pixel's value isn't a number from 0 to the header's largest"
  too_long        | "there's more data after its last pixel"
}

table Kind     | magic: Str | is_binary: Bool | is_gray: Bool {
  text_gray    | "P2"       | false           | true
  text_color   | "P3"       | false           | false
  binary_gray  | "P5"       | true            | true
  binary_color | "P6"       | true            | false
}

pub fn decode(file: [u8]) -> Picture fails Problem {
  var reader = Reader { rest: file }
  magic = reader.word()
  kind = Kind.all.first_where(known => magic == known.magic.bytes) else fail :not_netpbm
  width = Side.of(reader.header_number()) else fail :bad_header
  height = Side.of(reader.header_number()) else fail :bad_header
  full_scale = FullScale.of(reader.header_number()) else fail :bad_header
  if kind.is_binary { reader.finish_header() }
  may_be_header = reader.rest.first() is some(byte) and word_end.has(byte)

  // Every pixel takes a byte at least, so a short file can't ask for much memory.
  if width * height > reader.rest.size { fail :cut_short }

  light = List.filled_by(full_scale + 1, value => srgb.to_light(F64(value) / F64(full_scale)))
  var pixels = List.filled(width * height, [F32(0); 3])
  for edit pixel in pixels {
    for channel in 0..(if kind.is_gray { 1 } else { 3 }) {
      value = if kind.is_binary { reader.binary_sample(full_scale) } else { reader.text_sample() }
      pixel[channel] = light.get(value) else fail :bad_sample
    }

    if kind.is_gray { pixel = [pixel[0]; 3] }
  }

  // Binary samples have no comments. Blanks may follow them, unless they began with what could be
  // more of the header, as after CR LF. Then the blanks could be samples, and all are out of step.
  extra = if not kind.is_binary {
    reader.word()
  } else if may_be_header {
    reader.rest
  } else {
    reader.rest.trim_chars(blank)
  }

  if not extra.is_empty() { fail :too_long }
  Picture { width, height, pixels }
}

const blank = ascii_set(" \t\r\n")
const line_end = ascii_set("\r\n")
const word_end = ascii_set(" \t\r\n#")

type Reader { rest: [u8] }

fn Reader.skip_comment(edit self) {
  if @rest.starts_with("#") { @rest = @rest[(@rest.find_in(line_end) else @rest.size)..] }
}

// Returns the next word after any blanks and comments. It's empty at the end of the file.
fn Reader.word(edit self) -> [u8] {
  while @rest.first() is some(byte) and word_end.has(byte) {
    @rest = @rest[@rest.skip(0, blank)..]
    @skip_comment()
  }

  size = @rest.find_in(word_end) else @rest.size
  word = @rest[..size]
  @rest = @rest[size..]
  word
}

fn Reader.header_number(edit self) -> Int fails Problem {
  @word().parse_digits(10) else fail :bad_header
}

// Just one blank comes before binary samples, since the first of them may look like another.
fn Reader.finish_header(edit self) fails Problem {
  @skip_comment()
  @rest = @rest.slice(1, @rest.size) else fail :cut_short
}

fn Reader.text_sample(edit self) -> Int fails Problem {
  word = @word()
  if word.is_empty() { fail :cut_short }
  word.parse_digits(10) else fail :bad_sample
}

fn Reader.binary_sample(edit self, full_scale: FullScale) -> Int fails Problem {
  size = if full_scale > 255 { 2 } else { 1 }
  if @rest.size < size { fail :cut_short }
  value = if size == 2 { 256 * Int(@rest[0]) + @rest[1] } else { Int(@rest[0]) }
  @rest = @rest[size..]
  value
}
