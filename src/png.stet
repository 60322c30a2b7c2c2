// Writes a picture as an uncompressed PNG.
import crc

// Rows run from the top, and each pixel is three sRGB bytes.
pub data Image { width: Size, height: Size, rgb: List<u8> }
  where width > 0 and height > 0 and rgb.size == 3 * width * height

const signature: [u8; 8] = [0x89, 'P', 'N', 'G', '\r', '\n', 0x1a, '\n']
const max_block = 65_535
const max_chunk = 1 << 20

pub fn encode(image: Image) -> List<u8> {
  var header = List<u8>()
  header.put_be32(u32(image.width))
  header.put_be32(u32(image.height))
  header.extend([8, 2, 0, 0, 0])  // 8-bit RGB, not interlaced

  var rows = List<u8>()
  for row in image.rgb.chunks(3 * image.width) {
    rows.push(0)  // no filter
    rows.extend(row)
  }

  var file = copy signature[..]
  add_chunk(edit file, "IHDR", header)
  stream = store_as_zlib(rows)
  for part in stream.chunks(max_chunk) { add_chunk(edit file, "IDAT", part) }
  add_chunk(edit file, "IEND", [])
  file
}

fn add_chunk(edit file: List<u8>, kind: Str, contents: [u8]) {
  file.put_be32(u32(contents.size))
  file.extend(kind)
  file.extend(contents)
  file.put_be32(crc.crc32(crc.crc32(0, kind), contents))
}

fn store_as_zlib(contents: [u8]) -> List<u8> {
  var stream: List<u8> = [0x78, 0x01]
  for start in 0..contents.size by max_block {
    end = min(start + max_block, contents.size)
    stream.push(if end == contents.size { 1 } else { 0 })
    stream.put_le16(u16(end - start))
    stream.put_le16(~u16(end - start))
    stream.extend(contents[start..end])
  }

  stream.put_be32(adler32(contents))
  stream
}

fn adler32(contents: [u8]) -> u32 {
  var low = 1, high = 0
  for byte in contents {
    low = (low + byte) % 65_521
    high = (high + low) % 65_521
  }

  u32((high << 16) | low)
}
