// Writes a PNG file whose pixels are numbers in a palette. It isn't compressed.
import colors { Color }
import crc

const signature: [u8; 8] = [0x89, 'P', 'N', 'G', '\r', '\n', 0x1a, '\n']
const longest_block = 65_535

// The pixels go by rows from the top left.
pub fn encode(width: Int, pixels: [u8], palette: [Color]) -> List<u8> {
  require width > 0, pixels.size > 0, pixels.size % width == 0, 1 <= palette.size <= 256

  var header = List<u8>(), channels = List<u8>(), rows = List<u8>()
  header.put_be32(u32(width))
  header.put_be32(u32(pixels.size / width))
  header.extend([8, 3, 0, 0, 0])  // Eight bits for each pixel, a palette, and no interlacing.
  for color in palette { channels.extend([color.red(), color.green(), color.blue()]) }
  for row in pixels.chunks(width) {
    rows.push(0)  // The row has no filter.
    rows.extend(row)
  }

  var file: List<u8> = signature
  add_chunk(edit file, "IHDR", header)
  add_chunk(edit file, "PLTE", channels)
  add_chunk(edit file, "IDAT", zlib_stored(rows))
  add_chunk(edit file, "IEND", [])
  file
}

fn add_chunk(edit file: List<u8>, kind: Str, contents: [u8]) {
  file.put_be32(u32(contents.size))
  file.extend(kind)
  file.extend(contents)
  file.put_be32(crc.crc32(crc.crc32(0, kind), contents))
}

// A zlib stream (RFC 1950) of deflate's stored blocks (RFC 1951).
fn zlib_stored(contents: [u8]) -> List<u8> {
  var stream: List<u8> = [0x78, 0x01], remaining = contents.size
  for block in contents.chunks(longest_block) {
    remaining -= block.size
    stream.push(if remaining == 0 { 1 } else { 0 })
    stream.put_le16(u16(block.size))
    stream.put_le16(~u16(block.size))
    stream.extend(block)
  }

  stream.put_be32(adler32(contents))
  stream
}

fn adler32(contents: [u8]) -> u32 {
  var sum = 1, sum_of_sums = 0
  for byte in contents {
    sum = (sum + byte) % 65_521
    sum_of_sums = (sum_of_sums + sum) % 65_521
  }

  u32(sum_of_sums * 65_536 + sum)
}
