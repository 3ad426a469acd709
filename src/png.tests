import codec
import colors
import ./read_back { png_rows }

// Python's zlib made the expected file's data and checksums.
test "a small picture is written byte for byte as PNG says" {
  file = encode(3, [0, 0, 1, 1, 0, 0], [colors.rgb(1, 2, 3), colors.rgb(250, 251, 252)])
  expect codec.base64(file)
    == "iVBORw0KGgoAAAANSUhEUgAAAAMAAAACCAMAAACqqpYoAAAABlBMVEUBAgP6+/z9XuajAAAA"
      + "E0lEQVR4AQEIAPf/AAAAAQABAAAAEAAD5TPD5gAAAABJRU5ErkJggg=="
}

// The expected checksum is Python's too.
expect adler32(List.filled(100_000, u8(255))) == 0x149a302c

// With its filter's byte, a row of 254 pixels goes into a block exactly 257 times.
test "every pixel is read back, whether or not its rows fill the last block" {
  height = each(1, 256, 257, 258, 514)
  pixels = List.filled_by(254 * height, at => u8(at % 251))
  palette = List.filled_by(251, i => colors.rgb(u8(i), 7, u8(255 - i)))
  rows = png_rows(encode(254, pixels, palette))
  expect rows.size == height
  for at, pixel in pixels { expect rows[at / 254][at % 254] == palette[pixel] }
}
