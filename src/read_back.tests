// Reads text, places and pixels back from the SVG and PNG that the program writes.
import codec
import colors { Color }
import ./page { Area, Dot }

// Returns each stretch of text that follows an `open`, as far as the next `close`.
pub fn between(text: Str, open: Str, close: Str) -> List<Text> {
  text.split_text(open).list()[1..].map(rest => "{rest.cut_text(close).0}")
}

pub fn number(text: Str) -> F64 { text.to_float() else panic("not a number: {text}") }

pub fn dot(text: Str, separator: Str = " ") -> Dot {
  (x, y) = text.cut_text(separator)
  Dot { x: number(x), y: number(y else "") }
}

// Reads where the photo is from the page itself.
pub fn photo_area(svg: Str) -> Area {
  photo = between(svg, "<svg x=", ">")[0]
  [left, top, width, height, ..] = between("x={photo}", `="`, `"`) else panic("no photo")
  Area { left: number(left), top: number(top), width: number(width), height: number(height) }
}

// Reads the colors of a PNG file that has a palette, and no compression or filters.
pub fn png_rows(file: [u8]) -> List<List<Color>> {
  var chunks = Map<Text, List<u8>>(), at = 8
  while file.be32(at) is some(size) {
    chunks[file[at + 4..at + 8].utf8_lossy()] = file[at + 8..at + 8 + size]
    at += Int(size) + 12
  }

  [header, channels, stream] = ["IHDR", "PLTE", "IDAT"].map(
    kind => chunks.get(kind) else panic("no {kind}")
  ) else panic("no chunks")
  var rows = List<u8>(), start = 2
  loop {
    size = Int(stream.le16(start + 1) else panic("no last block"))
    rows.extend(stream[start + 5..start + 5 + size])
    if stream[start] == 1 { break }
    start += 5 + size
  }

  palette = channels.chunks(3).map(rgb => colors.rgb(rgb[0], rgb[1], rgb[2]))
  width = Int(header.be32(0) else panic("no width"))
  rows.chunks(width + 1).map(row => row[1..].map(pixel => palette[pixel]))
}

// Reads the colors of the photo's pixels from the page itself.
pub fn photo_rows(svg: Str) -> List<List<Color>> {
  [encoded] = between(svg, "data:image/png;base64,", `"`) else panic("a page has one photo")
  png_rows(codec.from_base64(encoded) else panic("not base64"))
}
