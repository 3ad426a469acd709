// Draws the practice picture as SVG. The answer sheet is drawn on top of the same page.
import codec
import markup
import unicode
import unicode/wrapping
import ./camera { Frame }
import ./description { Description }
import ./palette { Scale }
import ./png
import ./rulers
import ./sheet

pub const page_width = 1130.0
pub const margin = 28.0
pub const text_size = 15.0
pub const line_spacing = 1.4

const photo_room = (940.0, 760.0)
const shortest_scale_bar = 220.0

// Where the wall is on the page.
pub data Area { left: F64, top: F64, width: F64, height: F64 }

// A page grows downward as things are added. `bottom` is where the next one goes.
pub data Page { parts: List<Html> = [], bottom: F64 = margin }

pub fn practice(described: Description, frame: Frame) -> Text {
  var page = Page {}
  _ = page.add_photo(described.title, described, frame)
  page.svg()
}

// Adds a heading, the false-color picture, its rulers and its scale.
pub fn Page.add_photo(edit self, heading: Str, described: Description, frame: Frame) -> Area {
  @add_paragraph(heading, 24.0)
  @add_paragraph(sheet.conditions(described))

  (width, height) = (F64(described.width_mm), F64(described.height_mm))
  zoom = min(photo_room.0 / width, photo_room.1 / height)
  area = Area {
    left: margin + rulers.room_left,
    top: @bottom.round() + 16.0,
    width: width * zoom,
    height: height * zoom,
  }

  bar = Area {
    ..area,
    left: area.left + area.width + 22.0,  // The bottom ruler's last label may stick out by 20.
    width: 16.0,
    height: max(area.height, shortest_scale_bar),
  }

  scale = described.camera.scale_c.map(ends => Scale.between(ends)) else Scale.fitting(frame)
  @parts.push(pixels(frame, scale, area))
  @parts.push(rulers.draw(described.width_mm, described.height_mm, area))
  @parts.push(scale_bar(scale, bar))

  @bottom = area.top + max(bar.height, area.height + rulers.room_below) + 10.0
  @add_paragraph("The wall is {described.width_mm} mm wide and {described.height_mm} mm high.")
  area
}

pub fn Page.add_paragraph(edit self, text: Str, size: F64 = text_size) {
  lines = wrapped_text(text, margin, @bottom, page_width - 2.0 * margin, size)
  @bottom += F64(lines.size) * size * line_spacing
  @parts.append(lines)
}

// Returns an element for each line. A word that's too long for a line is drawn smaller.
pub fn wrapped_text(text: Str, x: F64, top: F64, width: F64, size: F64) -> List<Html> {
  var lines = List<Html>()
  for i, line in wrapping.at_spaces(text, width / size, width_in_ems) {
    baseline = top + size * (1.0 + F64(i) * line_spacing)
    fitted = min(size, width / width_in_ems(line)).to_fixed(1)
    lines.push("<text x='{x}' y='{baseline.round()}' font-size='{fitted}'>{line}</text>\n")
  }

  lines
}

// The viewer chooses the font, so this errs on the wide side of Helvetica.
fn width_in_ems(text: Str) -> F64 {
  text.char_list().sum(char => match char {
    'M' | 'W' | 'm' | '@' | '%' => 1.02
    'w' | '&' | '+' | '<' | '=' | '>' | '~' => 0.78
    _ if unicode.is_upper(char) => 0.78
    else => 0.56 * F64(unicode.char_width(char))
  })
}

pub fn Page.svg(self) -> Text {
  height = (@bottom + margin).ceil()
  svg: Html = """
    <svg xmlns="http://www.w3.org/2000/svg" width="{page_width}" height="{height}"
      viewBox="0 0 {page_width} {height}" font-family="Helvetica, Arial, sans-serif" fill="#1c1c24">
    <rect width="100%" height="100%" fill="#fff"/>
    {@parts}</svg>

    """
  svg.xml()
}

// The pixels are one image. As shapes of their own, the small ones would be blended with the page.
fn pixels(frame: Frame, scale: Scale, area: Area) -> Html {
  shades = scale.shades(frame)
  colors = List.filled_by(palette.shade_count, shade => palette.color(shade))
  file = png.encode(frame.width, shades, colors)
  image = Url.picture("data:image/png;base64,{codec.base64(file)}") else panic("a PNG is a picture")

  // A viewer that doesn't know `pixelated` falls back on the older word for sharp pixels.
  """
    <svg x="{area.left}" y="{area.top}" width="{area.width}" height="{area.height}">
    <image width="100%" height="100%" preserveAspectRatio="none" image-rendering="optimizeSpeed"
      style="image-rendering: pixelated" href="{image}"/></svg>

    """
}

fn scale_bar(scale: Scale, bar: Area) -> Html {
  var stops = List<Html>(), labels = List<Html>()
  for shade in 0..palette.shade_count by 5 {
    offset = F64(shade) / F64(palette.shade_count - 1)
    stops.push("<stop offset='{offset.to_fixed(3)}' stop-color='{palette.color(shade)}'/>")
  }

  right = bar.left + bar.width
  for tick in scale.ticks() {
    y = (bar.top + bar.height * (1.0 - scale.fraction(tick))).round()
    number = tick.to_fixed(2).without_trailing_zeros()
    labels.push("""
      <path d="M{right} {y}h5" stroke="#1c1c24"/>
      <text x="{right + 8.0}" y="{y + 4.0}" font-size="13">{number} °C</text>

      """)
  }

  """
    <linearGradient id="iron" x1="0" y1="1" x2="0" y2="0">{stops}</linearGradient>
    <rect x="{bar.left}" y="{bar.top}" width="{bar.width}" height="{bar.height}" fill="url(#iron)"/>
    {labels}
    """
}
