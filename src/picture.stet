// Draws the practice page, whose false-color photo heads the other two pages as well.
import codec
import markup
import ./camera { Frame }
import ./description { Description }
import ./page { Area, Dot, Page, margin }
import ./palette { Scale }
import ./png
import ./rulers
import ./sheet

const photo_room = (940.0, 760.0)
const shortest_scale_bar = 220.0

pub fn practice(described: Description, frame: Frame) -> Text {
  var page = Page {}
  _ = add_photo(edit page, described.title, described, frame)
  page.svg()
}

// Adds a heading, the false-color picture, its rulers and its scale. Returns where the wall is.
pub fn add_photo(edit page: Page, heading: Str, described: Description, frame: Frame) -> Area {
  page.add_paragraph(heading, 24.0)
  page.add_paragraph(sheet.conditions(described))

  (width, height) = (F64(described.width_mm), F64(described.height_mm))
  zoom = min(photo_room.0 / width, photo_room.1 / height)
  area = Area {
    left: margin + rulers.room_left,
    top: page.bottom.round() + 16.0,
    width: width * zoom,
    height: height * zoom,
  }

  bar = Area {
    ..area,
    left: area.left + area.width + 22.0,  // The bottom ruler's last label may stick out by 20.
    width: 16.0,
    height: max(area.height, shortest_scale_bar),
  }

  scale = described.camera.scale_c.map(ends => Scale.between(ends)) else Scale.fitting(frame)
  page.parts.push(pixels(frame, scale, area))
  page.parts.push(rulers.draw(described.width_mm, described.height_mm, area))
  page.parts.push(scale_bar(scale, bar))

  page.bottom = area.top + max(bar.height, area.height + rulers.room_below) + 10.0
  page.add_paragraph("The wall is {described.width_mm} mm wide and {described.height_mm} mm high.")
  area
}

// Finds a place that's read off the rulers, on a photo that's drawn in `area`.
pub fn on_page(at_mm: (Int, Int), described: Description, area: Area) -> Dot {
  Dot {
    x: area.left + area.width * F64(at_mm.0) / F64(described.width_mm),
    y: area.top + area.height * (1.0 - F64(at_mm.1) / F64(described.height_mm)),
  }
}

// The pixels are one image. As shapes of their own, the small ones would be blended with the page.
fn pixels(frame: Frame, scale: Scale, area: Area) -> Html {
  shades = scale.shades(frame)
  colors = List.filled_by(palette.shade_count, shade => palette.color(shade))
  file = png.encode(frame.width, shades, colors)
  image = Url.picture("data:image/png;base64,{codec.base64(file)}") else panic("a PNG is a picture")

  // A viewer that doesn't know `pixelated` falls back on the older word for sharp pixels.
  """
    <svg x="{area.left}" y="{area.top}" width="{area.width}" height="{area.height}">
    <image width="100%" height="100%" preserveAspectRatio="none" image-rendering="optimizeSpeed"
      style="image-rendering: pixelated" href="{image}"/></svg>

    """
}

fn scale_bar(scale: Scale, bar: Area) -> Html {
  var stops = List<Html>(), labels = List<Html>()
  for shade in 0..palette.shade_count by 5 {
    offset = F64(shade) / F64(palette.shade_count - 1)
    stops.push("<stop offset='{offset.to_fixed(3)}' stop-color='{palette.color(shade)}'/>")
  }

  right = bar.left + bar.width
  for tick in scale.ticks() {
    y = (bar.top + bar.height * (1.0 - scale.fraction(tick))).round()
    number = tick.to_fixed(2).without_trailing_zeros()
    labels.push("""
      <path d="M{right} {y}h5" stroke="#1c1c24"/>
      <text x="{right + 8.0}" y="{y + 4.0}" font-size="13">{number} °C</text>

      """)
  }

  """
    <linearGradient id="iron" x1="0" y1="1" x2="0" y2="0">{stops}</linearGradient>
    <rect x="{bar.left}" y="{bar.top}" width="{bar.width}" height="{bar.height}" fill="url(#iron)"/>
    {labels}
    """
}
