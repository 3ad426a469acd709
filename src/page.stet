// An SVG page, places on it, and text that's wrapped to fit. It knows nothing about walls.
import markup
import unicode
import unicode/wrapping

pub const page_width = 1130.0
pub const margin = 28.0
pub const text_size = 15.0
pub const line_spacing = 1.4

// A place on the page, from its top left corner.
pub data Dot { x: F64, y: F64 }

pub fn Dot.distance(self, other: Dot) -> F64 { (@x - other.x).hypot(@y - other.y) }

// A rectangle on the page.
pub data Area { left: F64, top: F64, width: F64, height: F64 }

// A page grows downward as things are added. `bottom` is where the next one goes.
pub data Page { parts: List<Html> = [], bottom: F64 = margin }

pub fn Page.add_paragraph(edit self, text: Str, size: F64 = text_size) {
  lines = wrapped_text(text, margin, @bottom, page_width - 2.0 * margin, size)
  @bottom += F64(lines.size) * size * line_spacing
  @parts.append(lines)
}

// Returns an element for each line. A word that's too long for a line is drawn smaller.
pub fn wrapped_text(text: Str, x: F64, top: F64, width: F64, size: F64) -> List<Html> {
  var lines = List<Html>()
  for i, line in wrapping.at_spaces(text, width / size, width_in_ems) {
    baseline = top + size * (1.0 + F64(i) * line_spacing)
    fitted = min(size, width / width_in_ems(line)).to_fixed(1)
    lines.push("<text x='{x}' y='{baseline.round()}' font-size='{fitted}'>{line}</text>\n")
  }

  lines
}

// The viewer chooses the font, so this errs on the wide side of Helvetica.
fn width_in_ems(text: Str) -> F64 {
  text.char_list().sum(char => match char {
    'M' | 'W' | 'm' | '@' | '%' => 1.02
    'w' | '&' | '+' | '<' | '=' | '>' | '~' => 0.78
    _ if unicode.is_upper(char) => 0.78
    else => 0.56 * F64(unicode.char_width(char))
  })
}

pub fn Page.svg(self) -> Text {
  height = (@bottom + margin).ceil()
  svg: Html = """
    <svg xmlns="http://www.w3.org/2000/svg" width="{page_width}" height="{height}"
      viewBox="0 0 {page_width} {height}" font-family="Helvetica, Arial, sans-serif" fill="#1c1c24">
    <rect width="100%" height="100%" fill="#fff"/>
    {@parts}</svg>

    """
  svg.xml()
}
