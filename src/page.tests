import html
import ./read_back { between }

test "text wraps at spaces, and a long word shrinks to fit" {
  lines = wrapped_text("one two {"x".repeat(20)}", 0.0, 0.0, 56.0, 10.0)
  expect lines.size == 2
  expect lines[0].text().contains("font-size='10.0'>one two<")
  expect lines[1].text().contains("font-size='5.0'>xx")
}

// The width of each printable ASCII character in Helvetica and Arial, in thousandths of an em.
const helvetica = [
  278, 278, 355, 556, 556, 889, 667, 191, 333, 333, 389, 584, 278, 333, 278, 278,
  556, 556, 556, 556, 556, 556, 556, 556, 556, 556, 278, 278, 584, 584, 584, 556,
  1015, 667, 667, 722, 722, 667, 611, 778, 722, 278, 500, 667, 556, 833, 722, 778,
  667, 778, 722, 667, 611, 722, 667, 944, 667, 667, 611, 278, 278, 278, 469, 556,
  333, 556, 556, 500, 556, 556, 278, 556, 556, 222, 222, 500, 222, 833, 556, 556,
  556, 556, 333, 500, 278, 556, 500, 722, 500, 500, 500, 334, 260, 334, 584,
]

type Printable = u8 where 32 <= it <= 126
type Repeats = Int where 1 <= it <= 12

test "no line is wider than its room, whatever its letters" (
  runs: List<(Printable, Repeats, Bool)>,
) {
  var text = ""
  for (byte, repeats, ends_word) in runs {
    text.add("{Char(byte)}".repeat(repeats) + if ends_word { " " } else { "" })
  }

  for line in wrapped_text(text, 0.0, 0.0, 120.0, 15.0) {
    size = between(line.text(), "font-size='", "'")[0].to_float() else panic("no size")
    shown = html.unescape(between(line.text(), "'>", "</text>")[0])
    ems = F64(shown.bytes.sum(byte => helvetica[byte - 32])) / 1000.0
    expect ems * (size - 0.05) <= 120.0  // The size is rounded to a tenth.
  }
}
