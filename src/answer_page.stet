// Draws the answer sheet as SVG: the picture with each feature traced and numbered, and a table.
import markup
import ./description { Description }
import ./page { Dot, Page, line_spacing, margin, text_size, wrapped_text }
import ./picture
import ./sheet { Column }
import ./survey { Answer, Survey }
import ./tracing { badge, badge_radius }

const row_padding = 6.0

// Together these fill the page between its margins.
table usual_width(column: Column) -> F64 {
  :number                    => 38.0
  :feature                   => 370.0
  :what                      => 274.0
  :on_surface or :after_blur => 100.0
  :verdict                   => 192.0
}

// A lagged pipe takes this much more room to describe, which the features' names give up.
const room_for_lagging = 110.0

pub fn draw(described: Description, survey: Survey) -> Text {
  var page = Page {}
  area = picture.add_photo(edit page, "Answers: {described.title}", described, survey.picture)
  traced = tracing.draw(survey.answers, described, area)
  page.parts.append(traced.lines + traced.badges)
  page.add_paragraph(sheet.layers(described))
  page.bottom += 12.0
  page.add_paragraph(sheet.score(survey.answers), 19.0)
  if sheet.caution(survey.answers) is some(line) { page.add_paragraph(line) }
  if not survey.answers.is_empty() {
    add_table(edit page, survey.answers)
    page.bottom += 12.0
    page.add_paragraph(
      "Solid lines trace what could be noticed, and dashed lines what couldn't. {sheet.key}",
      13.0,
    )
  }

  page.svg()
}

fn column_widths(answers: [Answer]) -> List<F64> {
  var widths = Column.all.map(column => usual_width(column))
  if answers.any(answer => answer.placed.feature is :pipe(pipe) and pipe.lagging_mm > 0) {
    widths[Int(Column.what)] += room_for_lagging
    widths[Int(Column.feature)] -= room_for_lagging
  }

  widths
}

fn add_table(edit page: Page, answers: [Answer]) {
  widths = column_widths(answers)
  add_row(edit page, "bold", widths, column => column.heading)
  for index, answer in answers {
    place = Dot { x: margin + badge_radius, y: page.bottom + badge_radius + 4.0 }
    page.parts.push(badge(index, answer, place))
    add_row(edit page, "normal", widths, column => if column == :number {
      ""
    } else {
      sheet.cell(column, index, answer)
    })
  }
}

fn add_row(edit page: Page, weight: Str, widths: [F64], text_in: fn(Column) -> Text) {
  var texts = List<Html>(), x = margin, line_count = 1
  for column in Column.all {
    width = widths[Int(column)]
    lines =
      wrapped_text(text_in(column), x, page.bottom + row_padding, width - row_padding, text_size)
    line_count = max(line_count, lines.size)
    texts.append(lines)
    x += width
  }

  page.bottom += F64(line_count) * text_size * line_spacing + 2.0 * row_padding
  page.parts.push("""
    <g font-weight="{weight}">{texts}</g>
    <path d="M{margin} {page.bottom.round() + 0.5}H{x}" stroke="#d8d8e0"/>

    """)
}
