// Draws the answer sheet as SVG: the picture with each feature traced and numbered, and a table.
import markup
import ./description { Description }
import ./page { Dot, Page, line_spacing, margin, text_size, wrapped_text }
import ./picture
import ./sheet { Column }
import ./survey { Answer, Survey }
import ./tracing { badge, badge_radius }

const row_padding = 6.0

// Together these fill the page between its margins. A lagged pipe takes more room to describe.
table column_width(column: Column, has_lagging: Bool) -> F64 {
  :number                    | _     => 38.0
  :feature                   | false => 370.0
  :feature                   | true  => 260.0
  :what                      | false => 274.0
  :what                      | true  => 384.0
  :on_surface or :after_blur | _     => 100.0
  :verdict                   | _     => 192.0
}

pub fn draw(described: Description, survey: Survey) -> Text {
  var page = Page {}
  area = picture.add_photo(edit page, "Answers: {described.title}", described, survey.picture)
  traced = tracing.draw(survey.answers, described, area)
  page.parts.append(traced.lines + traced.badges)
  page.add_paragraph(sheet.layers(described))
  page.bottom += 12.0
  page.add_paragraph(sheet.score(survey.answers), 19.0)
  if sheet.caution(survey.answers) is some(line) { page.add_paragraph(line) }
  if not survey.answers.is_empty() {
    add_table(edit page, survey.answers)
    page.bottom += 12.0
    page.add_paragraph(
      "Solid lines trace what could be noticed, and dashed lines what couldn't. {sheet.key}",
      13.0,
    )
  }

  page.svg()
}

fn add_table(edit page: Page, answers: [Answer]) {
  has_lagging = answers.any(answer => answer.placed.feature is :pipe(pipe) and pipe.lagging_mm > 0)
  add_row(edit page, "bold", has_lagging, column => column.heading)
  for index, answer in answers {
    place = Dot { x: margin + badge_radius, y: page.bottom + badge_radius + 4.0 }
    page.parts.push(badge(index, answer, place))
    add_row(edit page, "normal", has_lagging, column => if column == :number {
      ""
    } else {
      sheet.cell(column, index, answer)
    })
  }
}

fn add_row(edit page: Page, weight: Str, has_lagging: Bool, text_in: fn(Column) -> Text) {
  var texts = List<Html>(), x = margin, line_count = 1
  for column in Column.all {
    width = column_width(column, has_lagging)
    lines =
      wrapped_text(text_in(column), x, page.bottom + row_padding, width - row_padding, text_size)
    line_count = max(line_count, lines.size)
    texts.append(lines)
    x += width
  }

  page.bottom += F64(line_count) * text_size * line_spacing + 2.0 * row_padding
  page.parts.push("""
    <g font-weight="{weight}">{texts}</g>
    <path d="M{margin} {page.bottom.round() + 0.5}H{x}" stroke="#d8d8e0"/>

    """)
}
