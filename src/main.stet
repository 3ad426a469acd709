// The command itself, and the only module that touches files.
import cli
import io
import system
import ./answer_page
import ./description { Description }
import ./grade_sheet
import ./graded_page
import ./grading { Grades }
import ./grid { Grid }
import ./picture
import ./report { Report }
import ./sheet
import ./survey { Survey }
import ./wall { Wall }

// The claims on `run` and `save` cover every way that this program can change a file.
claim never uses files except [io.read, save]
claim never uses save except [run]

// Simulates a thermal camera's view of a wall, and prints which hidden features could be noticed.
data Options {
  wall_file: cli.File,           // the wall's description, in JSON
  out: cli.File,                 // the folder for picture.svg, answers.svg and any graded.svg
  grade: cli.File?,              // a trainee's report to grade, in JSON
  max_cells: Size = 10_000_000,  // refuse a larger grid, which could use up the memory
}

Options is cli.Cli {
  wall_file as "WALL", out as "-o --out FOLDER", grade as "--grade REPORT"
}

table Trouble | exit_code: u8 {
  refused     | 1
  unreadable  | 2
  output_lost | 3
}

type Failure { trouble: Trouble, message: Text }

fn Failure.new(trouble: Trouble, message: Str) -> Failure { Failure { trouble, message } }

fn read_wall(file: Path) -> Wall {
  source = io.read(file) catch e { fail Failure(:unreadable, "{e}") }
  described = description.parse(source) catch e { fail Failure(:refused, "{e}") }
  Wall(described) catch e { fail Failure(:refused, e.message()) }
}

fn read_report(file: Path, described: Description) -> Report {
  source = io.read(file) catch e { fail Failure(:unreadable, "{e}") }
  parsed = report.parse(source) catch e { fail Failure(:refused, "in the report, {e}") }
  if parsed.first_stray(described) is some(index) {
    fail Failure(
      :refused,
      "finding {index + 1}, {parsed.findings[index].words()}, is off the picture, "
        + "which is {described.width_mm} mm wide and {described.height_mm} mm high",
    )
  }

  parsed
}

fn picture_in(folder: Path) -> Path { "{folder}/picture.svg" }
fn answers_in(folder: Path) -> Path { "{folder}/answers.svg" }
fn graded_in(folder: Path) -> Path { "{folder}/graded.svg" }

// The files that a run reads, and so must never overwrite.
type Inputs { wall_file: Path, report_file: Path? }

// The SVG of each page that a run saves.
type Pages { picture_svg: Text, answers_svg: Text, graded_svg: Text? = none }

fn save(pages: Pages, folder: Path, inputs: Inputs) {
  claim never uses files except [io.is_same_file, io.make_folders, io.lock, io.remove, io.save]

  // The old answers and grades are gone before the picture changes, and the new ones only come
  // after it.
  claim before io.remove(_, _) { io.lock returned _ }
  claim before io.save(file, contents, _) {
    io.remove(graded_in(folder), true) returned _
      and io.remove(answers_in(folder), true) returned _
      and match io.save.calls.size {
        0 => file == picture_in(folder) and contents == pages.picture_svg
        1 => io.save(picture_in(folder), pages.picture_svg, true) returned _
          and file == answers_in(folder)
          and contents == pages.answers_svg
        else => io.save(answers_in(folder), pages.answers_svg, true) returned _
          and file == graded_in(folder)
          and pages.graded_svg is some(page)
          and contents == page
      }
  }

  // Nothing is removed or replaced until it's known to be neither the wall nor the report.
  claim before io.remove(file, _) {
    io.is_same_file(inputs.wall_file, file) returned false
      and if inputs.report_file is some(report_file) {
        io.is_same_file(report_file, file) returned false
      }
  }

  claim before io.save(file, _, _) {
    io.is_same_file(inputs.wall_file, file) returned false
      and if inputs.report_file is some(report_file) {
        io.is_same_file(report_file, file) returned false
      }
  }

  claim if succeeds {
    io.save(answers_in(folder), pages.answers_svg, true) returned _
  }

  claim if succeeds and pages.graded_svg is some(page) {
    io.save(graded_in(folder), page, true) returned _
  }

  (picture_file, answers_file, graded_file) =
    (picture_in(folder), answers_in(folder), graded_in(folder))
  for file in [picture_file, answers_file, graded_file] {
    if io.is_same_file(inputs.wall_file, file) {
      fail Failure(:refused, "the output would overwrite the description")
    }

    if inputs.report_file is some(report_file) and io.is_same_file(report_file, file) {
      fail Failure(:refused, "the output would overwrite the report")
    }
  }

  io.make_folders(folder)
  _lock = io.lock("{folder}/")  // Without it, two runs could each leave some of the files.

  // The old pages go first, so that a run that's cut short can't leave them with a new picture.
  io.remove(graded_file)
  io.remove(answers_file)
  io.save(picture_file, pages.picture_svg)

  // Saving follows links, so the picture may have landed where answers are about to go. That only
  // shows now, since a link can lead to a file that isn't there yet.
  for file in [answers_file, graded_file] {
    if io.is_same_file(picture_file, file) {
      io.remove(file)
      fail Failure(
        :output_lost,
        "picture.svg is a link to another of the pages, so remove the link",
      )
    }
  }

  io.save(answers_file, pages.answers_svg)
  if pages.graded_svg is some(page) { io.save(graded_file, page) }
}

fn run(options: Options) {
  // No grid is ever made that's larger than the user allows.
  claim every Grid.new returned made { made.cell_count() <= options.max_cells }

  // The pages, and what's printed, come from one survey of the wall that was read.
  claim Survey.new.calls.size <= 1
  claim before Wall.new(described) {
    last description.parse returned parsed and identical(described, parsed)
  }

  claim before Survey.new(surveyed, _) { last Wall.new returned wall and identical(surveyed, wall) }

  claim before picture.practice(_, frame) {
    last Survey.new returned survey and identical(frame, survey.picture)
  }

  claim before answer_page.draw(_, drawn) {
    last Survey.new returned survey and identical(drawn, survey)
  }

  claim before sheet.as_text(_, listed) {
    last Survey.new returned survey and identical(listed, survey.answers)
  }

  // The report that was read is graded against those answers, and only if it's all on the picture.
  // The same grades are printed and drawn.
  claim before Grades.new(described, answers, findings) {
    last Wall.new returned wall
      and identical(described, wall.description)
      and last Survey.new returned survey
      and identical(answers, survey.answers)
      and last report.parse returned parsed
      and findings == parsed.findings
      and every finding in findings { report.is_on_picture(finding, described) }
  }

  claim before grade_sheet.as_text(_, _, listed) {
    last Grades.new returned given and listed == given
  }

  claim before graded_page.draw(_, drawn, _, marked) {
    last Survey.new returned survey
      and identical(drawn, survey)
      and last Grades.new returned given
      and marked == given
  }

  // The files that `save` keeps clear of are the ones that the user named.
  claim before save(_, _, inputs) {
    inputs.wall_file == options.wall_file.path() and inputs.report_file == options.grade?.path()
  }

  // Files only change once the wall is accepted, and each page is saved as it was drawn.
  claim before save(pages, _, _) {
    last picture.practice returned picture_svg
      and pages.picture_svg == picture_svg
      and last answer_page.draw returned answers_svg
      and pages.answers_svg == answers_svg
      and if options.grade is none {
        pages.graded_svg is none
      } else {
        last graded_page.draw returned graded_svg and pages.graded_svg == graded_svg
      }
  }

  // What's printed is the list of answers, and then the grades if they were asked for.
  claim before io.write_stdout(printed) {
    last sheet.as_text returned listed
      and if options.grade is none {
        printed == listed.bytes
      } else {
        last grade_sheet.as_text returned graded and printed == listed.bytes + graded.bytes
      }
  }

  // A run only succeeds if it has saved and printed.
  claim if succeeds { save returned _ and io.write_stdout returned _ }

  inputs = Inputs { wall_file: options.wall_file.path(), report_file: options.grade?.path() }
  wall = read_wall(inputs.wall_file)
  described = wall.description
  optional_report = inputs.report_file.map(file => read_report(file, described))
  grid = Grid(wall, options.max_cells) catch e {
    count = e.needed.text().with_commas()
    fail Failure(:refused, "the grid needs {count} cells, so raise cell_mm or --max-cells")
  }

  survey = Survey(wall, grid) catch e { fail Failure(:refused, "{e}") }
  var pages = Pages {
    picture_svg: picture.practice(described, survey.picture),
    answers_svg: answer_page.draw(described, survey),
  }

  var printed = sheet.as_text(described, survey.answers)
  if optional_report is some(report) {
    grades = Grades(described, survey.answers, report.findings)
    printed.add(grade_sheet.as_text(report, survey.answers, grades))
    pages.graded_svg = graded_page.draw(described, survey, report, grades)
  }

  save(pages, options.out.path(), inputs) catch io.Error(e) { fail Failure(:output_lost, "{e}") }
  io.write_stdout(printed) catch e { fail Failure(:output_lost, "{e}") }
}

fn main() -> u8 {
  options = cli.read<Options>("warm-shapes") catch e { return cli.report(e) }
  run(options) catch e {
    return io.report(e.trouble.exit_code, "warm-shapes: {system.unquoted_line(e.message)}")
  }

  0
}
