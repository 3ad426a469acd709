// The command itself, and the only module that touches files.
import cli
import io
import system
import ./answer_page
import ./description { Description }
import ./grade_sheet
import ./graded_page
import ./grading { Grades }
import ./grid { Grid }
import ./picture
import ./report { Report }
import ./sheet
import ./survey { Survey }
import ./wall { Wall }

// The claims on `run` and `save` cover every way that this program can change a file.
claim never uses files except [io.read, save]
claim never uses save except [run]

// Simulates a thermal camera's view of a wall, and prints which hidden features could be noticed.
data Options {
  wall: cli.File,                // the wall's description, in JSON
  out: cli.File,                 // the folder for picture.svg, answers.svg and any graded.svg
  grade: cli.File?,              // a trainee's report to grade, in JSON
  max_cells: Size = 10_000_000,  // refuse a larger grid, which could use up the memory
}

Options is cli.Cli {
  wall as "WALL", out as "-o --out FOLDER", grade as "--grade REPORT"
}

table Trouble | exit_code: u8 {
  refused     | 1
  unreadable  | 2
  output_lost | 3
}

type Failure { trouble: Trouble, message: Text }

fn Failure.new(trouble: Trouble, message: Str) -> Failure { Failure { trouble, message } }

fn read_wall(file: Path) -> Wall {
  source = io.read(file) catch e { fail Failure(:unreadable, "{e}") }
  described = description.parse(source) catch e { fail Failure(:refused, "{e}") }
  Wall(described) catch e { fail Failure(:refused, e.message()) }
}

fn read_report(file: Path, described: Description) -> Report {
  source = io.read(file) catch e { fail Failure(:unreadable, "{e}") }
  handed_in = report.parse(source) catch e { fail Failure(:refused, "in the report, {e}") }
  if handed_in.first_stray(described) is some(index) {
    fail Failure(
      :refused,
      "finding {index + 1}, {handed_in.findings[index].words()}, is off the picture, "
        + "which is {described.width_mm} mm wide and {described.height_mm} mm high",
    )
  }

  handed_in
}

fn picture_in(folder: Path) -> Path { "{folder}/picture.svg" }
fn answers_in(folder: Path) -> Path { "{folder}/answers.svg" }
fn graded_in(folder: Path) -> Path { "{folder}/graded.svg" }

fn save(
  folder: Path,
  wall_file: Path,
  report_file: Path?,
  practice: Str,
  answers: Str,
  graded: Text?,
) {
  claim never uses files except [io.is_same_file, io.make_folders, io.lock, io.remove, io.save]

  // The old answers and grades are gone before the picture changes, and the new ones only come
  // after it.
  claim before io.remove(_, _) { io.lock returned _ }
  claim before io.save(file, contents, _) {
    io.remove(graded_in(folder), true) returned _
      and io.remove(answers_in(folder), true) returned _
      and match io.save.calls.size {
        0 => file == picture_in(folder) and contents == practice
        1 => io.save(picture_in(folder), practice, true) returned _
          and file == answers_in(folder)
          and contents == answers
        else => io.save(answers_in(folder), answers, true) returned _
          and file == graded_in(folder)
          and graded is some(page)
          and contents == page
      }
  }

  // Nothing is removed or replaced until it's known to be neither the wall nor the report.
  claim before io.remove(file, _) {
    io.is_same_file(wall_file, file) returned false
      and if report_file is some(input) { io.is_same_file(input, file) returned false }
  }

  claim before io.save(file, _, _) {
    io.is_same_file(wall_file, file) returned false
      and if report_file is some(input) { io.is_same_file(input, file) returned false }
  }

  claim if succeeds { io.save(answers_in(folder), answers, true) returned _ }
  claim if succeeds and graded is some(page) { io.save(graded_in(folder), page, true) returned _ }

  (picture_file, answers_file, graded_file) =
    (picture_in(folder), answers_in(folder), graded_in(folder))
  for file in [picture_file, answers_file, graded_file] {
    if io.is_same_file(wall_file, file) {
      fail Failure(:refused, "the output would overwrite the description")
    }

    if report_file is some(input) and io.is_same_file(input, file) {
      fail Failure(:refused, "the output would overwrite the report")
    }
  }

  io.make_folders(folder)
  _lock = io.lock("{folder}/")  // Without it, two runs could each leave some of the files.

  // The old pages go first, so that a run that's cut short can't leave them with a new picture.
  io.remove(graded_file)
  io.remove(answers_file)
  io.save(picture_file, practice)

  // Saving follows links, so the picture may have landed where answers are about to go. That only
  // shows now, since a link can lead to a file that isn't there yet.
  for file in [answers_file, graded_file] {
    if io.is_same_file(picture_file, file) {
      io.remove(file)
      fail Failure(
        :output_lost,
        "picture.svg is a link to another of the pages, so remove the link",
      )
    }
  }

  io.save(answers_file, answers)
  if graded is some(page) { io.save(graded_file, page) }
}

fn run(options: Options) {
  // No grid is ever made that's larger than the user allows.
  claim every Grid.new returned made { made.cell_count() <= options.max_cells }

  // The pages, and what's printed, come from one survey of the wall that was read.
  claim Survey.new.calls.size <= 1
  claim before Wall.new(described) {
    last description.parse returned parsed and identical(described, parsed)
  }

  claim before Survey.new(surveyed, _) {
    last Wall.new returned built and identical(surveyed, built)
  }

  claim before picture.practice(_, frame) {
    last Survey.new returned found and identical(frame, found.picture)
  }

  claim before answer_page.draw(_, drawn) {
    last Survey.new returned found and identical(drawn, found)
  }

  claim before sheet.as_text(_, listed) {
    last Survey.new returned found and identical(listed, found.answers)
  }

  // The report that was read is graded against those answers, and only if it's all on the picture.
  // The same grades are printed and drawn.
  claim before Grades.new(described, answers, findings) {
    last Wall.new returned built
      and identical(described, built.description)
      and last Survey.new returned found
      and identical(answers, found.answers)
      and last report.parse returned parsed
      and findings == parsed.findings
      and every finding in findings { report.is_on_picture(finding, described) }
  }

  claim before grade_sheet.as_text(_, _, listed) {
    last Grades.new returned given and listed == given
  }

  claim before graded_page.draw(_, drawn, _, marked) {
    last Survey.new returned found
      and identical(drawn, found)
      and last Grades.new returned given
      and marked == given
  }

  // The files that `save` keeps clear of are the ones that the user named.
  claim before save(_, kept_wall, kept_report, _, _, _) {
    kept_wall == options.wall.path() and kept_report == options.grade?.path()
  }

  // Files only change once the wall is accepted, and each page is saved as it was drawn.
  claim before save(_, _, _, practice, answers, graded) {
    last picture.practice returned practice_page
      and practice == practice_page
      and last answer_page.draw returned answer_sheet
      and answers == answer_sheet
      and if options.grade is none {
        graded is none
      } else {
        last graded_page.draw returned page and graded == page
      }
  }

  // What's printed is the list of answers, and then the grades if they were asked for.
  claim before io.write_stdout(printed) {
    last sheet.as_text returned listed
      and if options.grade is none {
        printed == listed.bytes
      } else {
        last grade_sheet.as_text returned graded and printed == listed.bytes + graded.bytes
      }
  }

  // A run only succeeds if it has saved and printed.
  claim if succeeds { save returned _ and io.write_stdout returned _ }

  built = read_wall(options.wall.path())
  report_file = options.grade?.path()
  handed_in = report_file.map(file => read_report(file, built.description))
  cells = Grid(built, options.max_cells) catch e {
    count = e.needed.text().with_commas()
    fail Failure(:refused, "the grid needs {count} cells, so raise cell_mm or --max-cells")
  }

  found = Survey(built, cells) catch e { fail Failure(:refused, "{e}") }
  practice = picture.practice(built.description, found.picture)
  answers = answer_page.draw(built.description, found)
  var printed = sheet.as_text(built.description, found.answers), graded: Text? = none
  if handed_in is some(to_grade) {
    grades = Grades(built.description, found.answers, to_grade.findings)
    printed.add(grade_sheet.as_text(to_grade, found.answers, grades))
    graded = graded_page.draw(built.description, found, to_grade, grades)
  }

  (folder, wall_file) = (options.out.path(), options.wall.path())
  save(folder, wall_file, report_file, practice, answers, graded) catch io.Error(e) {
    fail Failure(:output_lost, "{e}")
  }

  io.write_stdout(printed) catch e { fail Failure(:output_lost, "{e}") }
}

fn main() -> u8 {
  options = cli.read<Options>("warm-shapes") catch e { return cli.report(e) }
  run(options) catch e {
    return io.report(e.trouble.exit_code, "warm-shapes: {system.unquoted_line(e.message)}")
  }

  0
}
