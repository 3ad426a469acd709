// The pages that a run leaves in its folder, even with failing disks, other runs and links.
import file_details
import io
import server/scenarios { CommandResult, check_concurrent, read_file, run_command, write_file }
import ../camera
import ../description
import ../grid { Grid }
import ../heat
import ../main { grade_hall, hall_answers, pages, refused, with_wall }
import ../picture
import ../read_back { between }
import ../wall { Wall }
import ./inputs { WallFile, hall, report_of }

test "saves the picture and the answer sheet, and prints the answers" with scenarios {
  with_wall(hall, () => {
    expect run_command("wall.json -o out") == CommandResult { stdout: hall_answers }
    expect read_file("out/answers.svg") is some(answers) and answers.contains(">Riser<")
    expect read_file("out/picture.svg") is some(svg)
      and svg.contains(">Hall<")
      and not svg.contains("Riser")
  })
}

// The pixels and their scale, as a page has them.
fn photo_in(file: Str) -> Text {
  svg = read_file(file) else panic("{file} wasn't saved")
  between(svg, "<svg x=", "The wall is")[0]
}

test "both pages show one picture, which has the camera's noise just once" with scenarios {
  wall = Wall(description.parse(hall.as_json()))
  (described, grid) = (wall.description, Grid(wall))
  face = heat.solve(described, grid, wall.hidden).inside_face
  recorded = camera.Lens(described, grid).view(face).with_noise(described.camera)
  with_wall(hall, () => {
    expect run_command("wall.json -o out").exit_code == 0
    expect read_file("out/picture.svg") == picture.practice(described, recorded)
    expect photo_in("out/answers.svg") == photo_in("out/picture.svg")
  })
}

test "grading adds a page and changes no other, and the next run removes it" with scenarios {
  with_wall(hall, () => {
    grade_hall()
    with_grades = pages()
    expect with_grades[2] is some(svg) and svg.contains(">Feature 1, Post: found by finding 1<")
    expect photo_in("out/graded.svg") == photo_in("out/picture.svg")

    expect run_command("wall.json -o out") == CommandResult { stdout: hall_answers }
    expect pages() == [with_grades[0], with_grades[1], none]
  })
}

test "never writes over the description" with scenarios {
  with_wall(hall, () => {
    file = each("picture.svg", "answers.svg", "graded.svg")
    write_file(file, hall.as_json())
    expect run_command("{file} -o .") == refused("the output would overwrite the description")
    expect read_file(file) == hall.as_json()
  })
}

test "never writes over the report" with scenarios {
  with_wall(hall, () => {
    file = each("picture.svg", "answers.svg", "graded.svg")
    write_file(file, report_of([]))
    expect run_command("wall.json -o . --grade {file}")
      == refused("the output would overwrite the report")
    expect read_file(file) == report_of([])
  })
}

test "reports a folder that can't be made" with scenarios {
  with_wall(hall, () => {
    result = run_command("wall.json -o wall.json")
    expect result.exit_code == 3 and result.stdout == ""
  })
}

fn write_other_wall() {
  write_file("other.json", WallFile { ..hall, title: "Porch" }.as_json())
}

test "a run that's refused leaves all three pages as they were" with scenarios {
  with_wall(hall, () => {
    grade_hall()
    earlier = pages()
    write_other_wall()
    write_file("stray.json", report_of([("stud", 201, 50)]))
    (inputs, exit_code) = each(
      ("other.json --grade stray.json", 1),
      ("other.json --grade wall.json", 1),
      ("other.json --grade none.json", 2),
      ("other.json --grade report.json --max-cells 1", 1),
      ("report.json", 1),
    )

    result = run_command("{inputs} -o out")
    expect result.exit_code == exit_code and result.stdout == ""
    expect pages() == earlier
  })
}

test "two runs into one folder act as if one ran after the other" with scenarios {
  with_wall(hall, () => {
    write_other_wall()
    check_concurrent("wall.json -o out", "other.json -o out")
  })
}

test "a run that grades and one that doesn't act as if one ran after the other" with scenarios {
  with_wall(hall, () => {
    write_other_wall()
    write_file("report.json", report_of([]))
    check_concurrent("wall.json -o out --grade report.json", "other.json -o out")
  })
}

test "whatever fails, answers are never left with another wall's picture" with scenarios {
  with_wall(hall, () => {
    write_other_wall()
    expect run_command("other.json -o out").exit_code == 0

    result = simulate(() => run_command("wall.json -o out"))
    has_new_picture = read_file("out/picture.svg") is some(svg) and svg.contains("Hall")
    if read_file("out/answers.svg") is some(answers) {
      expect answers.contains("Hall") == has_new_picture
    }

    if result.exit_code == 0 {
      expect has_new_picture and read_file("out/answers.svg") is not none
    }
  })
}

test "whatever fails, a graded page is never left with another wall's picture" with scenarios {
  with_wall(hall, () => {
    grade_hall()
    write_other_wall()

    grade = each("", " --grade report.json")
    result = simulate(() => run_command("other.json -o out{grade}"))
    has_new_picture = read_file("out/picture.svg") is some(svg) and svg.contains("Porch")
    graded = read_file("out/graded.svg")
    if graded is some(page) { expect page.contains("Porch") == has_new_picture }
    if result.exit_code == 0 {
      expect has_new_picture and (graded is none) == grade.is_empty()
    }
  })
}

test "if picture.svg is a link to a page with answers, the run fails and leaves none there"
    with scenarios {
  page: Path = each("answers.svg", "graded.svg")
  with_wall(hall, () => {
    write_file("report.json", report_of([]))
    io.make_folders("out")
    file_details.make_symlink(page, "out/picture.svg")
    expect run_command("wall.json -o out --grade report.json") == CommandResult {
      exit_code: 3,
      stderr: "warm-shapes: picture.svg is a link to another of the pages, so remove the link\n",
    }

    expect pages() == [none, none, none]
  })
}

// What a name in the folder can be before a run. The fourth name isn't a page.
type Entry = missing | file | link(FileNumber) | hard_link(FileNumber)
type FileNumber = Int where 0 <= it < 4

const file_names: List<Text> = ["picture.svg", "answers.svg", "graded.svg", "other.svg"]

fn lay_out(entries: [Entry; 4]) {
  folder = io.Folder.open_or_create("out")
  for i, entry in entries {
    if entry == :file { io.save("out/{file_names[i]}", "old") }
  }

  for i, entry in entries {
    match entry {
      :link(to) => file_details.make_symlink_below(folder, file_names[i], file_names[to])
      :hard_link(to) if entries[to] == :file =>
        file_details.make_hard_link("out/{file_names[to]}", "out/{file_names[i]}")
      else => {}
    }
  }
}

// Follows links, as a browser would.
fn opened(file: Path) -> Text? {
  io.read_text(file) catch _ { return none }
}

test "whatever links the folder has, a run leaves each page under its own name, or exits with 3" (
  entries: [Entry; 4],
  is_graded: Bool,
) with scenarios {
  with_wall(hall, () => {
    write_file("report.json", report_of([]))
    inputs = if is_graded { "wall.json --grade report.json" } else { "wall.json" }
    clean = run_command("{inputs} -o clean")
    lay_out(entries)
    result = run_command("{inputs} -o out")

    // Even a run that fails puts no answers where a trainee would look.
    expect [none, "old", opened("clean/picture.svg")].has(opened("out/picture.svg"))
    if result.exit_code == 0 {
      expect result == clean
      for i in 0..3 {
        expect opened("out/{file_names[i]}") == opened("clean/{file_names[i]}")
      }
    } else {
      expect result.exit_code == 3 and result.stdout == ""
      expect entries.any(entry => entry is :link(_))
    }
  })
}

test "picture.svg may be a link to a file that isn't a page" with scenarios {
  with_wall(hall, () => {
    lay_out([:link(3), :missing, :missing, each(Entry.missing, :file)])
    expect run_command("wall.json -o out") == CommandResult { stdout: hall_answers }
    expect opened("out/other.svg") is some(svg) and svg.contains(">Hall<")
  })
}
