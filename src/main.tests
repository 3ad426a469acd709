// Runs the real main on a simulated machine, for the tests in command/, which has a file for each
// subject.
import tasks
import server/scenarios { CommandResult, read_file, run_command, write_file }
import ./command/inputs { Finding, WallFile, hall, report_of }

pub const hall_answers = """
  Answers: Hall
  Seen from inside. Air 20 °C inside, -5 °C outside. Camera noise 0.050 °C, blur 10 mm.
  Layers from the inside: 12 mm drywall, 90 mm mineral wool.

  No.  Feature  What it is                Surface °C  Blurred °C  Verdict
    1  Post     wood stud in layer 2          -1.741      -1.716  noticeable
    2  Hole     no insulation in layer 2      -5.893      -5.870  noticeable
    3  Riser    60 °C pipe, 20 mm deep        +7.816      +6.525  noticeable
    4  Bell     0 A cable, 92 mm deep         +0.038      +0.037  lost in noise

  3 of 4 hidden features could be noticed.

  """

// Runs a scene on a machine that has this wall in wall.json.
pub fn with_wall(file: WallFile, scene: fn()) {
  scenarios.run(main, autostart: false, files: [("wall.json", file.as_json())], scene)
}

fn main_in_little_memory() -> u8 {
  tasks.isolated(limits: tasks.Limits { memory: 32 << 20 }, () => main()) catch _ { 102 }
}

pub fn with_wall_in_little_memory(file: WallFile, scene: fn()) {
  source = file.as_json()
  scenarios.run(main_in_little_memory, autostart: false, files: [("wall.json", source)], scene)
}

pub fn pages() -> List<Text?> {
  ["picture", "answers", "graded"].map(name => read_file("out/{name}.svg"))
}

// Returns the lines that a run prints below the answers' heading. With findings, it grades a report
// of them.
pub fn printed_for(file: WallFile, findings: [Finding]? = none) -> Text? {
  var stdout = ""
  with_wall(file, () => {
    var command = "wall.json -o out"
    if findings is some(reported) {
      write_file("report.json", report_of(reported))
      command.add(" --grade report.json")
    }

    result = run_command(command)
    expect result.exit_code == 0 and result.stderr == ""
    stdout = result.stdout
  })

  below_heading = try stdout.cut_text("\n\n").1
  below_heading.strip_suffix("\n")
}

pub fn expect_refused(file: WallFile, message: Str) {
  with_wall(file, () => {
    expect run_command("wall.json -o out") == refused(message)
    expect pages() == [none, none, none]
  })
}

pub fn refused(message: Str) -> CommandResult {
  CommandResult { exit_code: 1, stderr: "warm-shapes: {message}\n" }
}

// Leaves a report in report.json, and its graded page in out.
pub fn grade_hall() {
  write_file("report.json", report_of([("stud", 20, 50)]))
  expect run_command("wall.json -o out --grade report.json").exit_code == 0
}
