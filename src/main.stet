// The command itself, and the only module that touches files.
import cli
import io
import system
import ./description
import ./grid { Grid }
import ./sheet
import ./survey { Survey }
import ./wall { Wall }

// Simulates a thermal camera's view of a wall, and prints which hidden features could be noticed.
data Options {
  wall: cli.File,                // the wall's description, in JSON
  max_cells: Size = 10_000_000,  // refuse a larger grid, which could use up the memory
}

Options is cli.Cli { wall as "WALL" }

table Trouble | exit_code: u8 {
  refused     | 1
  unreadable  | 2
  output_lost | 3
}

type Failure { trouble: Trouble, message: Text }

fn Failure.new(trouble: Trouble, message: Str) -> Failure { Failure { trouble, message } }

fn read_wall(file: cli.File) -> Wall {
  source = io.read(file.path()) catch e { fail Failure(:unreadable, "{e}") }
  described = description.parse(source) catch e { fail Failure(:refused, "{e}") }
  Wall(described) catch e { fail Failure(:refused, e.message()) }
}

fn run(options: Options) {
  built = read_wall(options.wall)
  cells = Grid(built)
  if cells.cell_count() > options.max_cells {
    fail Failure(
      :refused,
      "the grid needs {cells.cell_count().with_commas()} cells, so raise cell_mm or --max-cells",
    )
  }

  found = Survey(built, cells) catch e { fail Failure(:refused, "{e}") }
  io.write_stdout(sheet.as_text(built.description, found.answers)) catch e {
    fail Failure(:output_lost, "{e}")
  }
}

fn main() -> u8 {
  options = cli.read<Options>("warm-shapes") catch e { return cli.report(e) }
  run(options) catch e {
    return io.report(e.trouble.exit_code, "warm-shapes: {system.unquoted_line(e.message)}")
  }

  0
}
