// sprite-outlines FOLDER --budget CORNERS --corner-cost PIXELS [--json]
import cli
import io
import system
import ./manifest
import ./plans { Terms }
import ./reports { Report }

// Wraps each sprite that FOLDER/sprites.json lists in a polygon with few corners.
data Options {
  folder: cli.File,
  budget: Size,       // the most corners that all the outlines may have together
  corner_cost: Size,  // what each corner beyond four costs, in pixels drawn
  json: Bool,         // print JSON in place of a table
}

Options is cli.Cli {
  folder as "FOLDER"
  budget as "-b --budget CORNERS"
  corner_cost as "-c --corner-cost PIXELS"
}

fn make_report(folder: Path, terms: Terms) -> Report {
  sprites = manifest.load_sprites(folder)
  Report(sprites, plans.choose_outlines(sprites, terms), terms)
}

// Prints the message on standard error, with any control characters escaped, and returns the code.
fn report_error(exit_code: u8, message: Str) -> u8 {
  io.report(exit_code, "sprite-outlines: {system.unquoted_line(message)}")
}

fn main() -> u8 {
  options = cli.read<Options>("sprite-outlines") catch e { return cli.report(e) }
  terms = Terms { budget: options.budget, corner_cost: options.corner_cost }
  report = make_report(options.folder.path(), terms) catch failure {
    return match failure {
      plans.BudgetTooSmall(e) => report_error(
        1,
        "the budget is too small: the simplest outlines found need {e.needed} corners",
      )
      manifest.BadInput(e) => report_error(2, "{e.file}: {e.problem}")
      io.Error(e) => report_error(2, "{e.unquoted()}")
    }
  }

  io.write_stdout(if options.json { report.as_json() } else { report.as_table() }) catch e {
    return report_error(3, "the output is incomplete: {e}")
  }

  0
}
