// sprite-outlines FOLDER -b CORNERS -c PIXELS [--padding PIXELS] [--dents] [--json]
import cli
import io
import system
import ./manifest
import ./margins { Padding }
import ./masks { Mask }
import ./plans { Terms }
import ./reports { Entry, Report }
import ./safety

// Wraps each sprite that FOLDER/sprites.json lists in a polygon with few corners.
data Options {
  folder: cli.File,
  budget: Size,          // the most corners that all the outlines may have together
  corner_cost: Size,     // what each corner beyond four costs, in pixels drawn
  padding: Padding = 0,  // the margin to leave around each visible pixel, up to the sprite's border
  dents: Bool,           // let outlines turn inward, and give their triangles in the JSON
  json: Bool,            // print JSON in place of a table
}

Options is cli.Cli {
  folder as "FOLDER"
  budget as "-b --budget CORNERS"
  corner_cost as "-c --corner-cost PIXELS"
  padding as "--padding PIXELS"
}

// Nothing is printed but the help, or one report on the folder and the terms that were given.
claim never uses Stdout except [cli.read, cli.report, io.write_stdout]

claim before io.write_stdout(output) {
  not io.write_stdout called and any cli.read<Options>(_, _, _, _, _) returned options {
    any make_report(folder, terms, padding, allows_dents) returned report {
      folder == options.folder.path()
        and padding == options.padding
        and allows_dents == options.dents
        and terms.budget == options.budget
        and terms.corner_cost == options.corner_cost
        and output == if options.json { report.as_json() } else { report.as_table() }
    }
  }
}

spec fn is_safe(entry: Entry, frame: Mask, allows_dents: Bool) -> Bool {
  safety.is_safe_for(entry.corners(), frame)
    or (allows_dents and safety.is_safe_with_dents_for(entry.corners(), frame))
}

// The entry has the animation's name, and its corners are safe for each frame, both as it was read
// and with its margin.
spec fn wraps(
  entry: Entry,
  folder: Path,
  animation: manifest.Animation,
  padding: Padding,
  allows_dents: Bool,
) -> Bool {
  entry.name == animation.name and every file in animation.frames {
    any manifest.load_mask(from, name) returned frame {
      from == folder
        and name == file
        and is_safe(entry, frame, allows_dents)
        and is_safe(entry, margins.padded(frame, padding), allows_dents)
    }
  }
}

fn make_report(folder: Path, terms: Terms, padding: Padding, allows_dents: Bool) -> Report {
  // No visible pixel is cut off, in any frame that the list names.
  claim if succeeds {
    any manifest.load_manifest(from) returned listed {
      from == folder
        and result.sprites.size == listed.sprites.size
        and every i, entry in result.sprites {
          wraps(entry, folder, listed.sprites[i], padding, allows_dents)
        }
    }
  }

  // The report is of the plan that was chosen for the folder's sprites, on these terms.
  claim if succeeds {
    any manifest.load_sprites(from, with_padding, with_dents) returned sprites {
      from == folder
        and with_padding == padding
        and with_dents == allows_dents
        and result.describes(sprites, plans.choose_outlines(sprites, terms), terms)
    }
  }

  // Only the plan can find the budget too small.
  claim if fails plans.BudgetTooSmall(_) {
    any manifest.load_sprites(from, with_padding, with_dents) returned sprites {
      from == folder
        and with_padding == padding
        and with_dents == allows_dents
        and plans.choose_outlines(sprites, terms) fails plans.BudgetTooSmall(_)
    }
  }

  sprites = manifest.load_sprites(folder, padding, allows_dents)
  Report(sprites, plans.choose_outlines(sprites, terms), terms)
}

// Prints the message on standard error, with any control characters escaped, and returns the code.
fn report_error(exit_code: u8, message: Str) -> u8 {
  io.report(exit_code, "sprite-outlines: {system.unquoted_line(message)}")
}

fn main() -> u8 {
  // A build script that sees success has been given the whole report, unless it asked for help.
  claim if result == 0 { io.write_stdout returned _ or cli.report called }

  options = cli.read<Options>("sprite-outlines") catch e { return cli.report(e) }
  terms = Terms { budget: options.budget, corner_cost: options.corner_cost }
  report = make_report(options.folder.path(), terms, options.padding, options.dents) catch failure {
    return match failure {
      plans.BudgetTooSmall(e) => report_error(
        1,
        "the budget is too small: the simplest outlines found need {e.needed} corners",
      )
      manifest.BadInput(e) => report_error(2, "{e.file}: {e.problem}")
      io.Error(e) => report_error(2, "{e.unquoted()}")
    }
  }

  io.write_stdout(if options.json { report.as_json() } else { report.as_table() }) catch e {
    return report_error(3, "the output is incomplete: {e}")
  }

  0
}
