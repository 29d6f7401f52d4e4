// block-review FEEDERS BANDS
import cli
import io
import system
import ./draft
import ./editing
import ./grid { Grid }
import ./proposal
import ./review
import ./rows

// Reviews a table of load-shedding blocks.
data Options {
  feeders: cli.File,  // a CSV file with the columns feeder, load_mw and essential
  bands: cli.File,    // a CSV file with the columns stage, min_percent and max_percent
}

Options is cli.Cli { feeders as "FEEDERS", bands as "BANDS" }

// Why a run can't start.
data Refusal { message: Text }

fn read_input(file: cli.File) -> Text {
  io.read_text(file.path()) catch e { fail Refusal { message: "{e.unquoted()}" } }
}

fn read_grid(options: Options) -> Grid {
  bands = grid.read_bands(read_input(options.bands)) catch grid.BadInput(e) {
    fail Refusal { message: "{options.bands.text()}: {e.message}" }
  }

  Grid.new(grid.read_feeders(read_input(options.feeders)), bands) catch grid.BadInput(e) {
    fail Refusal { message: "{options.feeders.text()}: {e.message}" }
  }
}

// Prints the message on standard error, with any control characters escaped, and returns the code.
fn report(exit_code: u8, message: Str) -> u8 {
  io.report(exit_code, "block-review: {system.unquoted_line(message)}")
}

fn main() -> u8 {
  options = cli.read<Options>("block-review") catch e { return cli.report(e) }
  known = read_grid(options) catch e { return report(2, e.message) }
  start = draft.read(rows.write_lines(proposal.propose(known)).join("\n"))
  table = editing.edit_until_it_passes(known, start) catch stop {
    return match stop {
      :no_editor => report(2, "set VISUAL or EDITOR to the editor that you want to use")
      :abandoned => report(1, "nothing was written")
      :broke(reason) => report(3, reason)
    }
  }

  Console.print(review.summary(known, table).trim_end())
  0
}
