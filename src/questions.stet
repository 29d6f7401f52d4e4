// Yes-or-no questions, on a terminal or as plain lines.
import io
import screen_io
import system
import terminal
import extra/prompt

// Enter by itself gives the default. Ctrl-C, the end of the input and a broken terminal all mean
// no.
pub fn ask(question: Str, default: Bool) -> Bool {
  ask_on_terminal(question, default) catch e {
    e is terminal.NoTerminal(_) and ask_plainly(question, default)
  }
}

fn ask_on_terminal(question: Str, default: Bool) -> Bool {
  terminal.prompt(screen => with screen_io.ScreenIo = screen { prompt.confirm(question, default) })
}

fn ask_plainly(question: Str, default: Bool) -> Bool {
  loop {
    io.print_error("{question} {if default { "[Y/n]" } else { "[y/N]" }}")
    line = io.read_stdin_line(system.no_limit) catch _ { return false }
    answer = (line else return false).utf8_lossy()
    match answer.trim().lower_ascii() {
      "" => return default
      "y" | "yes" => return true
      "n" | "no" => return false
      else => io.print_error("Please answer yes or no.")
    }
  }
}
