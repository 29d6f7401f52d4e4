// Yes-or-no questions, on a terminal or as plain lines.
import io
import screen_io
import system
import tasks
import terminal
import extra/prompt

// Enter by itself gives the default. Ctrl-C, the end of the input and a broken terminal all mean
// no. Keys that were typed before the question don't answer it, though piped lines do.
pub fn ask(question: Str, default: Bool) -> Bool {
  claim if result {
    last prompt.confirm returned true or last ask_plainly returned true
  }

  claim before prompt.confirm(asked, on_enter) {
    asked == question and on_enter == default and last discard_typed_keys returned true
  }

  claim before ask_plainly(asked, on_enter) { asked == question and on_enter == default }

  ask_on_terminal(question, default) catch e {
    e is terminal.NoTerminal(_) and ask_plainly(question, default)
  }
}

fn ask_on_terminal(question: Str, default: Bool) -> Bool {
  terminal.prompt(screen => with screen_io.ScreenIo = screen {
    screen_io.ScreenIo.hold()  // This makes the terminal standard input, if it wasn't.
    is_clear = discard_typed_keys()
    screen_io.ScreenIo.release()
    is_clear and prompt.confirm(question, default)
  })
}

spec fn means_yes(answer: [u8], default: Bool) -> Bool {
  answer == "y" or answer == "yes" or answer == "" and default
}

fn ask_plainly(question: Str, default: Bool) -> Bool {
  claim if result {
    last io.read_stdin_line returned some(line)
      and means_yes(line.utf8_lossy().trim().lower_ascii(), default)
  }

  claim before io.read_stdin_line(_) {
    last Terminal.is_terminal(:input) returned false or last discard_typed_keys returned true
  }

  if Terminal.is_terminal(:input) and not discard_typed_keys() { return false }
  loop {
    io.print_error("{question} {if default { "[Y/n]" } else { "[y/N]" }}")
    line = io.read_stdin_line(system.no_limit) catch _ { return false }
    answer = (line else return false).utf8_lossy()
    match answer.trim().lower_ascii() {
      "" => return default
      "y" | "yes" => return true
      "n" | "no" => return false
      else => io.print_error("Please answer yes or no.")
    }
  }
}

// How long the keyboard has to be quiet before a question is asked.
const quiet_time = 50ms

// Throws away what's waiting at the terminal, such as keys that were meant for an editor in another
// window. Returns false if it can't.
fn discard_typed_keys() -> Bool {
  // It only says so once it has read in raw mode until nothing more came.
  claim if result { last Stdin.read returned :timed_out }
  claim before Stdin.read(_) { last Terminal.set_input_mode(:raw) returned :done(_) }

  // In its normal mode, a terminal would hold back a line that has no Enter yet.
  :done(mode) = Terminal.set_input_mode(:raw) else return false
  is_clear = read_until_quiet()
  Terminal.set_input_mode(mode) is :done(_) and is_clear
}

fn read_until_quiet() -> Bool {
  loop {
    match tasks.limit_waits(quiet_time, () => Stdin.read(4096)) {
      :ok(_) => {}
      :timed_out => return true
      else => return false
    }
  }
}
