// The summary, the last question and the file that a yes writes.
import server/scenarios { becomes_true, read_file, run_command, start_command, write_file }
import ../main {
  Visit, accepted, inputs, offered_file, saves_and_lingers, wait_for_lingering_editor,
  with_engineer,
}
import ../samples { good_table }
import ./setups { drops_clinic, good_summary, sample, town }

test "the file has the summary and the engineer's lines, and none of the old comments"
    with scenarios {
  with_engineer(sample, [Visit { saves: "# Agreed\n#> ^ an old fault\n{good_table}" }], () => {
    expect run_command(inputs, input: "YES\n") == accepted
    expect read_file("table.txt") == """
      #> Block table for review
      #>
      #> System load is 100.000 MW.
      #> stage  feeders  shed MW   share        target      target MW
      #>     1        1   20.000  20.00%  20.00-24.00%  20.000-24.000
      #>     2        1   10.000  10.00%   6.00-14.00%   6.000-14.000
      #>   all        2   30.000  30.00%
      #>
      # Agreed
      {good_table}

      """
  })
}

test "nothing is written without a yes" with scenarios {
  with_engineer(sample, [Visit {}], () => {
    expect run_command(inputs, input: each("", "\n", "no\n", "yep\n")).exit_code == 1
    expect read_file("table.txt") is none
  })
}

test "on a terminal, only a yes writes the table" with scenarios {
  with_engineer(sample, [Visit {}], () => {
    keys = each("y\r", "n\r", "\r", "\u{3}", "\u{4}")
    process = start_command(inputs, has_terminal: true)
    expect becomes_true(5s, () => process.terminal_output().contains("for review?"))
    expect process.terminal_output().contains("20.00%")
    process.type_text(keys)
    expect process.wait_for_exit(5s) == if keys == "y\r" { 0 } else { 1 }
    expect (read_file("table.txt") is not none) == (keys == "y\r")
  })
}

test "the summary is on the terminal that asks, once, wherever the output goes" with scenarios {
  with_engineer(sample, [Visit {}], () => {
    is_piped = each(false, true)
    process = start_command(
      "TERM={each("xterm", "dumb")} {inputs}",
      has_piped_output: is_piped,
      has_terminal: true,
    )
    expect becomes_true(5s, () => process.terminal_output().contains("for review?"))
    expect process.terminal_output().replace("\r\n", "\n").count(good_summary) == 1
    if is_piped { expect process.stdout() == good_summary }
  })
}

test "the question says when a file would be replaced" with scenarios {
  with_engineer(sample, [Visit {}, Visit {}], () => {
    write_file("table.txt", "old")
    expect run_command(inputs, input: "n\n").stderr.starts_with("Replace table.txt with this table")
    expect read_file("table.txt") == "old"
    expect run_command(inputs, input: "y\n").exit_code == 0
    expect read_file("table.txt")?.starts_with("#> Block table for review") == true
  })
}

// Keys that are typed early

test "what's typed while the editor is open doesn't answer the last question" with scenarios {
  with_engineer(sample, [Visit { lingers: true }], () => {
    process = start_command("TERM={each("xterm", "dumb")} {inputs}", has_terminal: true)
    wait_for_lingering_editor()
    process.type_text(each("y\r", "y", "y\ry\ryes\r", "n\r"))
    expect becomes_true(5s, () => process.terminal_output().contains("for review?"))
    expect process.wait_for_exit(5s) is none and read_file("table.txt") is none

    // Enter by itself is still a no, even if a y was left waiting for it.
    (keys, exit_code) = each(("y\r", 0), ("\r", 1))
    process.type_text(keys)
    expect process.wait_for_exit(5s) == exit_code
    expect (read_file("table.txt") is not none) == (exit_code == 0)
  })
}

test "if keys that were typed early can't be thrown away, the answer is no" with scenarios {
  with_engineer(town, [saves_and_lingers], () => {
    process = start_command("TERM={each("xterm", "dumb")} {inputs}", has_terminal: true)
    wait_for_lingering_editor()
    Terminal.set_input_mode.answer_next(:failed(:denied))
    process.type_text("y\r")
    expect process.wait_for_exit(10s) == 1 and read_file("table.txt") is none
    expect read_file(offered_file(process.terminal_output())) == drops_clinic
  })
}
