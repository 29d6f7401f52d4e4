import csv
import ./bad_input { BadInput }
import ./grid { Load }

fn feeders_error(rows: Str) -> Text {
  _ = read("feeder,load_mw,essential\n{rows}") catch e { return e.message }
  "no error"
}

test "reads feeders as a spreadsheet exports them" {
  feeders = read(
    "\u{feff}Essential, Feeder,Load_MW,Area\r\nYES, Hospital ,2.5,N\r\nno,\"Mill  Road, #2\",0,S\r\n"
  )

  expect feeders == Map.of_pairs([
    ("Hospital", Feeder { load: 2.5, is_essential: true }),
    ("Mill Road, #2", Feeder { load: 0, is_essential: false }),
  ])
}

test "any valid feeder file is accepted, with its columns in any order" (
  listed: List<(Load, Bool, Int?)>,
  note: Text,
  is_reversed: Bool,
) {
  var expected = Map<Text, Feeder>()
  var records: List<List<Text>> = [["feeder", "note", "load_mw", "essential", "former_name"]]
  for index, (load, is_essential, number) in listed {
    feeder = Feeder { load, is_essential, former_name: number.map(was => "Lane, #{was}") }
    expected["Lane, #{index}"] = feeder
    records.push([
      "Lane, #{index}",
      note,
      "{feeder.load}",
      if feeder.is_essential { "yes" } else { "no" },
      feeder.former_name else "",
    ])
  }

  var file = csv.Writer.for_programs(',')
  for record in records {
    file.write_row(if is_reversed { record.reversed() } else { record })
  }

  text = file.take_text()
  if not listed.is_empty() and note.has(',') and (note.has('\n') or note.has('\r')) {
    expect read(text) fails BadInput { .. }
  } else {
    expect read(text) == expected
  }
}

test "refuses a feeder that's unclear, or that a table couldn't name" {
  expect feeders_error("A,1,") == "line 2: essential must be yes or no"
  expect feeders_error("A B,1,no\nA  B,2,yes") == "line 3: A B is listed twice"
  expect feeders_error(" ,1,no") == "line 2: the feeder has no name"
  expect feeders_error("#1,1,no") == "line 2: a name can't start with #, as comments do"
  expect feeders_error("A\u{1b}[2J,1,no") == "line 2: the name has a control character"
  expect feeders_error("Ren\u{fffd},1,no")
    == "line 2: the name has U+FFFD, which stands for a character that was lost"
  expect feeders_error("A,{each("", "-1", "1.0001", "lots", "10000000.001")},no")
    == "line 2: load_mw must be a number from 0 to 10,000,000, with at most 3 decimals"
}

test "a former name's spaces are read as a name's are, and an empty cell means none" {
  (cell, former_name) =
    each(("\" Mill \t\nRoad  #2\"", some("Mill Road #2")), ("", none), ("\" \t\n\"", none))
  feeders = read("feeder,load_mw,essential,former_name\nA,1,no,{cell}")
  expect feeders["A"].former_name == former_name.map(name => Text(name))
}

table Letter | small: Str | capital: Str {
  a          | "a"        | "A"
  o_slash    | "ø"        | "Ø"
  e          | "e"        | "E"
  e_acute    | "é"        | "É"
  sigma      | "ς"        | "Σ"
  zhe        | "ж"        | "Ж"
  sharp_s    | "ß"        | "SS"
  digit      | "1"        | "1"
}

table Space   | text: Str {
  plain       | " "
  no_break    | "\u{a0}"
  ogham       | "\u{1680}"
  thin        | "\u{2009}"
  narrow      | "\u{202f}"
  ideographic | "\u{3000}"
}

table Invisible      | text: Str {
  nothing            | ""
  soft_hyphen        | "\u{ad}"
  grapheme_joiner    | "\u{34f}"
  zero_width_space   | "\u{200b}"
  hangul_filler      | "\u{3164}"
  variation_selector | "\u{fe0f}"
  byte_order_mark    | "\u{feff}"
  tag                | "\u{e0041}"
}

// A letter of a name, how it's typed, and what's typed after it.
data Typed { letter: Letter, is_capital: Bool, hidden: Invisible, gap: List<(Space, Invisible)> }

fn spaces(gap: [(Space, Invisible)]) -> Text {
  gap.map(((space, hidden)) => "{space.text}{hidden.text}").join("")
}

// Returns a name in small letters with plain spaces, and as it's typed.
fn spellings(letters: [Typed]) -> (Text, Text) {
  var plain = "x", typed = "X"
  for each in letters {
    plain.add("{each.letter.small}{if each.gap.is_empty() { "" } else { " " }}")
    typed.add(if each.is_capital { each.letter.capital } else { each.letter.small })
    typed.add("{each.hidden.text}{spaces(each.gap)}")
  }

  (plain.trim(), typed)
}

test "any second spelling of a name is refused, whatever the marks" (
  letters: List<Typed>,
  indent: List<(Space, Invisible)>,
  is_plain_first: Bool,
) {
  (plain, typed) = spellings(letters)
  var names: List<Text> = [spaces(indent) + typed, plain]
  if is_plain_first { names.reverse() }
  (first, second) = each(("yes", "no"), ("no", "yes"), ("no", "no"), ("yes", "yes"))
  expect feeders_error("Town,1,no\n\n{names[0]},1,{first}\nQuay,1,no\n{names[1]},1,{second}")
    == "line 6: {names[1].words().list().join(" ")} resembles the name on line 4"
}

test "names that differ in a letter or a gap are two feeders" (
  one: List<Typed>,
  other: List<Typed>,
) {
  ((plain_one, typed_one), (plain_other, typed_other)) = (spellings(one), spellings(other))
  if plain_one != plain_other {
    expect feeders_error("{typed_one},1,yes\n{typed_other},1,no") == "no error"
  }
}

test "other likenesses are two feeders" {
  (one, other) = each(
    ("O1", "01"),
    ("Bus 1 12", "Bus 11 2"),
    ("Mill Road", "Mill\u{200b}Road"),
    ("René", "Rene"),
    ("A", "\u{410}"),
    ("Bus 2", "Bus ²"),
  )

  expect feeders_error("{one},1,yes\n{other},1,no") == "no error"
}

test "an accent is the same whether or not it's typed apart from its letter" {
  second = each("Rene\u{301}", "RENE\u{301}", "Rene\u{34f}\u{301}")
  expect feeders_error("René,1,yes\n{second},1,no")
    == "line 3: {second} resembles the name on line 2"
}

test "refuses a feeder file that doesn't say which feeders are essential" {
  expect read("feeder,load_mw\nA,1\n") fails BadInput { .. }
}
