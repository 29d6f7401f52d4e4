fn error_in(text: Str) -> Text {
  _ = read(text).cell(0, "name") catch e { return e.message }
  "no error"
}

test "a cell is found by its heading, however that's typed" {
  file = read("\u{feff}Area, NAME ,,\r\nN,\t Quay ,,\r\n\r\nS,\"Mill, Road\",,")
  expect file.records.size == 2
  expect file.cell(0, "name") == "Quay" and file.cell(1, "name") == "Mill, Road"
}

test "refuses a file in which a cell could be taken for another" {
  expect error_in("area\nN") == "name: there's no column with this name, on line 2"
  expect error_in("name, Name\nA,B") == "two columns have the same name, on line 1"
  expect error_in("name,area\nA,N\n{each("B", "B,N,S")}")
    == "a row has a different number of cells than the header, on line 3"
  expect error_in("name\n\"A\nB") == "a quote isn't closed, on line 2"
}

test "a refusal counts blank lines, and those inside a cell" {
  expect read("\nname\n\"A\nB\"\n\nC\n").refusal(1, "no").message == "line 6: no"
}

test "wherever ditto marks are typed in three columns, no line is lost in a cell" {
  var lines = List<Text>()
  for row in 0..4 {
    lines.push(["a", "b", "c"].map(column => each("{column}{row}", "\"")).join(","))
  }

  file = read(lines.join(each("\n", "\r\n"))) catch _ { return }

  // A heading that's only a line break is read, and then every record has to span lines as it does.
  lines_each = 1 + file.headings.count(heading => heading.is_empty())
  expect (1 + file.records.size) * lines_each == 4
}

const dittos_around_works = """
  a,b,feeder,load_mw,essential,c,d,e
  x,x,Mill,10,no,",","
  ",",Works,50,no,x,x,"

  """

test "ditto marks on both sides of a row are refused" {
  expect error_in(dittos_around_works.replace("\n", each("\n", "\r\n")))
    .starts_with("line 2: quotes enclose a line break")
}

test "they aren't if a space follows the mark that ends a line, which is a known limit" {
  file = read(dittos_around_works.replace("\"\n\"", "\" \n\""))
  expect file.records.size == 1 and file.cell(0, "e") == ",Works,50,no,x,x,"
}

test "a cell that's only a line break is read, if no other starts with a comma" {
  expect read("feeder,c,d\n\"Mill, Road\",\"a, b\",\"\n\"\n").records
    == [["Mill, Road", "a, b", "\n"]]
}

table Piece | text: Str {
  letter    | "x"
  space     | " "
  quote     | "\""
  comma     | ","
  lf        | "\n"
  cr_lf     | "\r\n"
  cr        | "\r"
}

test "a note is refused only with both a line break and a comma, at its record's first line" (
  rows: List<[List<Piece>; 2]>,
) {
  var text = "", refused_line: Int? = none
  for row in rows {
    if refused_line is none and row.any(cell => {
      cell.has(:comma) and cell.any(piece => piece is :lf | :cr_lf | :cr)
    }) {
      refused_line = text.count("\n") + 1
    }

    cells = row.map(cell => cell.map(piece => piece.text).join("").replace("\"", "\"\""))
    text.add("name,\"1{cells[0]}\",\"2{cells[1]}\"\n")
  }

  match refused_line {
    some(line) => expect error_in(text).starts_with("line {line}: quotes enclose a line break")
    none => expect read(text).records.size == max(rows.size - 1, 0)
  }
}
