test "comments go at the top, and under their lines" {
  under: Map<Size, List<Text>> = Map.of_pairs([(0, ["one", "two"]), (2, ["three"])])
  expect read("a\nb\nc").annotated(Annotations { title: "Title", top: ["", "Help"], under }) == """
    #> Title
    #>
    #> Help
    a
    #> ^ one
    #> ^ two
    b
    c
    #> ^ three

    """
}

test "the tool's comments are stripped, and the engineer's are kept" {
  expect read("#> Title\n# mine\na #> b\n\t #> indented\n\nc\n").lines
    == ["# mine", "a #> b", "", "c"]
}

test "reads what a Windows editor saves" {
  expect read("\u{feff}#> Title\r\na\r\nb\r\r\n").lines == ["a", "b"]
}

table Ending | text: Str {
  lf         | "\n"
  cr_lf      | "\r\n"
  cr         | "\r"
}

table Start  | text: Str {
  row        | "Quay"
  remark     | "#"
  annotation | "#>"
}

test "any mix of line endings gives the same lines" (lines: List<(Start, Ending)>) {
  var text = "", expected = List<Text>()
  for number, (start, ending) in lines {
    text.add("{start.text} {number}{ending.text}")
    if start is not :annotation { expected.push("{start.text} {number}") }
  }

  expect read(text).lines == expected
}

test "a blank line is kept, whichever ending the file has" (are_blank: List<Bool>, ending: Ending) {
  lines: List<Text> = are_blank.map(is_blank => Text(if is_blank { "" } else { "Quay" }))
  expect read(lines.map(line => "{line}{ending.text}").join("")).lines == lines
}

test "a comment can't add a row" {
  annotated = read("a").annotated(Annotations { title: "x\nHospital B1 1 60" })
  expect read(annotated).lines == ["a"]
}

test "annotating and reading again changes nothing" (text: Text, annotations: Annotations) {
  original = read(text)
  expect read(original.annotated(annotations)) == original
}
