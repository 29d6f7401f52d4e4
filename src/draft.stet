// The engineer's own text, and the comments that the tool adds to it and strips from it.
import printf
import ./rows

// The tool's comments start with this. The engineer's start with a plain #, and are kept.
pub const marker = "#>"

// The lines of a table, with none of the tool's comments.
pub type Draft { pub readonly lines: List<Text> }
  claim every line in @lines {
    is_whole_line(line.bytes) and line.trim_end() == line and not is_annotation(line)
  }

// `title` and `top` go above the table. `under` has the comments for each line, by its index.
pub data Annotations { title: Text, top: List<Text> = [], under: Map<Size, List<Text>> = Map() }

// Such a line reads back the same after a line feed is added to it.
spec fn is_whole_line(line: [u8]) -> Bool { not line.has('\n') and line.last() != '\r' }

// An editor may have indented the line.
fn is_annotation(line: Str) -> Bool {
  // So stripping these lines never takes a row away.
  claim if result { rows.is_remark(line) }

  line.trim_start().starts_with(marker)
}

pub fn read(text: Str) -> Draft {
  claim result.lines == text.lines()
    .filter(line => not line.trim_start().starts_with("#>"))
    .map(line => Text(line.trim_end()))

  Draft { lines: stripped(text.lines()) }
}

fn stripped(lines: [Str]) -> List<Text> {
  lines.filter(line => not is_annotation(line)).map(line => Text(line.trim_end()))
}

pub fn Draft.annotated(self, annotations: Annotations) -> Text {
  // The next read strips all that's added here, and nothing else.
  claim read(result).lines == @lines

  join_lines(@annotated_lines(annotations))
}

fn Draft.annotated_lines(self, annotations: Annotations) -> List<Text> {
  claim result.filter(line => not is_annotation(line)) == @lines
  claim every line in result { is_whole_line(line.bytes) }
  claim result.size > 0 and result[0].starts_with(marker)

  var lines: List<Text> = [annotation(annotations.title)]
  for comment in annotations.top { lines.push(annotation(comment)) }
  for index, line in @lines {
    lines.push(line)
    comments = annotations.under.get(index) else continue
    for comment in comments { lines.push(annotation("^ {comment}")) }
  }

  lines
}

// A line break in a comment would start a line that isn't one, so control characters are replaced.
fn annotation(comment: Str) -> Text {
  claim is_whole_line(result.bytes) and is_annotation(result) and result.starts_with(marker)

  if comment.is_empty() { marker } else { "{marker} {printf.replace_control_chars(comment)}" }
}

fn join_lines(lines: [Text]) -> Text {
  proved require every line in lines { is_whole_line(line.bytes) }
  proved require lines.size > 0 and lines[0].starts_with(marker)
  claim result.lines() == lines

  var text = ""
  for at, line in lines {
    invariant text.bytes == joined(lines[..at])

    text.add("{line}\n")
  }

  proof lines_read_back(lines, [])
  text
}

spec fn joined(lines: [Text]) -> [u8] {
  claim if lines.size > 0 { result.starts_with(lines[0].bytes) }

  last = lines.last() else return []
  joined(lines[..lines.size - 1]) + last.bytes + ['\n']
}

proof fn lines_read_back(lines: [Text], rest: [u8]) {
  require every line in lines { is_whole_line(line.bytes) }
  claim (joined(lines) + rest).line_list() == lines.map(line => line.bytes) + rest.line_list()

  if lines.last() is some(last) {
    lines_read_back(lines[..lines.size - 1], last.bytes + ['\n'] + rest)
    prove (last.bytes + ['\n'] + rest).line_list() == [last.bytes] + rest.line_list()
  }
}
