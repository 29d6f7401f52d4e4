// The engineer's own text, and the comments that the tool adds to it and strips from it.
import printf
import ./rows

// The tool's comments start with this. The engineer's start with a plain #, and are kept.
pub const marker = "#>"

// The lines of a table, with none of the tool's comments.
pub type Draft { pub readonly lines: List<Text> }
  claim every line in @lines { is_own_line(line) }

pub spec fn is_own_line(line: Str) -> Bool {
  is_whole_line(line.bytes) and line.trim_end() == line and not is_annotation(line)
}

// `title` and `top` go above the table. `under` has the comments for each line, by its index.
pub data Annotations { title: Text, top: List<Text> = [], under: Map<Size, List<Text>> = Map() }

// Such a line can't hide another, whichever line ending its reader goes by.
spec fn is_whole_line(line: [u8]) -> Bool { not line.has('\n') and not line.has('\r') }

// An editor may have indented the line.
fn is_annotation(line: Str) -> Bool {
  // So stripping these lines never takes a row away.
  claim if result { rows.is_remark(line) }

  line.trim_start().starts_with(marker)
}

pub spec fn lines_of(text: Str) -> [Text] { text.lines().map(line => Text(line)) }

spec fn engineers_lines(text: Str) -> [Text] {
  text.lines()
    .filter(line => not line.trim_start().starts_with("#>"))
    .map(line => Text(line.trim_end()))
}

spec fn has_no_lone_cr(text: [u8]) -> Bool {
  every at, byte in text {
    if byte == '\r' { text.get(at + 1) == '\n' }
  }
}

pub fn read(text: Str) -> Draft {
  claim result.lines == engineers_lines(with_line_feeds(text))

  // A file whose lines end with LF or CR LF has the lines that any program would find in it.
  claim if has_no_lone_cr(text.bytes) { result.lines == engineers_lines(text) }

  lines = with_line_feeds(text).lines()
  prove if has_no_lone_cr(text.bytes) { lines == text.lines() } by { cr_lf_keeps_lines(text.bytes) }
  prove every line in lines { is_whole_line(line.bytes) }
  Draft { lines: stripped(lines) }
}

pub fn of(take lines: List<Text>) -> Draft {
  proved require every line in lines { is_own_line(line) }

  Draft { lines }
}

// The line of the file, counting from 1, that `read` puts at this index.
pub fn line_number(text: Str, index: Size) -> Size {
  var own = 0
  for at, line in with_line_feeds(text).lines() {
    if is_annotation(line) { continue }
    if own == index { return at + 1 }
    own += 1
  }

  panic("the index is that of a line that was read from this text")
}

// The size of the line ending that the text starts with, or 0. Each time that a file is converted
// for Windows again, its CR LF gains a CR.
spec fn ending_size(text: [u8]) -> Int {
  if text.starts_with("\r\r\r\n") { return 4 }
  if text.starts_with("\r\r\n") { return 3 }
  if text.starts_with("\r\n") { return 2 }
  if text.starts_with("\r") or text.starts_with("\n") { 1 } else { 0 }
}

// The text with one LF for each line ending, and every other byte as it was.
spec fn unified(text: [u8]) -> [u8] {
  if text.size == 0 { return [] }
  size = ending_size(text)
  if size == 0 { [text[0]] + unified(text[1..]) } else { ['\n'] + unified(text[size..]) }
}

// A line ends with LF, CR LF or CR, and one file may have all three.
fn with_line_feeds(text: Str) -> Text {
  claim result.bytes == unified(text.bytes)
  claim not result.has('\r')
  claim if not text.has('\r') { result == text }

  proof replacing_unifies(text.bytes)
  text.replace("\r\r\n", "\n").replace("\r\n", "\n").replace("\r", "\n")
}

proof fn replacing_unifies(text: [u8]) {
  claim text.replace("\r\r\n", "\n").replace("\r\n", "\n").replace("\r", "\n") == unified(text)

  if text.size == 0 { return }
  size = max(ending_size(text), 1)
  replacing_unifies(text[size..])

  // Follow the first byte or line ending through each replacement.
  (once, rest_once) = (text.replace("\r\r\n", "\n"), text[size..].replace("\r\r\n", "\n"))
  (twice, rest_twice) = (once.replace("\r\n", "\n"), rest_once.replace("\r\n", "\n"))
  replace_step(text, "\r\r\n", "\n")
  if text.size > 1 { replace_step(text[1..], "\r\r\n", "\n") }
  prove once == (if size == 2 or size == 4 { ['\r', '\n'] } else { [text[size - 1]] }) + rest_once
  replace_step(once, "\r\n", "\n")
  prove twice == [text[size - 1]] + rest_twice
  replace_step(twice, "\r", "\n")
}

proof fn replace_step(text: [u8], part: [u8], by: [u8]) {
  require text.size > 0 and part.size > 0
  claim text.replace(part, by)
    == if text.starts_with(part) {
      by + text[part.size..].replace(part, by)
    } else {
      [text[0]] + text[1..].replace(part, by)
    }
}

proof fn cr_lf_keeps_lines(text: [u8]) {
  require has_no_lone_cr(text)
  claim unified(text).line_list() == text.line_list()

  end = text.find_or_end('\n')
  if end == text.size {
    line_is_kept(text, [])
    return
  }

  size = if end > 0 and text[end - 1] == '\r' { end - 1 } else { end }
  (line, rest) = (text[..size], text[end + 1..])
  line_is_kept(line, text[size..])
  prove text == line + text[size..]
  prove unified(text[size..]) == ['\n'] + unified(rest)
  prove (line + ['\n'] + unified(rest)).line_list() == [line] + unified(rest).line_list()
  cr_lf_keeps_lines(rest)
}

proof fn line_is_kept(line: [u8], rest: [u8]) {
  require is_whole_line(line)
  claim unified(line + rest) == line + unified(rest)

  if line.size > 0 { line_is_kept(line[1..], rest) }
}

fn stripped(lines: [Str]) -> List<Text> {
  claim every line in result { not is_annotation(line) }

  lines.filter(line => not is_annotation(line)).map(line => Text(line.trim_end()))
}

// The line is the tool's comment with this text, unless that has a control character to replace.
pub spec fn says(line: Str, comment: Str) -> Bool {
  if comment.is_empty() { return line == "#>" }
  line.bytes == "#> ".bytes + comment.bytes or has_control_char(comment) and line.starts_with("#> ")
}

spec fn has_control_char(text: Str) -> Bool {
  text.size <= Size.max_items() and text.chars.remaining().any(char => char.is_unsafe_to_print())
}

spec fn own_lines(lines: [Text]) -> Int { lines.count(line => not is_annotation(line)) }

// The comment is among the lines, with this many of the engineer's own above it.
pub spec fn has_comment(lines: [Text], comment: Str, lines_above: Int) -> Bool {
  any at, line in lines {
    says(line, comment) and own_lines(lines[..at]) == lines_above
  }
}

// The lines start with the title, and then the comments for the top.
spec fn has_heading(lines: [Text], annotations: Annotations) -> Bool {
  lines.size > annotations.top.size
    and says(lines[0], annotations.title)
    and every at, comment in annotations.top { says(lines[at + 1], comment) }
}

// Each of the first `count` of the engineer's lines has its comments under it.
spec fn has_comments(lines: [Text], under: Map<Size, List<Text>>, count: Int) -> Bool {
  every index, comments in under {
    if index < count {
      every comment in comments { has_comment(lines, "^ {comment}", index + 1) }
    }
  }
}

pub fn Draft.annotated(self, annotations: Annotations) -> Text {
  // The next read strips all that's added here, and nothing else.
  claim read(result).lines == @lines
  claim has_heading(lines_of(result), annotations)
  claim every comment in annotations.top { has_comment(lines_of(result), comment, 0) }
  claim has_comments(lines_of(result), annotations.under, @lines.size)
  claim if annotations.under.is_empty() {
    lines_of(result).size == 1 + annotations.top.size + @lines.size
  }

  lines = @annotated_lines(annotations)
  text = join_lines(lines)
  proof heading_is_on_top(lines, annotations)
  text
}

fn Draft.annotated_lines(self, annotations: Annotations) -> List<Text> {
  claim result.filter(line => not is_annotation(line)) == @lines
  claim every line in result { is_whole_line(line.bytes) }
  claim result.size > 0 and result[0].starts_with(marker)
  claim has_heading(result, annotations) and has_comments(result, annotations.under, @lines.size)
  claim if annotations.under.is_empty() { result.size == 1 + annotations.top.size + @lines.size }

  var lines = heading(annotations)
  for index, line in @lines {
    invariant lines.filter(each => not is_annotation(each)) == @lines[..index]
    invariant every each in lines { is_whole_line(each.bytes) }
    invariant lines.size > 0 and lines[0].starts_with(marker)
    invariant if annotations.under.is_empty() { lines.size == 1 + annotations.top.size + index }
    invariant has_heading(lines, annotations)
    invariant has_comments(lines, annotations.under, index)

    spec before = lines
    lines.push(line)
    if annotations.under.get(index) is some(comments) { add_comments(edit lines, comments) }
    proof comments_stay(before, lines, annotations.under, index)
  }

  lines
}

fn heading(annotations: Annotations) -> List<Text> {
  claim has_heading(result, annotations) and result[0].starts_with(marker)
  claim every line in result { is_whole_line(line.bytes) and is_annotation(line) }

  var lines: List<Text> = [annotation(annotations.title)]
  for comment in annotations.top { lines.push(annotation(comment)) }
  lines
}

fn add_comments(edit lines: List<Text>, comments: [Text]) {
  claim (old lines).is_prefix_of(lines)
  claim every line in lines[(old lines).size..] {
    is_whole_line(line.bytes) and is_annotation(line)
  }

  claim every comment in comments { has_comment(lines, "^ {comment}", own_lines(old lines)) }

  for done, comment in comments {
    invariant lines.size == (old lines).size + done and (old lines).is_prefix_of(lines)
    invariant every line in lines[(old lines).size..] {
      is_whole_line(line.bytes) and is_annotation(line)
    }

    invariant own_lines(lines) == own_lines(old lines)
    invariant every at in 0..done {
      says(lines[(old lines).size + at], "^ {comments[at]}")
        and own_lines(lines[..(old lines).size + at]) == own_lines(old lines)
    }

    lines.push(annotation("^ {comment}"))
  }
}

proof fn heading_is_on_top(lines: [Text], annotations: Annotations) {
  require has_heading(lines, annotations)
  claim every comment in annotations.top { has_comment(lines, comment, 0) }

  prove every at in 0..annotations.top.size + 1 { is_annotation(lines[at]) }
}

proof fn comments_stay(before: [Text], after: [Text], under: Map<Size, List<Text>>, count: Int) {
  require before.is_prefix_of(after), has_comments(before, under, count)
  claim has_comments(after, under, count)
}

// A line break in a comment would start a line that isn't one, so control characters are replaced.
fn annotation(comment: Str) -> Text {
  claim is_whole_line(result.bytes) and is_annotation(result) and result.starts_with(marker)
  claim says(result, comment)

  if comment.is_empty() { marker } else { "{marker} {printf.replace_control_chars(comment)}" }
}

fn join_lines(lines: [Text]) -> Text {
  proved require every line in lines { is_whole_line(line.bytes) }
  proved require lines.size > 0 and lines[0].starts_with(marker)
  claim result.lines() == lines and not result.has('\r')

  var text = ""
  for at, line in lines {
    invariant text.bytes == joined(lines[..at]) and not text.has('\r')

    text.add("{line}\n")
  }

  proof lines_read_back(lines, [])
  text
}

spec fn joined(lines: [Text]) -> [u8] {
  claim if lines.size > 0 { result.starts_with(lines[0].bytes) }

  last = lines.last() else return []
  joined(lines[..lines.size - 1]) + last.bytes + ['\n']
}

proof fn lines_read_back(lines: [Text], rest: [u8]) {
  require every line in lines { is_whole_line(line.bytes) }
  claim (joined(lines) + rest).line_list() == lines.map(line => line.bytes) + rest.line_list()

  if lines.last() is some(last) {
    lines_read_back(lines[..lines.size - 1], last.bytes + ['\n'] + rest)
    prove (last.bytes + ['\n'] + rest).line_list() == [last.bytes] + rest.line_list()
  }
}
