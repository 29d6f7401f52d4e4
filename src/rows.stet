// The rows of a block table, and how each is written as a line of text:
//
//     Mill Road  B1  1  20.000
//     Hospital   -   -  70.000
import unicode
import ./encoding
import ./grid { Load, Megawatts }
import ./naming
import ./spacing

pub type Stage = Int where it >= 1
pub data Place { block: Text, stage: Stage }

// A feeder with no place is never dropped.
pub data Row { feeder: Text, place: Place?, load: Load }

pub type Unreadable = lost_character | too_few_columns | bad_load | bad_stage | half_placed

pub type Line = row(Row) | remark | unreadable(Unreadable)  // A remark is a comment or a blank.

const no_place = "-"

// Only a whole line can be a comment, since feeders often have names such as "Mill Road #2".
pub spec fn is_remark(line: Str) -> Bool {
  line.is_blank() or line.bytes.first_where(byte => not byte.is_space()) == '#'
}

// The words are the row's feeder, and then its block, its stage and its load.
pub spec fn spells(words: [Str], row: Row) -> Bool {
  if words.size < 4 { return false }
  (block, stage, load) = (words[words.size - 3], words[words.size - 2], words[words.size - 1])
  row.feeder.bytes == words[..words.size - 3].map(word => word.bytes).join(" ")
    and Megawatts.read(load) == row.load
    and match row.place {
      some(place) => block != "-" and place.block == block and stage.parse_digits(10) == place.stage
      none => block == "-" and stage == "-"
    }
}

pub fn read_line(line: Str) -> Line {
  spec is_intact = not line.contains("\u{fffd}")
  claim (result is :remark) == (is_intact and is_remark(line))

  // A line is read as a row if it spells that row, and never as any other.
  claim every row: Row {
    (result == :row(row))
      == (is_intact and not is_remark(line) and spells(line.words().list(), row))
  }

  if line.contains(encoding.lost_character) { return :unreadable(:lost_character) }
  if line.is_blank() or line.trim_start().starts_with("#") { return :remark }
  :row(read_row(line) catch reason { return :unreadable(reason) })
}

// Columns are counted from the right, so that a feeder's name can have spaces in it.
fn read_row(line: Str) -> Row {
  claim if succeeds { spells(line.words().list(), result) }
  claim every row: Row {
    if spells(line.words().list(), row) { succeeds and result == row }
  }

  words = line.words().list()
  if words.size < 4 { fail Unreadable.too_few_columns }
  name_size = words.size - 3
  load = grid.read_load(words[name_size + 2]) else fail Unreadable.bad_load
  place = read_place(words[name_size], words[name_size + 1])
  Row { feeder: words[..name_size].join(" "), place, load }
}

fn read_place(block: Str, stage_text: Str) -> Place? {
  if block == no_place and stage_text == no_place { return none }
  if block == no_place or stage_text == no_place { fail Unreadable.half_placed }
  number = stage_text.parse_digits(10) else fail Unreadable.bad_stage
  stage = Stage.of(number) else fail Unreadable.bad_stage
  Place { block, stage }
}

pub fn Unreadable.message(self) -> Text {
  match self {
    :lost_character =>
      "a character here wasn't saved as UTF-8, and is lost; retype it, and save as UTF-8"
    :too_few_columns => "expected a feeder, a block, a stage and a load"
    :bad_load => "the last column is the load in MW, and {grid.load_format()}"
    :bad_stage => "the column before the load is the stage, and must be - or a whole number from 1"
    :half_placed => "give both a block and a stage, or - for both"
  }
}

pub fn Row.cells(self) -> List<Text> {
  match @place {
    some(place) => [@feeder, place.block, "{place.stage}", "{@load}"]
    none => [@feeder, no_place, no_place, "{@load}"]
  }
}

// Returns a heading, which is a comment, and then a line for each row, in columns.
pub fn write_lines(rows: [Row]) -> List<Text> {
  heading: List<Text> = ["# feeder", "block", "stage", "load MW"]
  text =
    unicode.format_table([heading] + rows.map(row => row.cells()), [:left, :left, :right, :right])
  text.lines().map(line => Text(line))
}

// Such a row can be written as a line that reads back.
pub spec fn is_writable(row: Row) -> Bool {
  naming.is_name(row.feeder.bytes)
    and if row.place is some(place) {
      place.block != "-"
        and spacing.is_word(place.block.bytes)
        and encoding.is_intact(place.block.bytes)
    }
}

// Returns the row as a line whose columns are those of `model`, another row's line, where there's
// room. As in `write_lines`, the stage and the load are lined up at their ends.
pub fn write_like(model: Str, row: Row) -> Text {
  proved require is_writable(row)
  claim if read_line(result) returns found { found == :row(row) }
  claim not is_remark(result)
  claim not result.has('\n') and not result.has('\r') and result.trim_end() == result

  to_stage = before_last_word(model).trim_end()
  to_block = before_last_word(to_stage).trim_end()
  cells = row.cells()
  indent = model[..model.bytes.skip(0, padding)]
  var line = "{indent}{cells[0]}"
  proof spacing.leading_gap_is_skipped(indent.bytes, cells[0].bytes)
  proof encoding.gap_keeps_intact([], indent.bytes, cells[0].bytes)
  add_cell(edit line, cells[1], to_block, :left)
  add_cell(edit line, cells[2], to_stage, :right)
  add_cell(edit line, cells[3], model, :right)
  prove line.bytes.word_list()
    == row.feeder.bytes.word_list() + [cells[1].bytes, cells[2].bytes, cells[3].bytes]
  prove spells(line.words().list(), row)
  prove not line.is_blank()
  line
}

const padding = ascii_set(" \t")

fn before_last_word(text: Str) -> Str {
  unicode.split_suffix_where(text, char => char is not ' ' | '\t' | '\u{c}').0
}

fn add_cell(edit line: Text, cell: Str, model: Str, side: unicode.Align) {
  proved require spacing.is_word(cell.bytes) and encoding.is_intact(cell.bytes)
  proved require encoding.is_intact(line.bytes) and not line.has('\n') and not line.has('\r')
  claim encoding.is_intact(line.bytes) and not line.has('\n') and not line.has('\r')
  claim line.bytes.word_list() == (old line).bytes.word_list() + [cell.bytes]
  claim line.starts_with(old line) and line.ends_with(cell)

  gap = gap_before(cell, line, model, side)
  line.add("{gap}{cell}")
}

// Returns what to add to the line so that the cell lines up with the last word of `model`.
fn gap_before(cell: Str, line: Str, model: Str, side: unicode.Align) -> Text {
  claim result.size > 0 and spacing.is_gap(result.bytes)

  before = before_last_word(model)
  gap = before[before.trim_end_chars(padding).size..]
  if gap.has('\t') { return gap }  // Only the editor knows how wide a tab is.
  column = match side {
    :left => unicode.display_width(before)
    :right => unicode.display_width(model) - unicode.display_width(cell)
  }

  " ".repeat(max(column - unicode.display_width(line), 1))
}
