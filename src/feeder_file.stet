// Reads a CSV file with the columns feeder, load_mw and essential, and perhaps former_name.
import ./grid { Feeder, Megawatts }
import ./naming { resemblance_key }
import ./sheet { Sheet }

// The record has this feeder's names and load, and says whether it's essential.
spec fn gives_feeder(file: Sheet, index: Size, name: Text, feeder: Feeder) -> Bool {
  index < file.records.size
    and file.cell(index, "feeder") returns spelled
    and name == spelled.words().list().join(" ")
    and file.cell(index, "load_mw") returns load
    and Megawatts.read(load) == feeder.load
    and file.cell(index, "essential") returns answer
    and answer.lower_ascii() == if feeder.is_essential { "yes" } else { "no" }
    and gives_former_name(file, index, feeder.former_name)
}

spec fn gives_former_name(file: Sheet, index: Size, name: Text?) -> Bool {
  if not file.headings.has("former_name") { return name is none }
  index < file.records.size
    and file.cell(index, "former_name") returns spelled
    and (name else "") == spelled.words().list().join(" ")
    and name != ""
}

pub fn read(text: Str) -> Map<Text, Feeder> {
  // There's a feeder for each record, and no other.
  claim if succeeds {
    sheet.read(text) returns file
      and result.size == file.records.size
      and every index, entry in result.entry_list() {
        gives_feeder(file, index, entry.key, entry.value)
      }
  }

  // No feeder can be dropped under a name that resembles another's.
  claim if succeeds {
    every one, _ in result {
      every other, _ in result {
        if one != other { resemblance_key(one) != resemblance_key(other) }
      }
    }
  }

  // Each name can be written in a table.
  claim if succeeds {
    every name, _ in result { naming.is_name(name.bytes) }
  }

  file = sheet.read(text)
  var feeders = Map<Text, Feeder>(), index_by_key = Map<Text, Size>()
  for index in 0..file.records.size {
    invariant feeders.size == index
    invariant every name, _ in feeders { naming.is_name(name.bytes) }
    invariant every at, entry in feeders.entry_list() {
      gives_feeder(file, at, entry.key, entry.value)
    }

    invariant every at, entry in feeders.entry_list() {
      index_by_key.get(resemblance_key(entry.key)) == at
    }

    name = read_name(file, index, "feeder") else fail file.refusal(index, "the feeder has no name")
    if feeders.has(name) { fail file.refusal(index, "{name} is listed twice") }
    key = resemblance_key(name)
    if index_by_key.get(key) is some(earlier) {
      fail file.refusal(index, "{name} resembles the name on line {file.line(earlier)}")
    }

    index_by_key[key] = index
    load = grid.read_load(file.cell(index, "load_mw"))
      else fail file.refusal(index, "load_mw {grid.load_format()}")

    // A blank doesn't mean "no", or an oversight could drop a hospital.
    is_essential = match file.cell(index, "essential").lower_ascii() {
      "yes" => true
      "no" => false
      else => fail file.refusal(index, "essential must be yes or no")
    }

    former_name = if file.headings.has("former_name") {
      read_name(file, index, "former_name")
    } else {
      none
    }

    feeders[name] = Feeder { load, is_essential, former_name }
  }

  feeders
}

// Reads today's name or a former one. An empty cell gives none.
fn read_name(file: Sheet, index: Size, heading: Str) -> Text? {
  require index < file.records.size
  claim if succeeds and result is some(name) { naming.is_name(name.bytes) }
  claim if succeeds {
    file.cell(index, heading) returns spelled
      and (result else "") == spelled.words().list().join(" ")
      and result != ""
  }

  // A table's columns are separated by spaces, so it can't tell one space in a name from two.
  name = file.cell(index, heading).words().list().join(" ")
  if name.is_empty() { return none }
  if naming.objection_to(name) is some(reason) {
    fail file.refusal(index, if heading == "feeder" { reason } else { "{heading}: {reason}" })
  }

  proof naming.joined_words_are_a_phrase(file.cell(index, heading).bytes.word_list())
  name
}
