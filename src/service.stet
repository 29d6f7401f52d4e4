// The table in service: the one that's set in the relays, and that a review revises.
import ./bad_input { BadInput }
import ./draft { Draft }
import ./naming { resemblance_key }
import ./rows { Place }

// What a feeder's relay is set to. Its load is left out, since no relay is set to that.
pub data Setting { feeder: Text, place: Place? }

pub type InService {
  pub readonly table: Draft,
  pub readonly settings: Map<Text, Setting>,  // The key is the feeder's resemblance key.
}
  claim has_settings_of(@table.lines, @settings)
  claim every key, setting in @settings { key == resemblance_key(setting.feeder) }

// The line gives this setting.
spec fn gives(line: Str, setting: Setting) -> Bool {
  rows.read_line(line) is :row(row) and row.feeder == setting.feeder and row.place == setting.place
}

// Every line can be read, and there's a setting for each row, and no other.
spec fn has_settings_of(lines: [Text], settings: Map<Text, Setting>) -> Bool {
  settings.size == lines.count(line => rows.read_line(line) is not :remark)
    and (every line in lines {
      match rows.read_line(line) {
        :row(row) =>
          settings.get(resemblance_key(row.feeder)) is some(setting) and gives(line, setting)
        :remark => true
        :unreadable(_) => false
      }
    })
    and every _, setting in settings {
      any line in lines { gives(line, setting) }
    }
}

// The table needn't pass today's checks, but has to give each of its feeders just one setting.
pub fn read(text: Str) -> InService {
  claim if succeeds {
    result.table == draft.read(text) and not result.settings.is_empty()
  }

  table = draft.read(text)
  var settings = Map<Text, Setting>(), index_by_key = Map<Text, Size>()
  for index, line in table.lines {
    invariant has_settings_of(table.lines[..index], settings)

    row = match rows.read_line(line) {
      :row(row) => row
      :remark => continue
      :unreadable(reason) => fail refusal(text, index, reason.message())
    }

    key = resemblance_key(row.feeder)
    if settings.get(key) is some(earlier) {
      fail refusal(
        text,
        index,
        if earlier.feeder == row.feeder {
          "{row.feeder} is listed twice"
        } else {
          "{row.feeder} resembles the name on line {draft.line_number(text, index_by_key[key])}"
        },
      )
    }

    index_by_key[key] = index
    settings[key] = Setting { feeder: row.feeder, place: row.place }
  }

  if settings.is_empty() { fail BadInput { message: "the table has no rows" } }
  InService { table, settings }
}

fn refusal(text: Str, index: Size, reason: Str) -> BadInput {
  BadInput.on_line(draft.line_number(text, index), reason)
}
