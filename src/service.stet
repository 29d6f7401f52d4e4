// The table in service: the one that's set in the relays, and that a review revises.
import ./draft { Draft }
import ./grid
import ./rows { Place }
import ./sheet { BadInput }

// What a feeder's relay is set to. Its load is left out, since no relay is set to that.
pub data Setting { feeder: Text, place: Place? }

pub type InService {
  pub readonly table: Draft,
  pub readonly settings: Map<Text, Setting>,  // The key is the feeder's resemblance key.
}

// The table needn't pass today's checks, but has to give each of its feeders just one setting.
pub fn read(text: Str) -> InService {
  table = draft.read(text)
  var settings = Map<Text, Setting>(), index_by_key = Map<Text, Size>()
  for index, line in table.lines {
    row = match rows.read_line(line) {
      :row(row) => row
      :remark => continue
      :unreadable(reason) => fail refusal(text, index, reason.message())
    }

    key = grid.resemblance_key(row.feeder)
    if settings.get(key) is some(earlier) {
      fail refusal(
        text,
        index,
        if earlier.feeder == row.feeder {
          "{row.feeder} is listed twice"
        } else {
          "{row.feeder} resembles the name on line {draft.line_number(text, index_by_key[key])}"
        },
      )
    }

    index_by_key[key] = index
    settings[key] = Setting { feeder: row.feeder, place: row.place }
  }

  if settings.is_empty() { fail BadInput { message: "the table has no rows" } }
  InService { table, settings }
}

fn refusal(text: Str, index: Size, reason: Str) -> BadInput {
  BadInput { message: "line {draft.line_number(text, index)}: {reason}" }
}
