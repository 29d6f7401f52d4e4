// Reads a CSV file with the columns stage, min_percent and max_percent.
import ./bad_input { BadInput }
import ./grid { Band, Percent, Share }
import ./sheet { Sheet }

// The record is the one for stage `index + 1`, and has this band.
spec fn gives_band(file: Sheet, index: Size, band: Band) -> Bool {
  index < file.records.size
    and file.cell(index, "stage") returns stage
    and stage.to_int() == index + 1
    and file.cell(index, "min_percent") returns low
    and Percent.read(low) == band.low
    and file.cell(index, "max_percent") returns high
    and Percent.read(high) == band.high
}

pub fn read(text: Str) -> List<Band> {
  // There's a band for each record, and no other.
  claim if succeeds {
    sheet.read(text) returns file
      and result.size == file.records.size
      and every index, band in result { gives_band(file, index, band) }
  }

  file = sheet.read(text)
  var bands = List<Band>()
  for index in 0..file.records.size {
    invariant bands.size == index

    stage = index + 1
    if file.cell(index, "stage").to_int() != stage {
      fail file.refusal(index, "expected stage {stage}")
    }

    (some(low), some(high)) = (
      read_share(file.cell(index, "min_percent")),
      read_share(file.cell(index, "max_percent")),
    ) else fail file.refusal(index, "a percentage must be from 0 to 100, with at most 2 decimals")
    if low > high { fail file.refusal(index, "min_percent is above max_percent") }
    bands.push(Band { low, high })
  }

  if bands.is_empty() { fail BadInput { message: "there are no stages" } }
  bands
}

fn read_share(text: Str) -> Share? { Share.of(try Percent.read(text)) }
