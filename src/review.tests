import ./band_file
import ./feeder_file
import ./samples { good_table, sample_grid }

fn opened(text: Str) -> Text {
  known = sample_grid()
  table = draft.read(text)
  for_editor(known, table, check(known, table))
}

test "a good table passes" {
  expect check(sample_grid(), draft.read(good_table)).is_empty()
  expect opened(good_table).starts_with("#> This table passes every check.\n")
}

const faulty_table = """
  # My plan
  Mill Road B1 1 20

  Quay B2 10
  Hospital B3 3 60
  Farm B1 4 7
  Mill Road - - 20
  Mil Road - - 20
  """

test "every fault is reported at once, under its own line" {
  expect opened(faulty_table) == """
    #> This table has 14 problems.
    #> - Quay is missing; mend its line, or add: Quay - - 10.000
    #> - Depot is missing; mend its line, or add: Depot - - 4.000
    #> - stage 2 sheds 0.000 MW, which is 6.000 MW under its band
    #>
    #> System load is 100.000 MW.
    #> stage  feeders  shed MW   share        target      target MW
    #>     1        1   20.000  20.00%  20.00-24.00%  20.000-24.000
    #>     2        0    0.000   0.00%   6.00-14.00%   6.000-14.000
    #>   all        1   20.000  20.00%
    #>
    #> Each line is a feeder, its block, its stage and its typical load in MW.
    #> Give - as the block and the stage of a feeder that's never dropped.
    #> Lines that start with #> are rewritten each time. Your own # lines are kept.
    #> Save and quit to check the table. To give up, delete every line first.
    #>
    # My plan
    Mill Road B1 1 20
    #> ^ Mill Road is listed 2 times; keep one of its lines

    Quay B2 10
    #> ^ expected a feeder, a block, a stage and a load
    Hospital B3 3 60
    #> ^ Hospital is essential, so its block and stage must be -
    #> ^ stage 2 is skipped; number the stages from 1 with no gaps
    #> ^ stage 3 has no target band
    Farm B1 4 7
    #> ^ this feeder's typical load is 6.000 MW
    #> ^ stage 2 is skipped; number the stages from 1 with no gaps
    #> ^ block B1 is in stage 1 above, and can't be in two
    #> ^ stage 4 has no target band
    Mill Road - - 20
    #> ^ Mill Road is listed 2 times; keep one of its lines
    Mil Road - - 20
    #> ^ Mil Road isn't a known feeder

    """
}

test "comments don't pile up, and go when their faults do" {
  expect opened(opened(faulty_table)) == opened(faulty_table)
  mended = opened(good_table.replace("2 10", "2 11")).replace("2 11", "2 10")
  expect opened(mended) == opened(good_table)
}

test "a line that can't be read fails a table that's otherwise good" {
  expect check(sample_grid(), draft.read("{good_table}\noops"))
    == [Finding { line: 5, message: "expected a feeder, a block, a stage and a load" }]
}

test "a share is rounded to the nearest hundredth of a percent" {
  feeders = feeder_file.read("feeder,load_mw,essential\nA,1,no\nB,2,no")
  known = Grid.new(feeders, band_file.read("stage,min_percent,max_percent\n1,0,50\n2,0,66.67"))
  expect summary(known, draft.read("A X 1 1\nB Y 2 2")) == """
    System load is 3.000 MW.
    stage  feeders  shed MW    share       target    target MW
        1        1    1.000   33.33%  0.00-50.00%  0.000-1.500
        2        1    2.000   66.67%  0.00-66.67%  0.000-2.000
      all        2    3.000  100.00%

    """
}

test "any text can be checked and reopened" (before: Text, after: Text) {
  text = opened("{before}{good_table}{after}")
  expect opened(text) == text
}
