// Runs that are refused before the editor opens.
import server/scenarios { run_command, write_file }
import ../main { Visit, inputs, refusal, revise, shown, with_engineer }
import ./setups {
  Files, a_year_later, last_years_table, one_band, quay, renamed, renamed_feeders, sample, town,
  two_bands,
}

test "there has to be an editor" with scenarios {
  with_engineer(sample, [], () => {
    expect run_command("EDITOR= {inputs}")
      == refusal("set VISUAL or EDITOR to the editor that you want to use")
  })
}

// The feeder and band files

test "names the input that can't be used" with scenarios {
  with_engineer(sample, [], () => {
    write_file("bad.csv", "feeder,load_mw,essential\nA,1,maybe\n")
    expect run_command("feeders.csv gone.csv -o table.txt")
      == refusal("gone.csv: no such file or folder")
    expect run_command("{inputs} --from gone") == refusal("gone: no such file or folder")
    expect run_command("bad.csv bands.csv -o table.txt")
      == refusal("bad.csv: line 2: essential must be yes or no")
    write_file("empty.csv", "")
    expect run_command("empty.csv bands.csv -o table.txt")
      == refusal("empty.csv: the feeders have no load to shed")
    expect run_command("feeders.csv empty.csv -o table.txt")
      == refusal("empty.csv: there are no stages")
  })
}

test "a feeder under a second spelling is refused before the editor opens" with scenarios {
  (rows, reason) = each(
    (
      "General Hospital,10,yes\nGeneral\u{a0}Hospital,10,no\nTown,80,no",
      "line 3: General\u{a0}Hospital resembles the name on line 2",
    ),
    (
      "General Hospital,10,yes\nGENERAL HOSPITAL,10,no\nTown,80,no",
      "line 3: GENERAL HOSPITAL resembles the name on line 2",
    ),
    ("Søby,10,no\nTown,80,no\nSØBY,10,no", "line 4: SØBY resembles the name on line 2"),
    (
      "Water Works,10,yes\nTown,80,no\nWater \u{200b} Wor\u{ad}ks\u{a0},10,no",
      "line 4: Water \u{200b} Wor\u{ad}ks\u{a0} resembles the name on line 2",
    ),
  )

  with_engineer(
    Files { feeders: "feeder,load_mw,essential\n{rows}\n", bands: one_band },
    [],
    () => {
      expect run_command(inputs, input: "y\n") == refusal("feeders.csv: {reason}")
    },
  )
}

test "a former name that a table couldn't have is refused, with or without --revise"
    with scenarios {
  (feeders, reason) = each(
    (
      renamed_feeders.replace("Mill Road", "#2 Mill Road"),
      "line 2: former_name: a name can't start with #, as comments do",
    ),
    (
      renamed_feeders.replace("Harbour", "Har\u{1b}bour"),
      "line 4: former_name: the name has a control character",
    ),
    (
      renamed_feeders.replace("Harbour", "S\u{fffd}by"),
      "line 4: former_name: the name has U+FFFD, which stands for a character that was lost",
    ),
    (
      " Former_Name ,feeder,load_mw,essential\nMill Road,Mill Lane,10.5,no\n  ,Clinic,9,no\n"
        + "  #Harbour,Wharf,11,no\n,Town,69.5,no\n",
      "line 4: former_name: a name can't start with #, as comments do",
    ),
  )

  with_engineer(Files { ..renamed, feeders }, [], () => {
    expect run_command(each(revise, inputs), input: "y\n") == refusal("feeders.csv: {reason}")
  })
}

const line_break = "quotes enclose a line break and a comma, as when ditto marks hide a row"

test "ditto marks that would hide a feeder or a band are refused" with scenarios {
  feeders =
    "feeder,load_mw,essential,note\nQuay,5,no,rural\nMill,10,no,\"\nWorks,50,no,\"\nTown,35,yes,\n"
  bands = "stage,min_percent,max_percent,note\r\n1,8,12,winter\r\n2,8,12,\"\r\n3,8,12,\"\r\n"
  (files, named) =
    each((Files { ..town, feeders }, "feeders.csv"), (Files { ..town, bands }, "bands.csv"))
  with_engineer(files, [], () => {
    expect run_command(inputs, input: "y\n") == refusal("{named}: line 3: {line_break}")
  })
}

test "so are ditto marks on both sides of a feeder" with scenarios {
  feeders = """
    a,b,feeder,load_mw,essential,c,d,e
    x,x,Mill,10,no,",","
    ",",Works,50,no,x,x,"
    x,x,Town,40,yes,x,x,x

    """

  with_engineer(Files { feeders, bands: one_band }, [], () => {
    expect run_command("feeders.csv bands.csv --out new.txt", input: "y\n")
      == refusal("feeders.csv: line 2: {line_break}")
  })
}

// --out

test "an output that can't be right is refused before the editor opens" with scenarios {
  with_engineer(sample, [], () => {
    expect run_command("feeders.csv bands.csv -o {each("./feeders.csv", "bands.csv")}")
      == refusal("--out would overwrite an input")
    expect run_command("feeders.csv bands.csv -o temp") == refusal("--out is a folder")
  })
}

test "--out can't be an input under another name" with scenarios {
  with_engineer(quay, [], () => {
    expect run_command("feeders.csv bands.csv --out ./bands.csv", input: "y\n")
      == refusal("--out would overwrite an input")
  })
}

test "an output in a folder that doesn't exist is refused before the editor opens" with scenarios {
  with_engineer(quay, [], () => {
    expect run_command("feeders.csv bands.csv --out next_year/new.txt", input: "y\n")
      == refusal("--out is in a folder that doesn't exist")
  })
}

// The table in service

test "a table in service that can't be used is refused before the editor opens" with scenarios {
  (lines, reason) = each(
    ("\n# Mill Road B1 1 10", "the table has no rows"),
    (
      "Mill Road B1 1 10\n\nClinic B2 - 9\nMill Road - - 10",
      "line 4: give both a block and a stage, or - for both",
    ),
    ("Old Quay B1 1 10\nClinic B2 2 9\nOld  Quay - - 4", "line 4: Old Quay is listed twice"),
    (
      "Clinic B2 2 9\nMill Road B1 1 10\nCLINIC - - 9",
      "line 4: CLINIC resembles the name on line 2",
    ),
  )

  with_engineer(
    Files { ..a_year_later, in_service: "#> Block table for review\n{lines}\n" },
    [],
    () => {
      expect run_command(revise, input: "y\n") == refusal("old.txt: {reason}")
    },
  )
}

test "a table in service that can't be read is refused, even when resuming" with scenarios {
  with_engineer(Files { ..a_year_later, in_service: none }, [], () => {
    write_file("start.txt", last_years_table)
    expect run_command(each(Text(revise), "{revise} --from start.txt"))
      == refusal("old.txt: no such file or folder")
  })
}

// Former names that leave a doubt

const advice =
  "give each row today's name, or an unused one if it's retired, and empty the former_name of"

test "a row that could be either of two feeders is refused, even when resuming" with scenarios {
  feeders = renamed_feeders.replace("Harbour", "CLINIC")
  with_engineer(Files { ..renamed, feeders }, [], () => {
    expect run_command(each(Text(revise), "{revise} --from old.txt"), input: "y\n") == refusal(
      "old.txt: the row for Clinic could be feeder Clinic or feeder Wharf; {advice} Wharf"
    )
  })
}

test "a feeder that could be either of two rows is refused" with scenarios {
  files = Files {
    feeders: "feeder,load_mw,essential,former_name\nQuay,10,no,Dock\nTown,90,yes,\n",
    bands: one_band,
    in_service: "Quay B1 1 6\nDOCK - - 4\nTown - - 90\n",
  }

  with_engineer(files, [], () => {
    expect run_command(revise, input: "y\n")
      == refusal("old.txt: the rows for Quay and DOCK could both be feeder Quay; {advice} Quay")
  })
}

test "a renumbering is refused, until the rows have today's names" with scenarios {
  feeders = "feeder,load_mw,essential,former_name\nF1,10,no,\nF2,10,yes,F1\nTown,80,no,\n"
  in_service = "F1    B1  1  10\nF2    -   -  10\nTown  -   -  80\n"
  with_engineer(Files { feeders, bands: one_band, in_service }, [Visit {}], () => {
    expect run_command(revise, input: "y\n")
      == refusal("old.txt: the row for F1 could be feeder F1 or feeder F2; {advice} F2")

    // The engineer does as the message says, and learns that the hospital is in a block.
    write_file("old.txt", in_service.replace("F2", "Old").replace("F1", "F2"))
    write_file("feeders.csv", feeders.replace("yes,F1", "yes,"))
    expect run_command(revise).exit_code == 1
    expect shown(0).contains("\nF2    B1  1  10\n#> ^ F2 is essential")
  })
}

test "a longer renumbering is refused too, even when resuming" with scenarios {
  feeders =
    "feeder,load_mw,essential,former_name\nF1,10,no,\nF2,10,no,f1\nF3,10,no,f2\nTown,70,no,\n"
  in_service = "F1 B1 1 10\nF2 B2 2 10\nF3 - - 10\nTown - - 70\n"
  with_engineer(Files { feeders, bands: two_bands, in_service }, [], () => {
    write_file("edits.txt", "F1 - - 10\nF2 B1 1 10\nF3 B2 2 10\nTown - - 70\n")
    expect run_command("{revise} --from edits.txt", input: "y\n")
      == refusal("old.txt: the row for F1 could be feeder F1 or feeder F2; {advice} F2")
  })
}

// Which of two refusals is given

test "a bad band file is named before a bad feeder file" with scenarios {
  files = Files { feeders: quay.feeders.replace("10", "-10"), bands: "{one_band}3,8,12\n" }
  with_engineer(files, [], () => {
    expect run_command("feeders.csv bands.csv --out new.txt", input: "y\n")
      == refusal("bands.csv: line 3: expected stage 2")
  })
}

test "a bad feeder file is named before a bad --out" with scenarios {
  with_engineer(Files { ..quay, feeders: quay.feeders.replace("yes", "") }, [], () => {
    expect run_command("feeders.csv bands.csv --out next_year/new.txt", input: "y\n")
      == refusal("feeders.csv: line 3: essential must be yes or no")
  })
}

test "a bad --out is named before a bad table in service" with scenarios {
  with_engineer(Files { ..quay, in_service: "# no rows\n" }, [], () => {
    write_file("tables/2026.txt", "old\n")
    expect run_command("feeders.csv bands.csv --revise old.txt --out tables", input: "y\n")
      == refusal("--out is a folder")
  })
}
