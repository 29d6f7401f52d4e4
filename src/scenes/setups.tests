// The files that the tests of the whole program run on, and some tables for each set of them.
import ../samples { good_table }

// What feeders.csv, bands.csv and old.txt have when a test begins.
pub data Files { feeders: Text, bands: Text, in_service: Text? = none }

pub const one_band = "stage,min_percent,max_percent\n1,8,12\n"
pub const two_bands = "stage,min_percent,max_percent\n1,8,12\n2,8,12\n"

// The system in samples.tests, and what a run prints for its `good_table`.
pub const sample = Files { feeders: samples.feeders_file, bands: samples.bands_file }

pub const good_summary = """
  System load is 100.000 MW.
  stage  feeders  shed MW   share        target      target MW
      1        1   20.000  20.00%  20.00-24.00%  20.000-24.000
      2        1   10.000  10.00%   6.00-14.00%   6.000-14.000
    all        2   30.000  30.00%

  """

pub const drops_hospital = good_table.replace("Hospital - -", "Hospital B1 1")

// Two feeders, for a run that's refused.
pub const quay = Files {
  feeders: "feeder,load_mw,essential\nQuay,10,no\nTown,90,yes\n",
  bands: one_band,
}

// Three feeders, either of whose small ones can be dropped.
pub const town = Files {
  feeders: "feeder,load_mw,essential\nMill Road,10,no\nClinic,10,no\nTown,80,no\n",
  bands: one_band,
}

pub const drops_clinic = "Mill Road - - 10\nClinic B1 1 10\nTown - - 80\n"
pub const old_table = "Mill Road B1 1 10\nClinic - - 10\nTown - - 80\n"
pub const other_table = old_table.replace("B1", "B2")

// A revision in which one feeder is new, one is retired, one is respelled and loads have moved.
pub const a_year_later = Files {
  feeders: this_years_feeders,
  bands: two_bands,
  in_service: last_years_table,
}

pub const this_years_feeders = """
  feeder,load_mw,essential
  Mill Road,10.5,no
  Clinic,9,no
  Harbour,11,no
  New Estate,9.5,no
  Town,60,no

  """

pub const last_years_table = """
  #> Block table for review
  # agreed with the council
  Mill Road   B1  1  10.000
  Clinic      B2  2       9
  Old Quay    -   -   4.000

  HARBOUR     -   -  11.000
  Town        -   -  66.000

  """

pub const carried_table = """
  # agreed with the council
  Mill Road   B1  1  10.500
  Clinic      B2  2       9
  # retired: Old Quay    -   -   4.000

  Harbour     -   -  11.000
  Town        -   -  60.000
  New Estate  -   -   9.500

  """

pub const two_changes = """
  Changes from the table in service: 2
  New Estate: new -> not dropped
  Old Quay: not dropped -> retired

  """

// A revision in which two feeders are renamed, and a third has a former name that no row has.
pub const renamed = Files {
  feeders: renamed_feeders,
  bands: two_bands,
  in_service: table_with_old_names,
}

pub const renamed_feeders = """
  feeder,load_mw,essential,former_name
  Mill Lane,10.5,no,Mill Road
  Clinic,9,no,
  Wharf,11,no,Harbour
  Town,69.5,no,Market Square

  """

const table_with_old_names = """
  # agreed with the council
  Mill Road   B1  1  10.000
  Clinic      B2  2   9.000
  HARBOUR     -   -  11.000
  Town        -   -  69.500

  """

pub const table_with_new_names = """
  # agreed with the council
  Mill Lane   B1  1  10.500
  Clinic      B2  2   9.000
  Wharf       -   -  11.000
  Town        -   -  69.500

  """

// Four feeders, two of which can share a block.
pub const docks = Files { feeders: feeders_with_notes, bands: two_bands }

const feeders_with_notes = """
  feeder,load_mw,essential,note
  Quay,10,no,"rural, overhead"
  Mill,10,no,"relay changed
  in May"
  Dock,1,no,
  Town,79,yes,

  """

pub const mended_blocks = "Quay  B1  1  10\nMill  B2  2  10\nDock  B1  1   1\nTown  -   -  79\n"
