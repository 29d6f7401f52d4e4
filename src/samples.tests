// A small system that several modules' tests share. Its load is 100 MW, so 1 MW is 1%.
import ./band_file
import ./feeder_file
import ./grid { Grid }
import ./rows { Row }

pub const feeders_file = """
  feeder,load_mw,essential
  Hospital,60,yes
  Mill Road,20,no
  Quay,10,no
  Farm,6,no
  Depot,4,no
  """

pub const bands_file = "stage,min_percent,max_percent\n1,20,24\n2,6,14\n"

pub const good_table = """
  Mill Road B1 1 20
  Quay B2 2 10
  Hospital - - 60
  Farm - - 6
  Depot - - 4
  """

pub fn sample_grid(bands: Str = bands_file) -> Grid {
  Grid.new(feeder_file.read(feeders_file), band_file.read(bands))
}

// Each line is a feeder's name, a comma and its former name. Each load is 1 MW.
pub fn grid_with_names(names: Str) -> Grid {
  records = names.lines().map(line => "{line},1,no\n").join("")
  Grid.new(feeder_file.read("feeder,former_name,load_mw,essential\n{records}"), [])
}

pub fn rows_of(text: Str) -> List<Row> {
  text.lines().filter_map(line => match rows.read_line(line) {
    :row(row) => row
    :remark => none
    :unreadable(_) => panic("a test's table has a line that can't be read")
  })
}
