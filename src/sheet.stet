// Readings as a table for a spreadsheet, in CSV.
import ./reading { Reading }

// The columns that follow `time` and `tank`: one for each value's name.
pub type Columns {
  pub readonly names: List<Text>,  // in the order in which they first appear
  places: Map<Text, Size>,         // where each name is in `names`
}

pub fn Columns.of(readings: [Reading]) -> Columns {
  var columns = Columns { names: [], places: Map() }
  for stored in readings {
    for value in stored.values { columns.add(value.name) }
  }

  columns
}

fn Columns.add(edit self, name: Str) {
  if @places.has(name) { return }
  @places[name] = @names.size
  @names.push(name)
}

// Returns the table's first line, without its line feed.
pub fn Columns.header(self) -> Text {
  var line = "time,tank"
  for name in @names { line.add(",{cell(name)}") }
  line
}

// Returns the line of one of the readings that these columns were made for.
pub fn Columns.row(self, stored: Reading) -> Text {
  var line = "{stored.time},{cell(stored.tank)}"
  for number in @numbers(stored) {
    line.push(',')
    line.add(number)  // A number has no comma or quote.
  }

  line
}

// Returns the reading's number for each column, or "" where it has none.
fn Columns.numbers(self, stored: Reading) -> List<Str> {
  var numbers = List<Str>.filled(@names.size, "")
  for value in stored.values {
    place = @places.get(value.name) else panic("every name has a column")
    numbers[place] = value.number
  }

  numbers
}

// The csv library would also quote a name that starts with a byte-order mark, which the owner's
// rule doesn't allow. No name has a line break.
fn cell(text: Str) -> Text {
  if text.has(',') or text.has('"') { "\"{text.replace("\"", "\"\"")}\"" } else { text }
}
