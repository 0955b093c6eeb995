// Readings as a table for a spreadsheet, in CSV.
import ./reading { Reading }

// The columns that follow `time` and `tank`: one for each value's name.
pub type Columns {
  pub readonly names: List<Text>,  // in the order in which they first appear
  places: Map<Text, Size>,         // where each name is in `names`
}
  claim every name, place in @places { place < @names.size and @names[place] == name }
  claim every place, name in @names { @places.get(name) == place }

pub fn Columns.of(readings: [Reading]) -> Columns {
  claim result.names == first_appearances(names_in(readings))
  claim every stored in readings { result.has_room_for(stored) }

  var columns = Columns { names: [], places: Map() }
  for done, stored in readings {
    spec earlier = names_in(readings[..done])
    spec own = stored.values.map(value => value.name.bytes)
    for at, value in stored.values {
      invariant columns.names == first_appearances(earlier + own[..at])

      columns.add(value.name)
    }
  }

  columns
}

fn Columns.add(edit self, name: Str) {
  claim @names == if (old @names).has(name) { old @names } else { old @names + [name] }

  if @places.has(name) { return }
  @places[name] = @names.size
  @names.push(name)
}

// Returns the table's first line, without its line feed.
pub fn Columns.header(self) -> Text {
  claim result == header_for(@names)

  var line = "time,tank"
  for name in @names { line.add(",{cell(name)}") }
  line
}

// Returns the line of one of the readings that these columns were made for.
pub fn Columns.row(self, stored: Reading) -> Text {
  proved require @has_room_for(stored)

  claim result == row_for(stored, @names)

  var line = "{stored.time},{cell(stored.tank)}"
  for number in @numbers(stored) {
    line.push(',')
    line.add(number)  // A number has no comma or quote.
  }

  line
}

// Returns the reading's number for each column, or "" where it has none.
fn Columns.numbers(self, stored: Reading) -> List<Str> {
  proved require @has_room_for(stored)

  claim result.size == @names.size
  claim every place, name in @names { result[place] == number_named(stored, name) }

  // No value is lost, as it would be if another took its cell.
  claim every value in stored.values {
    any place, name in @names { name == value.name and result[place] == value.number }
  }

  var numbers = List<Str>.filled(@names.size, "")
  for value in stored.values {
    place = @places.get(value.name) else panic("every name has a column")
    numbers[place] = value.number
  }

  numbers
}

// The csv library would also quote a name that starts with a byte-order mark, which the owner's
// rule doesn't allow. No name has a line break.
fn cell(text: Str) -> Text {
  claim result == cell_for(text)

  if text.has(',') or text.has('"') { "\"{text.replace("\"", "\"\"")}\"" } else { text }
}

// ## The table, as the owner describes it

pub spec fn Columns.has_room_for(self, stored: Reading) -> Bool {
  every value in stored.values { @names.has(value.name) }
}

pub spec fn names_in(readings: [Reading]) -> [[u8]] {
  readings.flat_map(stored => stored.values.map(value => value.name.bytes))
}

pub spec fn first_appearances(names: [[u8]]) -> [[u8]] {
  last = names.last() else return []
  earlier = first_appearances(names[..names.size - 1])
  if earlier.has(last) { earlier } else { earlier + [last] }
}

pub spec fn header_for(names: [[u8]]) -> [u8] {
  "time,tank".bytes + names.flat_map(name => [','] + cell_for(name))
}

pub spec fn row_for(stored: Reading, names: [[u8]]) -> [u8] {
  "{stored.time}".bytes
    + [',']
    + cell_for(stored.tank)
    + names.flat_map(name => [','] + number_named(stored, name))
}

pub spec fn number_named(stored: Reading, name: [u8]) -> [u8] {
  if stored.values.first_where(value => value.name == name) is some(value) {
    value.number
  } else {
    []
  }
}

pub spec fn cell_for(text: [u8]) -> [u8] {
  if text.has(',') or text.has('"') {
    ['"'] + text.replace(['"'], ['"', '"']) + ['"']
  } else {
    text
  }
}

// So `row` is right to leave every number as it is.
pub proof fn number_needs_no_quotes(number: reading.Number) { claim cell_for(number) == number }
