import csv
import time

fn taken(tank: reading.Tank, words: Str) -> Reading {
  Reading {
    tank,
    time: time.Timestamp.from_nanos(1_500_000_000),
    values: words.words().map(word => reading.parse_value(word) else panic("that's a value")),
  }
}

fn lines(readings: [Reading]) -> List<Text> {
  columns = Columns.of(readings)
  [columns.header()] + readings.map(stored => columns.row(stored))
}

test "a value goes under its own name, even if that's time or tank, or differs only in case" {
  expect lines([taken("reef", "pH=8.20 tank=007"), taken("pond", "time=-0 ph=7 pH=6")]) == [
    "time,tank,pH,tank,time,ph",
    "1970-01-01T00:00:01.5Z,reef,8.20,007,,",
    "1970-01-01T00:00:01.5Z,pond,6,,-0,7",
  ]
}

test "only a comma or a double quote puts a cell in quotes" {
  expect cell("pond, north") == `"pond, north"`
  expect cell(`6"`) == `"6"""` and cell(`""`) == `""""""`
  for text in [" reef ", "a;b", "it's", "@reef", "-1", "NO₃", `\.`, "\u{feff}reef"] {
    expect cell(text) == text
  }
}

// With so few, readings often share a name.
table Word | text: Str {
  upper    | "pH"
  lower    | "ph"
  time     | "time"
  tank     | "tank"
  comma    | "NO₃,N"
  quotes   | `"6""`
}

data Sample { tank: reading.Tank, own_name: reading.Name, words: List<Word>, number: Int }

fn Sample.reading(self) -> Reading {
  names = Set<Text>.of(@words.map(word => copy word.text) + [@own_name]).keys()
  Reading {
    tank: @tank,
    time: time.Timestamp.from_nanos(@number),
    values: List.filled_by(names.size, i => reading.Value {
      name: names[i],
      number: "{@number}.{i}0",
    }),
  }
}

// The table that README.md describes, a cell at a time.
fn model(readings: [Reading]) -> List<List<Text>> {
  var names = List<Text>()
  for stored in readings {
    for value in stored.values {
      if not names.has(value.name) { names.push(value.name) }
    }
  }

  var rows: List<List<Text>> = [["time", "tank"] + names]
  for stored in readings {
    var cells: List<Text> = [stored.line().cut('\t').0, stored.tank]
    for name in names {
      cells.push(stored.values.first_where(value => value.name == name)?.number else "")
    }

    rows.push(cells)
  }

  rows
}

test "a CSV reader finds just the cells of a plain model" (samples: List<Sample>) {
  readings = samples.map(sample => sample.reading())
  expect csv.rows(lines(readings).join("\n") + "\n", ',') == model(readings)
}
