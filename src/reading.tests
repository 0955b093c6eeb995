pub const stored_json =
  `{"tank":"Reef 2","time":"2027-01-06T08:30:00Z","values":[{"name":"pH","number":"8.20"}]}`

test "the stored form and the listed form, worked by hand" {
  reading = decode(stored_json) else panic("that's a reading")
  expect reading.encode() == stored_json.bytes
  expect reading.line() == "2027-01-06T08:30:00Z\tReef 2\tpH=8.20"
}

test "a reading comes back as it was, and is listed on one line" (
  tank: Tank,
  name: Name,
  number: Int,
  nanos: Int,
) {
  values = [Value { name, number: "{number}.50" }]
  reading = Reading { tank, time: time.Timestamp.from_nanos(nanos), values }
  expect decode(reading.encode()) == reading
  expect reading.line().lines().size == 1 and reading.line().count("\t") == 2
}

test "a payload that breaks a rule isn't a reading" {
  expect decode("") is none
  expect decode(stored_json.replace("8.20", "high")) is none
  expect decode(stored_json.replace("Reef 2", " ")) is none
  expect decode(stored_json.replace(`{"name":"pH","number":"8.20"}`, "")) is none
  expect decode(stored_json.replace("}]", `},{"name":"pH","number":"7"}]`)) is none
}

test "a value is a name and a plain decimal number" {
  expect parse_value("pH=7.20") == Value { name: "pH", number: "7.20" }
  expect parse_value("NO₃=0") == Value { name: "NO₃", number: "0" }
  expect parse_value("orp=-120") == Value { name: "orp", number: "-120" }
  for text in [
    "pH", "pH=", "=7", "p H=7", "p\nH=7", "pH=7,2", "pH=7.", "pH=.5", "pH=--7", "pH=7=8",
  ] {
    expect parse_value(text) is none
  }
}
