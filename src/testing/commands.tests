// Command lines and logs for the tests that run main.
import codec
import server/scenarios { CommandResult, read_file_bytes, run_command }

pub const add_reef = "log add reef pH=8.20 KH=9 --time 2027-01-06T08:30:00Z"
pub const reef_line = "2027-01-06T08:30:00Z\treef\tpH=8.20 KH=9\n"
pub const add_pond = "log add pond temp=-0.5 --time 2027-01-05T09:00:00+01:00"
pub const pond_line = "2027-01-05T08:00:00Z\tpond\ttemp=-0.5\n"

pub const salvage_hint =
  "tanklog: to copy its intact readings to a new log, run: tanklog log salvage NEW\n"

pub fn read_log() -> List<u8> { read_file_bytes("log") else panic("the log is missing") }

pub fn add_both() {
  expect run_command(add_reef) == CommandResult { stdout: "synced reading 1\n" }
  expect run_command(add_pond) == CommandResult { stdout: "synced reading 2\n" }
}

pub fn hex(digits: Str) -> List<u8> { codec.from_hex(digits) else panic("that's hex") }

// A sound log, spelled out so that it doesn't depend on the code that writes one.
pub fn four_readings() -> List<u8> {
  concat([
    "TANKLOG1",
    hex("5a00000035184040"),
    `{"tank":"reef","time":"2027-01-01T08:08:00Z","values":[{"name":"salinity","number":"35"}]}`,
    hex("426558774f010000707d0838"),
    `{"tank":"community tank","time":"2027-01-02T08:16:00Z",`,
    `"values":[{"name":"pH","number":"8.2"},{"name":"KH","number":"9"},`,
    `{"name":"NO3","number":"10"},{"name":"temp","number":"25.5"},{"name":"Ca","number":"420"},`,
    `{"name":"Mg","number":"1350"},{"name":"PO4","number":"0.03"},{"name":"NH3","number":"0"},`,
    `{"name":"salinity","number":"35"}]}`,
    hex("41775e4151000000607c7258"),
    `{"tank":"QT","time":"2027-01-03T08:14:00Z","values":[{"name":"KH","number":"9"}]}`,
    hex("4e53140f5500000000044a5b"),
    `{"tank":"reef","time":"2027-01-04T08:08:00Z","values":[{"name":"pH","number":"8.2"}]}`,
    hex("051f172a"),
  ])
}
