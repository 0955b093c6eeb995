// The file "log" on a test's fake disk, for the tests that call the engine.
import io
import ../reading { Reading }
import ../storage
import ./samples { sample }

// Opens the log and appends a reading, as one run of the command does.
pub fn add(new: Reading) { _ = storage.open("log").append(new) }

pub fn read_log() -> List<u8> { io.read("log") }

// Returns where each record starts, followed by where the log ends.
pub fn add_with_name_sizes(name_sizes: [Size]) -> List<Size> {
  var offsets: List<Size> = [8]
  for number, name_size in name_sizes {
    add(sample(number, name_size))
    offsets.push(read_log().size)
  }

  offsets
}
