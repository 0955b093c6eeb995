import file_details
import system { FakeDisk }
import unix { FakeStderr }
import ./reader { Contents, read }
import ./testing/damage { Harms, Written, write_log }
import ./testing/log_file { add, add_with_name_sizes, read_log }
import ./testing/salvage_model
import ./testing/samples { sample }

with Fs, Disk, FileInfo, FileControl = FakeDisk.new(), Stderr = FakeStderr.new()

// This is more than a salvage makes, which the next test checks.
const max_changes = 12

test "a power cut at any step of a salvage leaves the new log absent or complete" {
  _ = add_with_name_sizes([5000, 1, 5000])
  before = read_log()
  Disk.garbles_torn_writes = each(false, true)
  changes = each(0..=max_changes)
  Disk.power_loss_after = changes
  is_confirmed = { to_new_log("log", "new").count == 3 } catch io.Error(_) { false }
  if changes == max_changes { expect is_confirmed }

  Disk.restart(each(0..8))
  if is_confirmed or io.exists("new") { expect io.read("new") == before }
  expect read_log() == before
}

// Cuts the power during salvages to "new", until one leaves its draft. Returns that one's name.
fn leave_draft() -> Text {
  for changes in 0..max_changes {
    for seed in 0..8 {
      io.remove("new")
      Disk.power_loss_after = changes
      _ = to_new_log("log", "new") catch io.Error(_) {}
      Disk.restart(seed)
      if io.list_names(".").first_where(name => name.starts_with(".")) is some(name) { return name }
    }
  }

  panic("no power cut left a draft")
}

test "what a killed salvage left isn't removed by salvaging it" {
  add(sample(1))
  name = leave_draft()
  io.save("./{name}", read_log())
  file_details.make_symlink(system.any_path(name), "link")
  path: Path = if each(false, true) { "link" } else { system.any_path(name) }
  expect to_new_log(path, "new") fails drafts.SourceIsDraft {}
  expect to_new_log(path, "log") fails io.Error { reason: :exists, .. }
  expect io.read(path) == read_log()

  // Any other salvage to that name clears it away.
  expect to_new_log("log", "new").count == 1
  expect io.list_names(".") == ["link", "log", "new"]
}

test "after any damage, salvage agrees with a plain model" (harms: Harms) {
  var written = List<Written>()
  sound = write_log([sample(1), sample(2, 200), sample(3), sample(3), sample(4)], edit written)
  other = write_log([sample(1), sample(5), sample(3)], edit written)
  var file = copy sound
  for harm in harms { file = harm.done_to(file, other, written) }
  io.save("log", file)

  (readings, expected_places) = salvage_model.predict(file, written)
  if readings.is_empty() {
    expect to_new_log("log", "new") fails NothingToSalvage {}
    expect not io.exists("new")
  } else {
    expect to_new_log("log", "new") == Salvaged { count: readings.size, places: expected_places }
    expect read("new") == Contents { readings, half_written_end: none }
    if expected_places.is_empty() { expect read("log") == read("new") and io.read("new") == file }
  }

  expect read_log() == file
}
