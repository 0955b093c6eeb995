import system { FakeDisk }

with Fs, Disk, FileInfo, FileControl = FakeDisk.new()

test "a file that takes the name during a save stays, and the draft goes" {
  if each(false, true) { io.save("out", "old") }
  io.save("other", "newcomer")
  expect hold("out").replace(add => {
    add("table")
    io.rename("other", "out")
  }) == :lost_race

  expect io.read_text("out") == "newcomer" and io.list_names(".") == ["out"]
}

test "a name that changes and at once changes back fails the save, and the draft goes" {
  io.save("out", "old")
  expect hold("out").replace(add => {
    add("table")
    FileInfo.stat.answer_next(:failed(:missing))
  }) fails io.Error { reason: :changed, .. }

  expect io.read_text("out") == "old" and io.list_names(".") == ["out"]
}

test "no add can begin on a file that's held" {
  io.save("out", "")
  held = hold("out")
  expect io.open_appender("out", wait: 1s) fails io.Error { reason: :busy, .. }
  expect held.replace(add => add("table")) == :saved and io.read_text("out") == "table"
}
