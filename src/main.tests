// These tests run the real main on a simulated machine.
import codec
import file_details
import server/scenarios {
  CommandResult, check_all_or_nothing, check_concurrent, main_host, power_loss, read_file,
  read_file_bytes, run_command, start_command, write_file,
}
import sim

const add_reef = "log add reef pH=8.20 KH=9 --time 2027-01-06T08:30:00Z"
const reef_line = "2027-01-06T08:30:00Z\treef\tpH=8.20 KH=9\n"
const add_pond = "log add pond temp=-0.5 --time 2027-01-05T09:00:00+01:00"
const pond_line = "2027-01-05T08:00:00Z\tpond\ttemp=-0.5\n"

const salvage_hint =
  "tanklog: to copy its intact readings to a new log, run: tanklog log salvage NEW\n"

// Where the second record starts: after the signature, a header, 113 bytes of JSON and a checksum.
const second_at = 133

fn with_tool(scene: fn()) { scenarios.run(main, autostart: false, scene) }

fn log_bytes() -> List<u8> { read_file_bytes("log") else panic("the log is missing") }

fn add_both() {
  expect run_command(add_reef) == CommandResult { stdout: "synced reading 1\n" }
  expect run_command(add_pond) == CommandResult { stdout: "synced reading 2\n" }
}

test "readings are added, listed and checked" with scenarios {
  with_tool(() => {
    add_both()
    expect run_command("log list") == CommandResult { stdout: reef_line + pond_line }
    expect run_command("log check") == CommandResult { stdout: "ok: 2 readings\n" }
  })
}

test "a reading with no time is taken now" with scenarios {
  with_tool(() => {
    start = Clock.now().round_down(1s)
    expect run_command("log add reef pH=8").exit_code == 0
    expect time.parse(run_command("log list").stdout.cut('\t').0) is some(taken)
      and start <= taken <= Clock.now()
  })
}

test "list and check report a half-written end, and add trims it" with scenarios {
  with_tool(() => {
    add_both()
    torn = copy log_bytes()[..second_at + 20]
    write_file("log", torn)
    end = "a half-written end of 20 bytes at byte {second_at}\n"
    expect run_command("log list")
      == CommandResult { stdout: reef_line, stderr: "tanklog: the next add will trim {end}" }
    expect run_command("log check")
      == CommandResult { stdout: "ok: 1 reading\nthe next add will trim {end}" }
    expect log_bytes() == torn

    expect run_command(add_pond)
      == CommandResult { stdout: "synced reading 2\n", stderr: "tanklog: trimming {end}" }
    expect run_command("log list") == CommandResult { stdout: reef_line + pond_line }
  })
}

test "an add that can warn trims a confirmed last reading with a changed digit" with scenarios {
  with_tool(() => {
    write_file("log", four_readings().replace(`"8.2"}]}`, `"8.3"}]}`))
    expect run_command("log add reef pH=7 --time 2027-01-05T08:00:00Z") == CommandResult {
      stdout: "synced reading 4\n",
      stderr: "tanklog: trimming a half-written end of 97 bytes at byte 550\n",
    }
  })
}

test "an add that cuts off a decayed last reading says so, even if it then fails" with scenarios {
  with_tool(() => {
    add_both()
    decayed = log_bytes().replace("-0.5", "-0.6")
    write_file("log", decayed)

    // The file and its folder are synced between the two cuts. The sync after those fails.
    main_host().edit_disk(disk => { disk.syncs_before_failure = 2 })
    result = run_command(add_reef)
    expect result.exit_code == 3
    expect log_bytes() == decayed[..second_at]
    expect result.stderr.contains("{decayed.size - second_at} bytes at byte {second_at}\n")
  })
}

test "every command refuses a corrupted length, and leaves the file alone" with scenarios {
  with_tool(() => {
    add_both()
    expect run_command(add_reef).exit_code == 0
    var damaged = log_bytes()
    damaged.store_le32(second_at, 1_000_000)
    write_file("log", damaged)
    stderr = "tanklog: log is damaged at byte {second_at}: "
      + "a record's length doesn't match its checksum. Nothing was changed.\n"
      + salvage_hint
    for command in [add_reef, "log list", "log check", "log export"] {
      expect run_command(command) == CommandResult { exit_code: 1, stderr }
      expect log_bytes() == damaged
    }
  })
}

test "every command refuses a record with bytes missing, and keeps the one after it"
    with scenarios {
  with_tool(() => {
    for values in [
      "reef pH=8.1",
      "reef pH=8.2 KH=9 Ca=420 Mg=1350 NO3=5 PO4=0.03 temp=25.5",
      "pond pH=7",
    ] {
      expect run_command("log add {values}").exit_code == 0
    }

    // The second record's length now reaches past the third, and past the end of the file.
    damaged = log_bytes()[..196] + log_bytes()[310..]
    write_file("log", damaged)
    stderr = "tanklog: log is damaged at byte 105: "
      + "bytes are missing from a record. Nothing was changed.\n"
      + salvage_hint
    for command in ["log check", "log list", "log export", add_reef] {
      expect run_command(command) == CommandResult { exit_code: 1, stderr }
      expect log_bytes() == damaged
    }
  })
}

test "a file that isn't a log is left alone" with scenarios {
  with_tool(() => {
    write_file("log", "hi\n")
    expect run_command(add_reef).exit_code == 1
    expect log_bytes() == "hi\n".bytes
  })
}

test "a bad reading is refused before the file is touched" with scenarios {
  with_tool(() => {
    expect run_command("log add reef pH=high") == CommandResult {
      exit_code: 2,
      stderr: "tanklog: expected a value such as pH=7.2, but got \"pH=high\"\n",
    }

    for rest in [
      "",
      "reef",
      "pH=7",
      "pH=7 KH=9",
      "'' pH=7",
      "reef pH=7 pH=8",
      "reef pH=7 --time noon",
    ] {
      expect run_command("log add {rest}").exit_code == 2
    }

    expect read_file_bytes("log") is none
  })
}

test "a missing log is an error, and not an empty one" with scenarios {
  with_tool(() => {
    expect run_command(each("log list", "log check", "log export"))
      == CommandResult { exit_code: 3, stderr: "tanklog: \"log\": no such file or folder\n" }
  })
}

// ## Crashes, and commands that run at once

type Start = no_file | whole_log | torn_header | torn_body

fn prepare(start: Start) {
  if start is :no_file { return }
  add_both()
  if start is :torn_header { write_file("log", log_bytes()[..second_at + 3]) }
  if start is :torn_body { write_file("log", log_bytes()[..second_at + 30]) }
}

test "whatever fails, an add is all or nothing, and lasts once it's confirmed" with scenarios {
  set_time_limit(120s)
  with_tool(() => {
    prepare(each(Start.whole_log, Start.torn_header, Start.torn_body))
    check_all_or_nothing(add_pond, reads: ["log list"])
  })
}

test "whatever fails, an add has warned of all that it cut off" with scenarios {
  with_tool(() => {
    prepare(each(Start.torn_header, Start.torn_body))
    before = log_bytes()
    result = simulate(() => run_command(add_reef))
    expect log_bytes().starts_with(before)
      or result.stderr.contains("{before.size - second_at} bytes at byte {second_at}\n")
  })
}

test "whatever fails while a log is created, adding goes on" with scenarios {
  with_tool(() => {
    is_confirmed = simulate(() => run_command(add_reef).stdout == "synced reading 1\n")
    expect run_command(add_pond).exit_code == 0
    power_loss()
    listed = run_command("log list").stdout
    expect listed == reef_line + pond_line or (listed == pond_line and not is_confirmed)
  })
}

test "two commands at once act as if one ran after the other" with scenarios {
  set_time_limit(120s)
  with_tool(() => {
    prepare(each(Start.whole_log, Start.torn_body))
    (first, second) = each((add_reef, add_pond), (add_reef, "log check"), ("log check", add_reef))
    check_concurrent(first, second, reads: ["log list"])
  })
}

test "three writers at once are each told the right place for their reading" with scenarios {
  with_tool(() => {
    prepare(each(Start.no_file, Start.torn_body))
    writers = simulate(only: [], () => {
      started = List.filled_by(3, i => start_command("log add tank{i} pH=7"))
      for writer in started { expect writer.wait_for_exit(1h) == 0 }
      started
    })

    lines = run_command("log list").stdout.lines().map(line => copy line)
    for i, writer in writers {
      place = lines.find_where(line => line.contains("tank{i}")) else panic("a reading is lost")
      expect writer.stdout() == "synced reading {place + 1}\n"
    }
  })
}

// ## Salvage

fn hex(digits: Str) -> List<u8> { codec.from_hex(digits) else panic("that's hex") }

test "salvage goes on past a changed digit, and makes an ordinary log" with scenarios {
  with_tool(() => {
    damaged = concat([
      "TANKLOG1",
      hex("5a00000035184040"),
      `{"tank":"reef","time":"2027-01-01T08:08:00Z","values":[{"name":"salinity","number":"35"}]}`,
      hex("426558774f010000707d0838"),
      `{"tank":"community tank","time":"2027-01-02T08:16:00Z",`,
      `"values":[{"name":"pH","number":"8.2"},{"name":"KH","number":"8"},`,
      `{"name":"NO3","number":"10"},{"name":"temp","number":"25.5"},{"name":"Ca","number":"420"},`,
      `{"name":"Mg","number":"1350"},{"name":"PO4","number":"0.03"},{"name":"NH3","number":"0"},`,
      `{"name":"salinity","number":"35"}]}`,
      hex("41775e4151000000607c7258"),
      `{"tank":"QT","time":"2027-01-03T08:14:00Z","values":[{"name":"KH","number":"9"}]}`,
      hex("4e53140f5500000000044a5b"),
      `{"tank":"reef","time":"2027-01-04T08:08:00Z","values":[{"name":"pH","number":"8.2"}]}`,
      hex("051f172a"),
    ])
    write_file("log", damaged)
    expect run_command("log list") is CommandResult { exit_code: 1, stdout: "", stderr, .. }
      and stderr.ends_with(salvage_hint)
    expect run_command("log salvage new") == CommandResult {
      stdout: "skipped 347 bytes at byte 110, after 1 reading\nsalvaged 3 readings\n",
    }

    expect run_command("new list") == CommandResult {
      stdout: "2027-01-01T08:08:00Z\treef\tsalinity=35\n"
        + "2027-01-03T08:14:00Z\tQT\tKH=9\n"
        + "2027-01-04T08:08:00Z\treef\tpH=8.2\n",
    }

    expect run_command("new add reef pH=8.1 --time 2027-01-05T08:00:00Z")
      == CommandResult { stdout: "synced reading 4\n" }
    expect run_command("log salvage new")
      == CommandResult { exit_code: 3, stderr: "tanklog: \"new\": it already exists\n" }
    expect run_command("new check").stdout == "ok: 4 readings\n"
    expect log_bytes() == damaged
  })
}

test "salvage reports a shortened name, a record that was cut out and a torn end" with scenarios {
  with_tool(() => {
    damaged = concat([
      "TANKLOG1",
      hex("5a00000035184040"),
      `{"tank":"reef","time":"2027-01-01T08:08:00Z","values":[{"name":"salinity","number":"35"}]}`,
      hex("426558774f010000707d0838"),
      `{"tank":"community","time":"2027-01-02T08:16:00Z","values":[{"name":"pH","number":"8.2"},`,
      `{"name":"KH","number":"9"},{"name":"NO3","number":"10"},{"name":"temp","number":"25.5"},`,
      `{"name":"Ca","number":"420"},{"name":"Mg","number":"1350"},{"name":"PO4","number":"0.03"},`,
      `{"name":"NH3","number":"0"},{"name":"salinity","number":"35"}]}`,
      hex("41775e4151000000607c7258"),
      `{"tank":"QT","time":"2027-01-03T08:14:00Z","values":[{"name":"KH","number":"9"}]}`,
      hex("4e53140f54000000051d2116"),
      `{"tank":"reef","time":"2027-01-05T08:08:00Z","values":[{"name":"NH3","number":"0"}]}`,
      hex("54007e24470100004078696e"),
      `{"tank":"shrimp","time":"2027-01`,
    ])
    write_file("log", damaged)
    expect run_command("log salvage new") == CommandResult {
      stdout: "skipped 342 bytes at byte 110, after 1 reading\n"
        + "bytes missing at byte 545, after 2 readings\n"
        + "skipped 40 bytes at byte 641, after 3 readings\n"
        + "salvaged 3 readings\n",
    }
  })
}

test "salvage skips a ruined signature and a duplicate, but keeps a reading that was added twice"
    with scenarios {
  with_tool(() => {
    damaged = concat([
      hex("00000000000000005a00000035184040"),
      `{"tank":"reef","time":"2027-01-01T08:08:00Z","values":[{"name":"salinity","number":"35"}]}`,
      hex("426558775601000065651915"),
      `{"tank":"planted tank upstairs","time":"2027-01-02T08:07:00Z",`,
      `"values":[{"name":"pH","number":"8.2"},{"name":"KH","number":"9"},`,
      `{"name":"NO3","number":"10"},{"name":"temp","number":"25.5"},{"name":"Ca","number":"420"},`,
      `{"name":"Mg","number":"1350"},{"name":"PO4","number":"0.03"},{"name":"NH3","number":"0"},`,
      `{"name":"salinity","number":"35"}]}`,
      hex("3f036e215e0000002374002d"),
      `{"tank":"cichlids","time":"2027-01-03T08:02:00Z",`,
      `"values":[{"name":"salinity","number":"35"}]}`,
      hex("2b370f21620000003f2c792c"),
      `{"tank":"community tank","time":"2027-01-04T08:18:00Z",`,
      `"values":[{"name":"temp","number":"25.5"}]}`,
      hex("126b5a1b620000001005303b"),
      `{"tank":"community tank","time":"2027-01-04T08:18:00Z",`,
      `"values":[{"name":"temp","number":"25.5"}]}`,
      hex("215a5f03620000001005303b"),
      `{"tank":"community tank","time":"2027-01-04T08:18:00Z",`,
      `"values":[{"name":"temp","number":"25.5"}]}`,
      hex("215a5f03"),
    ])
    write_file("log", damaged)
    expect run_command("log salvage new") == CommandResult {
      stdout: "skipped 8 bytes at byte 0, after 0 readings\n"
        + "skipped 110 bytes at byte 790, after 5 readings\n"
        + "salvaged 5 readings\n",
    }

    expect read_file_bytes("new") == concat(["TANKLOG1", damaged[8..790]])
  })
}

test "salvage copies a sound log exactly, even a read-only one" with scenarios {
  with_tool(() => {
    add_both()
    expect run_command(add_pond).exit_code == 0
    main_host().edit_disk(disk => with Fs, Disk, FileInfo, FileControl = edit disk {
      file_details.chmod("log", 0o444)
    })

    expect run_command("log salvage new") == CommandResult { stdout: "salvaged 3 readings\n" }
    expect read_file_bytes("new") == log_bytes()
    expect run_command("new add reef pH=8").exit_code == 0
  })
}

test "with no intact record there's nothing to salvage, whatever is at NEW" with scenarios {
  with_tool(() => {
    bare_json =
      `{"tank":"reef","time":"2027-01-01T08:00:00Z","values":[{"name":"pH","number":"8.2"}]}`
    write_file("log", each("", "TANKLOG1", "{bare_json}\n").bytes)
    expect run_command("log salvage {each("new", "log", "nowhere/new")}") == CommandResult {
      exit_code: 1,
      stderr: "tanklog: nothing to salvage: log has no intact reading\n",
    }

    expect read_file_bytes("new") is none
  })
}

test "salvage fails if FILE can't be read, or NEW can't be written" with scenarios {
  with_tool(() => {
    write_file("taken", "")
    expect run_command("log salvage taken")
      == CommandResult { exit_code: 3, stderr: "tanklog: \"log\": no such file or folder\n" }
    add_both()
    expect run_command("log salvage nowhere/new") == CommandResult {
      exit_code: 3,
      stderr: "tanklog: \"nowhere/new\": no such file or folder\n",
    }
  })
}

test "salvage leaves anything that's at NEW alone, and says so even on a full disk" with scenarios {
  with_tool(() => {
    add_both()
    before = log_bytes()
    write_file("empty", "")
    write_file("folder/inside", "")
    main_host().edit_disk(disk => {
      with Fs, Disk, FileInfo, FileControl = edit disk {
        file_details.make_symlink("nowhere", "link")
      }

      disk.free_bytes = each(0, 1_000_000)
    })

    for name in ["empty", "folder", "link", "log"] {
      expect run_command("log salvage {name}")
        == CommandResult { exit_code: 3, stderr: "tanklog: \"{name}\": it already exists\n" }
    }

    expect log_bytes() == before
    expect read_file_bytes("empty") == [] and read_file_bytes("nowhere") is none
  })
}

test "salvage asks for a leftover to be renamed first" with scenarios {
  with_tool(() => {
    add_both()
    name = ".new.2138d5192571b731.saving~"
    write_file(name, log_bytes())
    expect run_command("{name} salvage new") == CommandResult {
      exit_code: 3,
      stderr: "tanklog: {name} was left by a save that didn't finish. Rename it first.\n",
    }

    expect read_file_bytes(name) == log_bytes() and read_file_bytes("new") is none
  })
}

// Leaves a log whose first reading is damaged, and returns its bytes.
fn damage_log() -> List<u8> {
  add_both()
  write_file("log", log_bytes().replace("8.20", "8.30"))
  log_bytes()
}

test "whatever fails, a salvage is all or nothing, and lasts once it's confirmed" with scenarios {
  set_time_limit(120s)
  with_tool(() => {
    _ = damage_log()
    check_all_or_nothing("log salvage new", reads: ["new list"])
  })
}

test "whatever fails, a salvage leaves FILE alone, and only reports a complete log" with scenarios {
  with_tool(() => {
    damaged = damage_log()
    result = simulate(() => run_command("log salvage new"))
    power_loss()
    expect log_bytes() == damaged
    if result.stdout != "" or result.exit_code == 0 or read_file_bytes("new") is not none {
      expect run_command("new list") == CommandResult { stdout: pond_line }
    }
  })
}

test "a salvage that fills the disk leaves nothing, and works once there's room" with scenarios {
  with_tool(() => {
    _ = damage_log()
    main_host().edit_disk(disk => { disk.free_bytes = each(0, 8, 100) })
    expect run_command("log salvage new") is CommandResult { exit_code: 3, stdout: "", .. }
    main_host().edit_disk(disk => {
      expect disk.files.keys() == ["log"]
      disk.free_bytes = 1_000_000
    })

    expect run_command("log salvage new").exit_code == 0
  })
}

test "a salvage and another command at once act as if one ran after the other" with scenarios {
  set_time_limit(120s)
  with_tool(() => {
    add_both()
    other = each(add_reef, "new add cichlids pH=8 --time 2027-01-06T08:30:00Z", "log salvage new")
    (first, second) = each(("log salvage new", other), (other, "log salvage new"))
    check_concurrent(first, second, reads: ["log list", "new list"])
  })
}

// ## Export

fn four_readings() -> List<u8> {
  concat([
    "TANKLOG1",
    hex("5a00000035184040"),
    `{"tank":"reef","time":"2027-01-01T08:08:00Z","values":[{"name":"salinity","number":"35"}]}`,
    hex("426558774f010000707d0838"),
    `{"tank":"community tank","time":"2027-01-02T08:16:00Z",`,
    `"values":[{"name":"pH","number":"8.2"},{"name":"KH","number":"9"},`,
    `{"name":"NO3","number":"10"},{"name":"temp","number":"25.5"},{"name":"Ca","number":"420"},`,
    `{"name":"Mg","number":"1350"},{"name":"PO4","number":"0.03"},{"name":"NH3","number":"0"},`,
    `{"name":"salinity","number":"35"}]}`,
    hex("41775e4151000000607c7258"),
    `{"tank":"QT","time":"2027-01-03T08:14:00Z","values":[{"name":"KH","number":"9"}]}`,
    hex("4e53140f5500000000044a5b"),
    `{"tank":"reef","time":"2027-01-04T08:08:00Z","values":[{"name":"pH","number":"8.2"}]}`,
    hex("051f172a"),
  ])
}

const four_rows = "time,tank,salinity,pH,KH,NO3,temp,Ca,Mg,PO4,NH3\n"
  + "2027-01-01T08:08:00Z,reef,35,,,,,,,,\n"
  + "2027-01-02T08:16:00Z,community tank,35,8.2,9,10,25.5,420,1350,0.03,0\n"
  + "2027-01-03T08:14:00Z,QT,,,9,,,,,,\n"
  + "2027-01-04T08:08:00Z,reef,,8.2,,,,,,,\n"

test "export prints a column for each name, and a row for each reading" with scenarios {
  with_tool(() => {
    write_file("log", four_readings())
    expect run_command("log export") == CommandResult { stdout: four_rows }

    values = `ph=7.20 KH=007 NO₃,N=0.50 tank=2 '6"=-120'`
    expect run_command(`log add 'the "big", one' ` + "{values} --time 2026-12-31T23:30:00-08:00")
      == CommandResult { stdout: "synced reading 5\n" }
    expect run_command("log export") == CommandResult {
      stdout: [
        `time,tank,salinity,pH,KH,NO3,temp,Ca,Mg,PO4,NH3,ph,"NO₃,N",tank,"6"""`,
        `2027-01-01T08:08:00Z,reef,35,,,,,,,,,,,,`,
        `2027-01-02T08:16:00Z,community tank,35,8.2,9,10,25.5,420,1350,0.03,0,,,,`,
        `2027-01-03T08:14:00Z,QT,,,9,,,,,,,,,,`,
        `2027-01-04T08:08:00Z,reef,,8.2,,,,,,,,,,,`,
        `2027-01-01T07:30:00Z,"the ""big"", one",,,007,,,,,,,7.20,0.50,2,-120`,
      ].join("\n") + "\n",
    }
  })
}

test "an empty log's table has just its header" with scenarios {
  with_tool(() => {
    write_file("log", each("", "TANKLOG1").bytes)
    expect run_command("log export") == CommandResult { stdout: "time,tank\n" }
  })
}

const first_row = "time,tank,salinity\n2027-01-01T08:08:00Z,reef,35\n"
const torn_warning = "tanklog: the next add will trim a half-written end of 40 bytes at byte 110\n"

test "export warns of a half-written end, and leaves it there" with scenarios {
  with_tool(() => {
    write_file("log", four_readings()[..150])
    expect run_command("log export") == CommandResult { stdout: first_row, stderr: torn_warning }
    expect log_bytes() == four_readings()[..150]
  })
}

const old_table = "time,tank,pH\n2026-12-30T08:00:00Z,reef,8.1\n"

// The fake disk also keeps a file that lost its name while it was open, under a key that starts
// with 0.
fn expect_files(names: [Text]) {
  main_host().edit_disk(disk => {
    expect disk.files.keys().filter(key => key[0] != 0).sorted() == names
  })
}

test "with OUT, export saves the table there, in place of any old one" with scenarios {
  with_tool(() => {
    write_file("log", four_readings())
    if each(false, true) {
      write_file("chart.csv", each("", old_table, old_table.repeat(99)))
    }

    expect run_command("log export chart.csv") == CommandResult { stdout: "exported 4 readings\n" }
    expect read_file("chart.csv") == four_rows

    write_file("log", four_readings()[..150])
    expect run_command("log export chart.csv")
      == CommandResult { stdout: "exported 1 reading\n", stderr: torn_warning }
    expect read_file("chart.csv") == first_row and log_bytes() == four_readings()[..150]

    write_file("log", "TANKLOG1")
    expect run_command("log export chart.csv") == CommandResult { stdout: "exported 0 readings\n" }
    expect read_file("chart.csv") == "time,tank\n"
  })
}

test "if FILE is missing or damaged, export fails as list does, and keeps OUT" with scenarios {
  with_tool(() => {
    write_file("chart.csv", old_table)
    is_damaged = each(false, true)
    if is_damaged { write_file("log", four_readings().replace(`"9"`, `"8"`)) }
    result = run_command("log export chart.csv")
    expect result == run_command("log list")
    expect result.exit_code == if is_damaged { 1 } else { 3 }
    expect read_file("chart.csv") == old_table
  })
}

test "if OUT can't be written, export names it and says why" with scenarios {
  with_tool(() => {
    write_file("log", four_readings())
    write_file("folder/inside", "")
    write_file("chart.csv", old_table)
    main_host().edit_disk(disk => { disk.free_bytes = each(0, 100) })
    for (out, reason) in [
      ("missing/chart.csv", "no such file or folder"),
      ("folder", "it's a folder"),
      ("chart.csv", "the disk is full"),
    ] {
      expect run_command("log export {out}")
        == CommandResult { exit_code: 3, stderr: "tanklog: \"{out}\": {reason}\n" }
    }

    expect read_file("chart.csv") == old_table
    expect_files(["chart.csv", "folder/inside", "log"])
  })
}

fn refusal_to_replace(name: Str) -> CommandResult {
  CommandResult {
    exit_code: 3,
    stderr: "tanklog: {name} is a tank log, so export won't replace it. Nothing was changed.\n",
  }
}

test "export never replaces FILE, by any name, even if it's still empty" with scenarios {
  with_tool(() => {
    before = copy four_readings().first_items(each(0, 3, 8, 1000))
    write_file("log", before)
    write_file("folder/inside", "")
    main_host().edit_disk(disk => with Fs, Disk, FileInfo, FileControl = edit disk {
      file_details.make_symlink("log", "link")
    })

    for (file, out) in [
      ("log", "log"),
      ("log", "folder/../log"),
      ("log", "link"),
      ("link", "log"),
    ] {
      expect run_command("{file} export {out}") == refusal_to_replace(out)
      expect log_bytes() == before
    }
  })
}

test "export never replaces another log, as when FILE and OUT are swapped" with scenarios {
  with_tool(() => {
    before = each(four_readings(), four_readings().replace(`"9"`, `"8"`))
    write_file("log", before)
    write_file("chart.csv", "")
    expect run_command("chart.csv export log") == refusal_to_replace("log")
    expect log_bytes() == before
  })
}

test "export never replaces a log whose start is damaged" with scenarios {
  with_tool(() => {
    whole = four_readings()
    write_file("chart.csv", each(List<u8>(), whole))
    for (damaged, skipped, salvaged) in [
      (concat(["X", whole[1..]]), 8, "4 readings"),
      (List.filled(512, u8(0)) + whole[512..], 550, "1 reading"),
      (copy whole[20..], 90, "3 readings"),
      (copy whole[520..], 30, "1 reading"),
      (concat(["abc", whole]), 11, "4 readings"),
      (concat(["time,tank\n", whole[10..]]), 110, "3 readings"),
    ] {
      write_file("log", damaged)
      expect run_command("chart.csv export log") == refusal_to_replace("log")
      expect log_bytes() == damaged
      expect run_command("log salvage new{skipped}") == CommandResult {
        stdout: "skipped {skipped} bytes at byte 0, after 0 readings\nsalvaged {salvaged}\n",
      }
    }
  })
}

test "a signature makes OUT a log, but a text that only quotes one doesn't" with scenarios {
  with_tool(() => {
    write_file("log", four_readings())
    write_file("old.log", four_readings()[..40])
    expect run_command("log export old.log") == refusal_to_replace("old.log")

    notes = "My log starts with TANKLOG1, and a reading looks like this:\n"
      + `{"tank":"reef","time":"2027-01-04T08:08:00Z","values":[{"name":"pH","number":"8.2"}]}`
    write_file("notes.txt", "{notes}\n")
    expect run_command("log export notes.txt") == CommandResult { stdout: "exported 4 readings\n" }
    expect read_file("notes.txt") == four_rows
  })
}

test "export asks for a leftover to be renamed first, unless it only prints" with scenarios {
  with_tool(() => {
    name = ".new.2138d5192571b731{each("", "-2")}.saving~"
    write_file(name, four_readings())
    expect run_command("{name} export new") == CommandResult {
      exit_code: 3,
      stderr: "tanklog: {name} was left by a save that didn't finish. Rename it first.\n",
    }

    expect run_command("{name} export") == CommandResult { stdout: four_rows }
    expect read_file_bytes("new") is none
  })
}

test "whatever fails, OUT is as it was or complete, and lasts once it's reported" with scenarios {
  with_tool(() => {
    write_file("log", four_readings())
    if each(false, true) { write_file("chart.csv", old_table) }
    before = read_file("chart.csv")
    result = simulate(() => run_command("log export chart.csv"))
    power_loss()
    expect log_bytes() == four_readings()
    expect read_file("chart.csv") == four_rows
      or (read_file("chart.csv") == before and result.stdout == "" and result.exit_code != 0)

    // The next export clears away whatever that one left.
    expect run_command("log export chart.csv").exit_code == 0
    expect_files(["chart.csv", "log"])
  })
}

test "an export and another command at once act as if one ran after the other" with scenarios {
  set_time_limit(120s)
  with_tool(() => {
    write_file("log", four_readings()[..150])
    export = "log export chart.csv"
    (first, second) = each((export, add_reef), (add_reef, export), (export, export))
    check_concurrent(first, second)
  })
}

// This is more than an export of a small log makes.
const max_operations = 150

test "a reading that's confirmed at OUT during an export stays" with scenarios {
  set_time_limit(120s)
  with_tool(() => {
    write_file("log", four_readings())
    if each(false, true) { write_file("out", "") }
    operation = each(1..=max_operations)
    (exported, paused) = sim.pause_at_file_operation(
      operation,
      1s,
      () => run_command("log export out"),
      _ => run_command("out add reef pH=7"),
    )

    if operation == max_operations { expect paused is none }
    added = paused else return
    if added.stdout == "synced reading 1\n" {
      expect exported == refusal_to_replace("out")
      expect run_command("out check") == CommandResult { stdout: "ok: 1 reading\n" }
    } else {
      expect added.exit_code == 1 and added.stdout == ""
      expect exported == CommandResult { stdout: "exported 4 readings\n" }
      expect read_file("out") == four_rows
    }
  })
}

test "an export and any command that writes OUT act as if one ran after the other" with scenarios {
  set_time_limit(120s)
  with_tool(() => {
    write_file("log", four_readings())
    write_file("short", four_readings()[..110])
    if each(false, true) { write_file("out", each("", "TANK", old_table).bytes) }
    other =
      each("log salvage out", "out add reef pH=7 --time 2027-01-06T08:30:00Z", "short export out")
    (first, second) = each(("log export out", other), (other, "log export out"))
    check_concurrent(first, second)
  })
}

test "wherever an export is killed beside another, the next removes just what it left"
    with scenarios {
  set_time_limit(120s)
  with_tool(() => {
    others: List<Text> = [".new.2138d5192571b731.saving~", ".out.mine.saving~", "log"]
    for name in others { write_file(name, four_readings()) }
    if each(false, true) { write_file("out", old_table) }
    lifetime = 4ms * each(0..8)
    kills_first = each(false, true)
    (first, paused) = sim.pause_at_file_operation(
      1 + 2 * each(0..24),
      1s,
      () => run_command("log export out"),
      caller => {
        second = start_command("log export out")
        _ = second.wait_for_exit(lifetime)
        if kills_first { sim.kill(caller) } else { second.signal(:kill) }
        second.wait_for_exit(1h)
      },
    )

    survivor_code = if kills_first and paused is some(code) { code } else { first.exit_code }
    expect survivor_code == 0 and read_file("out") == four_rows
    expect run_command("log export out") == CommandResult { stdout: "exported 4 readings\n" }
    expect_files(others + ["out"])
  })
}

test "export removes the numbered hidden files that overlapping exports used to leave"
    with scenarios {
  with_tool(() => {
    others: List<Text> = [".new.2138d5192571b731-2.saving~", "log"]
    for name in others { write_file(name, four_readings()) }
    for number in [2, 5, 8] {
      write_file(".out.19f79b1921bbcfff-{number}.saving~", first_row)
    }

    if each(false, true) { write_file("out", old_table) }
    expect run_command("log export out") == CommandResult { stdout: "exported 4 readings\n" }
    expect_files(others + ["out"])
  })
}
