// These tests run `add`, `list` and `check` through the real main, on a simulated machine.
import server/scenarios {
  CommandResult, check_all_or_nothing, check_concurrent, main_host, power_loss, read_file_bytes,
  run_command, start_command, write_file,
}
import ./testing/commands {
  add_both, add_pond, add_reef, four_readings, pond_line, read_log, reef_line, salvage_hint,
}

// Where the second record starts: after the signature, a header, 113 bytes of JSON and a checksum.
const second_at = 133

pub fn with_tool(scene: fn()) { scenarios.run(main, autostart: false, scene) }

test "readings are added, listed and checked" with scenarios {
  with_tool(() => {
    add_both()
    expect run_command("log list") == CommandResult { stdout: reef_line + pond_line }
    expect run_command("log check") == CommandResult { stdout: "ok: 2 readings\n" }
  })
}

test "a reading with no time is taken now" with scenarios {
  with_tool(() => {
    start = Clock.now().round_down(1s)
    expect run_command("log add reef pH=8").exit_code == 0
    expect time.parse(run_command("log list").stdout.cut('\t').0) is some(taken)
      and start <= taken <= Clock.now()
  })
}

test "list and check report a half-written end, and add trims it" with scenarios {
  with_tool(() => {
    add_both()
    cut_short = copy read_log()[..second_at + 20]
    write_file("log", cut_short)
    end = "a half-written end of 20 bytes at byte {second_at}\n"
    expect run_command("log list")
      == CommandResult { stdout: reef_line, stderr: "tanklog: the next add will trim {end}" }
    expect run_command("log check")
      == CommandResult { stdout: "ok: 1 reading\nthe next add will trim {end}" }
    expect read_log() == cut_short

    expect run_command(add_pond)
      == CommandResult { stdout: "synced reading 2\n", stderr: "tanklog: trimming {end}" }
    expect run_command("log list") == CommandResult { stdout: reef_line + pond_line }
  })
}

test "an add that can warn trims a confirmed last reading with a changed digit" with scenarios {
  with_tool(() => {
    write_file("log", four_readings().replace(`"8.2"}]}`, `"8.3"}]}`))
    expect run_command("log add reef pH=7 --time 2027-01-05T08:00:00Z") == CommandResult {
      stdout: "synced reading 4\n",
      stderr: "tanklog: trimming a half-written end of 97 bytes at byte 550\n",
    }
  })
}

test "an add that cuts off a decayed last reading says so, even if it then fails" with scenarios {
  with_tool(() => {
    add_both()
    decayed = read_log().replace("-0.5", "-0.6")
    write_file("log", decayed)

    // The file and its folder are synced between the two cuts. The sync after those fails.
    main_host().edit_disk(disk => { disk.syncs_before_failure = 2 })
    result = run_command(add_reef)
    expect result.exit_code == 3
    expect read_log() == decayed[..second_at]
    expect result.stderr.contains("{decayed.size - second_at} bytes at byte {second_at}\n")
  })
}

test "every command refuses a corrupted length, and leaves the file alone" with scenarios {
  with_tool(() => {
    add_both()
    expect run_command(add_reef).exit_code == 0
    var damaged = read_log()
    damaged.store_le32(second_at, 1_000_000)
    write_file("log", damaged)
    stderr = "tanklog: log is damaged at byte {second_at}: "
      + "a record's length doesn't match its checksum. Nothing was changed.\n"
      + salvage_hint
    for command in [add_reef, "log list", "log check", "log export"] {
      expect run_command(command) == CommandResult { exit_code: 1, stderr }
      expect read_log() == damaged
    }
  })
}

test "every command refuses a record with bytes missing, and keeps the one after it"
    with scenarios {
  with_tool(() => {
    for values in [
      "reef pH=8.1",
      "reef pH=8.2 KH=9 Ca=420 Mg=1350 NO3=5 PO4=0.03 temp=25.5",
      "pond pH=7",
    ] {
      expect run_command("log add {values}").exit_code == 0
    }

    // The second record's length now reaches past the third, and past the end of the file.
    damaged = read_log()[..196] + read_log()[310..]
    write_file("log", damaged)
    stderr = "tanklog: log is damaged at byte 105: "
      + "bytes are missing from a record. Nothing was changed.\n"
      + salvage_hint
    for command in ["log check", "log list", "log export", add_reef] {
      expect run_command(command) == CommandResult { exit_code: 1, stderr }
      expect read_log() == damaged
    }
  })
}

test "a file that isn't a log is left alone" with scenarios {
  with_tool(() => {
    write_file("log", "hi\n")
    expect run_command(add_reef).exit_code == 1
    expect read_log() == "hi\n".bytes
  })
}

test "a bad reading is refused before the file is touched" with scenarios {
  with_tool(() => {
    expect run_command("log add reef pH=high") == CommandResult {
      exit_code: 2,
      stderr: "tanklog: expected a value such as pH=7.2, but got \"pH=high\"\n",
    }

    for rest in [
      "",
      "reef",
      "pH=7",
      "pH=7 KH=9",
      "'' pH=7",
      "reef pH=7 pH=8",
      "reef pH=7 --time noon",
    ] {
      expect run_command("log add {rest}").exit_code == 2
    }

    expect read_file_bytes("log") is none
  })
}

test "a missing log is an error, and not an empty one" with scenarios {
  with_tool(() => {
    expect run_command(each("log list", "log check", "log export"))
      == CommandResult { exit_code: 3, stderr: "tanklog: \"log\": no such file or folder\n" }
  })
}

// ## Crashes, and commands that run at once

type Start = no_file | whole_log | half_written_header | half_written_body

fn prepare(start: Start) {
  if start is :no_file { return }
  add_both()
  if start is :half_written_header { write_file("log", read_log()[..second_at + 3]) }
  if start is :half_written_body { write_file("log", read_log()[..second_at + 30]) }
}

test "whatever fails, an add is all or nothing, and lasts once it's confirmed" with scenarios {
  set_time_limit(120s)
  with_tool(() => {
    prepare(each(Start.whole_log, Start.half_written_header, Start.half_written_body))
    check_all_or_nothing(add_pond, reads: ["log list"])
  })
}

test "whatever fails, an add has warned of all that it cut off" with scenarios {
  with_tool(() => {
    prepare(each(Start.half_written_header, Start.half_written_body))
    before = read_log()
    result = simulate(() => run_command(add_reef))
    expect read_log().starts_with(before)
      or result.stderr.contains("{before.size - second_at} bytes at byte {second_at}\n")
  })
}

test "whatever fails while a log is created, adding goes on" with scenarios {
  with_tool(() => {
    is_confirmed = simulate(() => run_command(add_reef).stdout == "synced reading 1\n")
    expect run_command(add_pond).exit_code == 0
    power_loss()
    listed = run_command("log list").stdout
    expect listed == reef_line + pond_line or (listed == pond_line and not is_confirmed)
  })
}

test "two commands at once act as if one ran after the other" with scenarios {
  set_time_limit(120s)
  with_tool(() => {
    prepare(each(Start.whole_log, Start.half_written_body))
    (first, second) = each((add_reef, add_pond), (add_reef, "log check"), ("log check", add_reef))
    check_concurrent(first, second, reads: ["log list"])
  })
}

test "three writers at once are each told the right place for their reading" with scenarios {
  with_tool(() => {
    prepare(each(Start.no_file, Start.half_written_body))
    writers = simulate(only: [], () => {
      started = List.filled_by(3, i => start_command("log add tank{i} pH=7"))
      for writer in started { expect writer.wait_for_exit(1h) == 0 }
      started
    })

    lines = run_command("log list").stdout.lines().map(line => copy line)
    for i, writer in writers {
      place = lines.find_where(line => line.contains("tank{i}")) else panic("a reading is lost")
      expect writer.stdout() == "synced reading {place + 1}\n"
    }
  })
}
