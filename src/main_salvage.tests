// These tests run `salvage` through the real main, on a simulated machine.
import file_details
import server/scenarios {
  CommandResult, check_all_or_nothing, check_concurrent, main_host, power_loss, read_file_bytes,
  run_command, write_file,
}
import ./main { with_tool }
import ./testing/commands {
  add_both, add_pond, add_reef, four_readings, hex, pond_line, read_log, salvage_hint,
}

test "salvage goes on past a changed digit, and makes an ordinary log" with scenarios {
  with_tool(() => {
    // Only the second reading has another value after its KH.
    damaged = four_readings().replace(`"KH","number":"9"},`, `"KH","number":"8"},`)
    write_file("log", damaged)
    expect run_command("log list") is CommandResult { exit_code: 1, stdout: "", stderr, .. }
      and stderr.ends_with(salvage_hint)
    expect run_command("log salvage new") == CommandResult {
      stdout: "skipped 347 bytes at byte 110, after 1 reading\nsalvaged 3 readings\n",
    }

    expect run_command("new list") == CommandResult {
      stdout: "2027-01-01T08:08:00Z\treef\tsalinity=35\n"
        + "2027-01-03T08:14:00Z\tQT\tKH=9\n"
        + "2027-01-04T08:08:00Z\treef\tpH=8.2\n",
    }

    expect run_command("new add reef pH=8.1 --time 2027-01-05T08:00:00Z")
      == CommandResult { stdout: "synced reading 4\n" }
    expect run_command("log salvage new")
      == CommandResult { exit_code: 3, stderr: "tanklog: \"new\": it already exists\n" }
    expect run_command("new check").stdout == "ok: 4 readings\n"
    expect read_log() == damaged
  })
}

test "salvage reports a shortened name, a record that was cut out and a half-written end"
    with scenarios {
  with_tool(() => {
    damaged = concat([
      "TANKLOG1",
      hex("5a00000035184040"),
      `{"tank":"reef","time":"2027-01-01T08:08:00Z","values":[{"name":"salinity","number":"35"}]}`,
      hex("426558774f010000707d0838"),
      `{"tank":"community","time":"2027-01-02T08:16:00Z","values":[{"name":"pH","number":"8.2"},`,
      `{"name":"KH","number":"9"},{"name":"NO3","number":"10"},{"name":"temp","number":"25.5"},`,
      `{"name":"Ca","number":"420"},{"name":"Mg","number":"1350"},{"name":"PO4","number":"0.03"},`,
      `{"name":"NH3","number":"0"},{"name":"salinity","number":"35"}]}`,
      hex("41775e4151000000607c7258"),
      `{"tank":"QT","time":"2027-01-03T08:14:00Z","values":[{"name":"KH","number":"9"}]}`,
      hex("4e53140f54000000051d2116"),
      `{"tank":"reef","time":"2027-01-05T08:08:00Z","values":[{"name":"NH3","number":"0"}]}`,
      hex("54007e24470100004078696e"),
      `{"tank":"shrimp","time":"2027-01`,
    ])
    write_file("log", damaged)
    expect run_command("log salvage new") == CommandResult {
      stdout: "skipped 342 bytes at byte 110, after 1 reading\n"
        + "bytes missing at byte 545, after 2 readings\n"
        + "skipped 40 bytes at byte 641, after 3 readings\n"
        + "salvaged 3 readings\n",
    }
  })
}

test "salvage skips a ruined signature and a duplicate, but keeps a reading that was added twice"
    with scenarios {
  with_tool(() => {
    damaged = concat([
      hex("00000000000000005a00000035184040"),
      `{"tank":"reef","time":"2027-01-01T08:08:00Z","values":[{"name":"salinity","number":"35"}]}`,
      hex("426558775601000065651915"),
      `{"tank":"planted tank upstairs","time":"2027-01-02T08:07:00Z",`,
      `"values":[{"name":"pH","number":"8.2"},{"name":"KH","number":"9"},`,
      `{"name":"NO3","number":"10"},{"name":"temp","number":"25.5"},{"name":"Ca","number":"420"},`,
      `{"name":"Mg","number":"1350"},{"name":"PO4","number":"0.03"},{"name":"NH3","number":"0"},`,
      `{"name":"salinity","number":"35"}]}`,
      hex("3f036e215e0000002374002d"),
      `{"tank":"cichlids","time":"2027-01-03T08:02:00Z",`,
      `"values":[{"name":"salinity","number":"35"}]}`,
      hex("2b370f21620000003f2c792c"),
      `{"tank":"community tank","time":"2027-01-04T08:18:00Z",`,
      `"values":[{"name":"temp","number":"25.5"}]}`,
      hex("126b5a1b620000001005303b"),
      `{"tank":"community tank","time":"2027-01-04T08:18:00Z",`,
      `"values":[{"name":"temp","number":"25.5"}]}`,
      hex("215a5f03620000001005303b"),
      `{"tank":"community tank","time":"2027-01-04T08:18:00Z",`,
      `"values":[{"name":"temp","number":"25.5"}]}`,
      hex("215a5f03"),
    ])
    write_file("log", damaged)
    expect run_command("log salvage new") == CommandResult {
      stdout: "skipped 8 bytes at byte 0, after 0 readings\n"
        + "skipped 110 bytes at byte 790, after 5 readings\n"
        + "salvaged 5 readings\n",
    }

    expect read_file_bytes("new") == concat(["TANKLOG1", damaged[8..790]])
  })
}

test "salvage copies a sound log exactly, even a read-only one" with scenarios {
  with_tool(() => {
    add_both()
    expect run_command(add_pond).exit_code == 0
    main_host().edit_disk(disk => with Fs, Disk, FileInfo, FileControl = edit disk {
      file_details.chmod("log", 0o444)
    })

    expect run_command("log salvage new") == CommandResult { stdout: "salvaged 3 readings\n" }
    expect read_file_bytes("new") == read_log()
    expect run_command("new add reef pH=8").exit_code == 0
  })
}

test "with no intact record there's nothing to salvage, whatever is at NEW" with scenarios {
  with_tool(() => {
    bare_json =
      `{"tank":"reef","time":"2027-01-01T08:00:00Z","values":[{"name":"pH","number":"8.2"}]}`
    write_file("log", each("", "TANKLOG1", "{bare_json}\n").bytes)
    expect run_command("log salvage {each("new", "log", "nowhere/new")}") == CommandResult {
      exit_code: 1,
      stderr: "tanklog: nothing to salvage: log has no intact reading\n",
    }

    expect read_file_bytes("new") is none
  })
}

test "salvage fails if FILE can't be read, or NEW can't be written" with scenarios {
  with_tool(() => {
    write_file("taken", "")
    expect run_command("log salvage taken")
      == CommandResult { exit_code: 3, stderr: "tanklog: \"log\": no such file or folder\n" }
    add_both()
    expect run_command("log salvage nowhere/new") == CommandResult {
      exit_code: 3,
      stderr: "tanklog: \"nowhere/new\": no such file or folder\n",
    }
  })
}

test "salvage leaves anything that's at NEW alone, and says so even on a full disk" with scenarios {
  with_tool(() => {
    add_both()
    before = read_log()
    write_file("empty", "")
    write_file("folder/inside", "")
    main_host().edit_disk(disk => {
      with Fs, Disk, FileInfo, FileControl = edit disk {
        file_details.make_symlink("nowhere", "link")
      }

      disk.free_bytes = each(0, 1_000_000)
    })

    for name in ["empty", "folder", "link", "log"] {
      expect run_command("log salvage {name}")
        == CommandResult { exit_code: 3, stderr: "tanklog: \"{name}\": it already exists\n" }
    }

    expect read_log() == before
    expect read_file_bytes("empty") == [] and read_file_bytes("nowhere") is none
  })
}

test "salvage asks for a draft to be renamed first" with scenarios {
  with_tool(() => {
    add_both()
    name = ".new.2138d5192571b731.saving~"
    write_file(name, read_log())
    expect run_command("{name} salvage new") == CommandResult {
      exit_code: 3,
      stderr: "tanklog: {name} was left by a save that didn't finish. Rename it first.\n",
    }

    expect read_file_bytes(name) == read_log() and read_file_bytes("new") is none
  })
}

// Leaves a log whose first reading is damaged, and returns its bytes.
fn damage_log() -> List<u8> {
  add_both()
  write_file("log", read_log().replace("8.20", "8.30"))
  read_log()
}

test "whatever fails, a salvage is all or nothing, and lasts once it's confirmed" with scenarios {
  set_time_limit(120s)
  with_tool(() => {
    _ = damage_log()
    check_all_or_nothing("log salvage new", reads: ["new list"])
  })
}

test "whatever fails, a salvage leaves FILE alone, and only reports a complete log" with scenarios {
  with_tool(() => {
    damaged = damage_log()
    result = simulate(() => run_command("log salvage new"))
    power_loss()
    expect read_log() == damaged
    if result.stdout != "" or result.exit_code == 0 or read_file_bytes("new") is not none {
      expect run_command("new list") == CommandResult { stdout: pond_line }
    }
  })
}

test "a salvage that fills the disk leaves nothing, and works once there's room" with scenarios {
  with_tool(() => {
    _ = damage_log()
    main_host().edit_disk(disk => { disk.free_bytes = each(0, 8, 100) })
    expect run_command("log salvage new") is CommandResult { exit_code: 3, stdout: "", .. }
    main_host().edit_disk(disk => {
      expect disk.files.keys() == ["log"]
      disk.free_bytes = 1_000_000
    })

    expect run_command("log salvage new").exit_code == 0
  })
}

test "a salvage and another command at once act as if one ran after the other" with scenarios {
  set_time_limit(120s)
  with_tool(() => {
    add_both()
    other = each(add_reef, "new add cichlids pH=8 --time 2027-01-06T08:30:00Z", "log salvage new")
    (first, second) = each(("log salvage new", other), (other, "log salvage new"))
    check_concurrent(first, second, reads: ["log list", "new list"])
  })
}
