// These tests run `export` through the real main, on a simulated machine.
import file_details
import server/scenarios {
  CommandResult, check_concurrent, main_host, power_loss, read_file, read_file_bytes, run_command,
  start_command, write_file,
}
import sim
import ./main { with_tool }
import ./testing/commands { add_reef, four_readings, read_log }

const four_rows = "time,tank,salinity,pH,KH,NO3,temp,Ca,Mg,PO4,NH3\n"
  + "2027-01-01T08:08:00Z,reef,35,,,,,,,,\n"
  + "2027-01-02T08:16:00Z,community tank,35,8.2,9,10,25.5,420,1350,0.03,0\n"
  + "2027-01-03T08:14:00Z,QT,,,9,,,,,,\n"
  + "2027-01-04T08:08:00Z,reef,,8.2,,,,,,,\n"

test "export prints a column for each name, and a row for each reading" with scenarios {
  with_tool(() => {
    write_file("log", four_readings())
    expect run_command("log export") == CommandResult { stdout: four_rows }

    values = `ph=7.20 KH=007 NO₃,N=0.50 tank=2 '6"=-120'`
    expect run_command(`log add 'the "big", one' ` + "{values} --time 2026-12-31T23:30:00-08:00")
      == CommandResult { stdout: "synced reading 5\n" }
    expect run_command("log export") == CommandResult {
      stdout: [
        `time,tank,salinity,pH,KH,NO3,temp,Ca,Mg,PO4,NH3,ph,"NO₃,N",tank,"6"""`,
        `2027-01-01T08:08:00Z,reef,35,,,,,,,,,,,,`,
        `2027-01-02T08:16:00Z,community tank,35,8.2,9,10,25.5,420,1350,0.03,0,,,,`,
        `2027-01-03T08:14:00Z,QT,,,9,,,,,,,,,,`,
        `2027-01-04T08:08:00Z,reef,,8.2,,,,,,,,,,,`,
        `2027-01-01T07:30:00Z,"the ""big"", one",,,007,,,,,,,7.20,0.50,2,-120`,
      ].join("\n") + "\n",
    }
  })
}

test "an empty log's table has just its header" with scenarios {
  with_tool(() => {
    write_file("log", each("", "TANKLOG1").bytes)
    expect run_command("log export") == CommandResult { stdout: "time,tank\n" }
  })
}

const first_row = "time,tank,salinity\n2027-01-01T08:08:00Z,reef,35\n"
const trim_warning = "tanklog: the next add will trim a half-written end of 40 bytes at byte 110\n"

test "export warns of a half-written end, and leaves it there" with scenarios {
  with_tool(() => {
    write_file("log", four_readings()[..150])
    expect run_command("log export") == CommandResult { stdout: first_row, stderr: trim_warning }
    expect read_log() == four_readings()[..150]
  })
}

const old_table = "time,tank,pH\n2026-12-30T08:00:00Z,reef,8.1\n"

// The fake disk also keeps a file that lost its name while it was open, under a key that starts
// with 0.
fn expect_files(names: [Text]) {
  main_host().edit_disk(disk => {
    expect disk.files.keys().filter(key => key[0] != 0).sorted() == names
  })
}

test "with OUT, export saves the table there, in place of any old one" with scenarios {
  with_tool(() => {
    write_file("log", four_readings())
    if each(false, true) {
      write_file("chart.csv", each("", old_table, old_table.repeat(99)))
    }

    expect run_command("log export chart.csv") == CommandResult { stdout: "exported 4 readings\n" }
    expect read_file("chart.csv") == four_rows

    write_file("log", four_readings()[..150])
    expect run_command("log export chart.csv")
      == CommandResult { stdout: "exported 1 reading\n", stderr: trim_warning }
    expect read_file("chart.csv") == first_row and read_log() == four_readings()[..150]

    write_file("log", "TANKLOG1")
    expect run_command("log export chart.csv") == CommandResult { stdout: "exported 0 readings\n" }
    expect read_file("chart.csv") == "time,tank\n"
  })
}

test "if FILE is missing or damaged, export fails as list does, and keeps OUT" with scenarios {
  with_tool(() => {
    write_file("chart.csv", old_table)
    is_damaged = each(false, true)
    if is_damaged { write_file("log", four_readings().replace(`"9"`, `"8"`)) }
    result = run_command("log export chart.csv")
    expect result == run_command("log list")
    expect result.exit_code == if is_damaged { 1 } else { 3 }
    expect read_file("chart.csv") == old_table
  })
}

test "if OUT can't be written, export names it and says why" with scenarios {
  with_tool(() => {
    write_file("log", four_readings())
    write_file("folder/inside", "")
    write_file("chart.csv", old_table)
    main_host().edit_disk(disk => { disk.free_bytes = each(0, 100) })
    for (out, reason) in [
      ("missing/chart.csv", "no such file or folder"),
      ("folder", "it's a folder"),
      ("chart.csv", "the disk is full"),
    ] {
      expect run_command("log export {out}")
        == CommandResult { exit_code: 3, stderr: "tanklog: \"{out}\": {reason}\n" }
    }

    expect read_file("chart.csv") == old_table
    expect_files(["chart.csv", "folder/inside", "log"])
  })
}

fn refusal_to_replace(name: Str) -> CommandResult {
  CommandResult {
    exit_code: 3,
    stderr: "tanklog: {name} is a tank log, so export won't replace it. Nothing was changed.\n",
  }
}

test "export never replaces FILE, by any name, even if it's still empty" with scenarios {
  with_tool(() => {
    before = copy four_readings().first_items(each(0, 3, 8, 1000))
    write_file("log", before)
    write_file("folder/inside", "")
    main_host().edit_disk(disk => with Fs, Disk, FileInfo, FileControl = edit disk {
      file_details.make_symlink("log", "link")
    })

    for (file, out) in [
      ("log", "log"),
      ("log", "folder/../log"),
      ("log", "link"),
      ("link", "log"),
    ] {
      expect run_command("{file} export {out}") == refusal_to_replace(out)
      expect read_log() == before
    }
  })
}

test "export never replaces another log, as when FILE and OUT are swapped" with scenarios {
  with_tool(() => {
    before = each(four_readings(), four_readings().replace(`"9"`, `"8"`))
    write_file("log", before)
    write_file("chart.csv", "")
    expect run_command("chart.csv export log") == refusal_to_replace("log")
    expect read_log() == before
  })
}

test "export never replaces a log whose start is damaged" with scenarios {
  with_tool(() => {
    whole = four_readings()
    write_file("chart.csv", each(List<u8>(), whole))
    for (damaged, skipped, salvaged) in [
      (concat(["X", whole[1..]]), 8, "4 readings"),
      (List.filled(512, u8(0)) + whole[512..], 550, "1 reading"),
      (copy whole[20..], 90, "3 readings"),
      (copy whole[520..], 30, "1 reading"),
      (concat(["abc", whole]), 11, "4 readings"),
      (concat(["time,tank\n", whole[10..]]), 110, "3 readings"),
    ] {
      write_file("log", damaged)
      expect run_command("chart.csv export log") == refusal_to_replace("log")
      expect read_log() == damaged
      expect run_command("log salvage new{skipped}") == CommandResult {
        stdout: "skipped {skipped} bytes at byte 0, after 0 readings\nsalvaged {salvaged}\n",
      }
    }
  })
}

test "a signature makes OUT a log, but a text that only quotes one doesn't" with scenarios {
  with_tool(() => {
    write_file("log", four_readings())
    write_file("old.log", four_readings()[..40])
    expect run_command("log export old.log") == refusal_to_replace("old.log")

    notes = "My log starts with TANKLOG1, and a reading looks like this:\n"
      + `{"tank":"reef","time":"2027-01-04T08:08:00Z","values":[{"name":"pH","number":"8.2"}]}`
    write_file("notes.txt", "{notes}\n")
    expect run_command("log export notes.txt") == CommandResult { stdout: "exported 4 readings\n" }
    expect read_file("notes.txt") == four_rows
  })
}

test "export asks for a draft to be renamed first, unless it only prints" with scenarios {
  with_tool(() => {
    name = ".new.2138d5192571b731{each("", "-2")}.saving~"
    write_file(name, four_readings())
    expect run_command("{name} export new") == CommandResult {
      exit_code: 3,
      stderr: "tanklog: {name} was left by a save that didn't finish. Rename it first.\n",
    }

    expect run_command("{name} export") == CommandResult { stdout: four_rows }
    expect read_file_bytes("new") is none
  })
}

test "whatever fails, OUT is as it was or complete, and lasts once it's reported" with scenarios {
  with_tool(() => {
    write_file("log", four_readings())
    if each(false, true) { write_file("chart.csv", old_table) }
    before = read_file("chart.csv")
    result = simulate(() => run_command("log export chart.csv"))
    power_loss()
    expect read_log() == four_readings()
    expect read_file("chart.csv") == four_rows
      or (read_file("chart.csv") == before and result.stdout == "" and result.exit_code != 0)

    // The next export clears away whatever that one left.
    expect run_command("log export chart.csv").exit_code == 0
    expect_files(["chart.csv", "log"])
  })
}

test "an export and another command at once act as if one ran after the other" with scenarios {
  set_time_limit(120s)
  with_tool(() => {
    write_file("log", four_readings()[..150])
    export = "log export chart.csv"
    (first, second) = each((export, add_reef), (add_reef, export), (export, export))
    check_concurrent(first, second)
  })
}

// This is more than an export of a small log makes.
const max_operations = 150

test "a reading that's confirmed at OUT during an export stays" with scenarios {
  set_time_limit(120s)
  with_tool(() => {
    write_file("log", four_readings())
    if each(false, true) { write_file("out", "") }
    operation = each(1..=max_operations)
    (exported, paused) = sim.pause_at_file_operation(
      operation,
      1s,
      () => run_command("log export out"),
      _ => run_command("out add reef pH=7"),
    )

    if operation == max_operations { expect paused is none }
    added = paused else return
    if added.stdout == "synced reading 1\n" {
      expect exported == refusal_to_replace("out")
      expect run_command("out check") == CommandResult { stdout: "ok: 1 reading\n" }
    } else {
      expect added.exit_code == 1 and added.stdout == ""
      expect exported == CommandResult { stdout: "exported 4 readings\n" }
      expect read_file("out") == four_rows
    }
  })
}

test "an export and any command that writes OUT act as if one ran after the other" with scenarios {
  set_time_limit(120s)
  with_tool(() => {
    write_file("log", four_readings())
    write_file("short", four_readings()[..110])
    if each(false, true) { write_file("out", each("", "TANK", old_table).bytes) }
    other =
      each("log salvage out", "out add reef pH=7 --time 2027-01-06T08:30:00Z", "short export out")
    (first, second) = each(("log export out", other), (other, "log export out"))
    check_concurrent(first, second)
  })
}

test "wherever an export is killed beside another, the next removes just what it left"
    with scenarios {
  set_time_limit(120s)
  with_tool(() => {
    others: List<Text> = [".new.2138d5192571b731.saving~", ".out.mine.saving~", "log"]
    for name in others { write_file(name, four_readings()) }
    if each(false, true) { write_file("out", old_table) }
    lifetime = 4ms * each(0..8)
    kills_first = each(false, true)
    (first, paused) = sim.pause_at_file_operation(
      1 + 2 * each(0..24),
      1s,
      () => run_command("log export out"),
      caller => {
        second = start_command("log export out")
        _ = second.wait_for_exit(lifetime)
        if kills_first { sim.kill(caller) } else { second.signal(:kill) }
        second.wait_for_exit(1h)
      },
    )

    survivor_code = if kills_first and paused is some(code) { code } else { first.exit_code }
    expect survivor_code == 0 and read_file("out") == four_rows
    expect run_command("log export out") == CommandResult { stdout: "exported 4 readings\n" }
    expect_files(others + ["out"])
  })
}

test "export removes the numbered drafts that overlapping exports used to leave" with scenarios {
  with_tool(() => {
    others: List<Text> = [".new.2138d5192571b731-2.saving~", "log"]
    for name in others { write_file(name, four_readings()) }
    for number in [2, 5, 8] {
      write_file(".out.19f79b1921bbcfff-{number}.saving~", first_row)
    }

    if each(false, true) { write_file("out", old_table) }
    expect run_command("log export out") == CommandResult { stdout: "exported 4 readings\n" }
    expect_files(others + ["out"])
  })
}
