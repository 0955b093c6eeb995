# tanklog

tanklog keeps the water chemistry readings of your fish tanks in one file, called a log. Once it
says that a reading is synced, that reading survives a crash or a power cut. If a crash leaves the
last record half-written, tanklog trims it and carries on. If the log is damaged before that,
tanklog says where, changes nothing, and can copy the intact readings to a new log.

## Daily use

Build the program with `stet release -o out/tanklog`. Each command names the log first, and `add`
creates the log if it's missing.

    $ out/tanklog tanks.log add reef pH=8.20 KH=9 --time 2027-01-06T08:30:00Z
    synced reading 1
    $ out/tanklog tanks.log add "pond, north" pH=7.4 NO3=10 --time 2027-01-07T10:00:00+01:00
    synced reading 2
    $ out/tanklog tanks.log list
    2027-01-06T08:30:00Z	reef	pH=8.20 KH=9
    2027-01-07T09:00:00Z	pond, north	pH=7.4 NO3=10
    $ out/tanklog tanks.log check
    ok: 2 readings

| Command | What it does |
|-|-|
| `FILE add TANK VALUE... [--time TIME]` | It appends a reading, and prints `synced` once that's on the disk. |
| `FILE list` | It prints the readings in the order that you added them, whatever their times. Repeats are kept. |
| `FILE check` | It verifies every record, and counts the readings. |
| `FILE export [OUT]` | It makes [a table for a spreadsheet](#exporting-a-table). |
| `FILE salvage NEW` | It [rescues the intact readings](#rescuing-a-damaged-log) of a damaged log. |

### What a reading may hold

- A **tank** can have any name that isn't blank, and has no `=` or control character.
- A **value** is a name, `=` and a number, as in `pH=8.20`. A reading has one or more values, each
  with a different name. Any name will do, if it has no space, `=` or control character. Case
  counts, so `pH` and `ph` are two names. The number is a plain decimal, such as `7.20` or `-120`.
  It's kept as you typed it, and has no range or unit.
- A **time** is written as in the examples (RFC 3339), with any offset, and is listed in UTC. It's
  kept to the nanosecond, and a leap second becomes the second after it. Without `--time`, the time
  is now, to the second.

### When something goes wrong

If `add` ends without printing `synced`, the reading may or may not be there, so look before you add
it again. If the disk itself has failed, restart before you add again.

After a crash, `list` and `check` may report a half-written end. They still succeed, and they never
change the file. The next `add` warns of that end on standard error, and then trims it. If the
warning can't be written, `add` changes no byte, prints nothing and exits with 3. A closed standard
error (`2>&-`) counts as a failed write, but a warning that's sent to /dev/null counts as written.

| Exit code | What it means |
|-|-|
| 0 | The command did its work. |
| 1 | The file is damaged, or there's nothing to salvage. |
| 2 | The command line is wrong. |
| 3 | A file can't be read or written, NEW exists, OUT is a log, or a trim's warning was lost. |
| 101 | Standard output can't be written. |
| 141 | Standard output is a pipe that was closed. |

## Exporting a table

    $ out/tanklog tanks.log export
    time,tank,pH,KH,NO3
    2027-01-06T08:30:00Z,reef,8.20,9,
    2027-01-07T09:00:00Z,"pond, north",7.4,,10
    $ out/tanklog tanks.log export chart.csv
    exported 2 readings

Each value's name has a column, in the order in which the names first appear. Each reading has a
row, in `list`'s order, with an empty cell for a value that it lacks. The log is only read, with the
same failures and the same warning as in `list`.

The table is CSV in UTF-8, and each line ends with a line feed. A cell is in double quotes only if
it has a comma or a double quote. Nothing else is escaped, so a spreadsheet may still show 8.20 as
8.2, or take a name that starts with `+`, `-` or `@` for a formula.

With OUT, the table replaces any file of that name without asking, except a tank log. OUT counts as
a log if it's FILE under any name, if it starts with a log's signature, `TANKLOG1`, or if salvage
would find a reading anywhere in it. If the export fails or is killed, OUT is as it was or complete.
A kill can leave a hidden draft beside it, which the next export to that OUT removes.

If an `add`, a salvage or another export writes OUT at the same time, they act on it as if one ran
after the other, and either may wait. So either the new log stays and export exits with 3, or the
table is saved and the `add` or salvage fails.

## Rescuing a damaged log

`salvage` copies a damaged log's intact readings to a new one. This example changes a digit in a
copy of the log above, and salvages that copy.

    $ LC_ALL=C sed 's/"8.20"/"8.30"/' tanks.log > demo.log
    $ out/tanklog demo.log check
    tanklog: demo.log is damaged at byte 8: a record's contents don't match their checksum. Nothing was changed.
    tanklog: to copy its intact readings to a new log, run: tanklog demo.log salvage NEW
    $ out/tanklog demo.log salvage demo-new.log
    skipped 125 bytes at byte 8, after 0 readings
    salvaged 1 reading

The report has a line for each place where something was lost. Its positions are the old file's,
from 0, and "after 2 readings" means after line 2 of the new log's `list`.
- `skipped` is a stretch that wasn't copied, such as a damaged record, a duplicate or a half-written
  end. Look there in the old file for JSON that you can still read, and add those readings again.
  Bytes may be missing there too, so a short stretch can hide the loss of many readings.
- `bytes missing` is a record that wasn't written straight after what now precedes it, as when whole
  records were cut out.

To rescue tanks.log itself, run `out/tanklog tanks.log salvage new.log`. Then, before you add
anything, run this to give the new log the old name, and keep the damaged file as damaged.log:

    $ test -f new.log && test ! -e damaged.log && test ! -L damaged.log && mv tanks.log damaged.log && mv new.log tanks.log

- That command needs no hard links. If there's already a damaged.log, or no new.log, it fails
  without asking or printing anything, and every file stays as it was. If it's interrupted and
  tanks.log is missing, finish with its last `mv`.
- If tanks.log is a link, the rescue replaces the link. So rescue the file that it leads to.
- Salvage doesn't carry the log's permissions over to NEW, so set them again if you had changed
  them.

### What salvage copies

A record is copied if it holds a reading and all its bytes are together, just as they were written,
even if they have moved. Nothing is repaired or guessed, and a sound log is copied exactly. A record
that damage has duplicated is copied once, but a reading that you added twice stays twice.

Readings stay in the order in which they lie in the file, so misplaced records aren't reordered.
Another log's records are copied too, if they've ended up in this file.

The old file is only read. The new log appears complete or not at all, and never replaces anything.
A salvage that's killed can leave a hidden draft beside NEW, such as `.new.log.….saving~`. The next
salvage or export to that name removes it. So if you want to salvage a draft, rename it first.

## What's proved and what's only tested

Stet proves these rules for every input, and [the details](#the-proofs-in-detail) give their
conditions.

- A crash during an `add` can't spoil an earlier reading, and `synced` is printed only after the
  sync.
- Opening a log never makes up, repeats or reorders a reading.
- If a record before the last has one changed byte, or any change to its length alone, the log is
  refused. A log that's refused keeps every byte.
- A trim never reaches into a whole record, and never comes before its warning.
- Salvage copies only intact readings, in order and once each, and reports every byte that it skips.
- A printed table has each value unchanged, in its reading's row and under its own name.

The proofs rest on a model of the disk, and trust Stet's library. Whatever they don't cover is
[only tested](#the-tests-in-detail). That includes the command line, runs of several crashes, a disk
that fails or fills, and commands that run at once. It's also only tested that NEW and OUT are saved
all or nothing, and that export recognizes a log at OUT.

`stet prove --thorough` runs the proofs, and `stet test --thorough --scripts` runs the tests.

## Limits

### Size and speed

Every command checks the whole file, in memory. A million readings of one value each take 100 MB on
disk, and a command then takes under a second and 300 MB. With five values each they took 214 MB on
disk, and `check` took 1.1 seconds and about 860 MB.

Salvaging a million readings of one value each, or 100 MB of junk, takes about a second.

An export's time grows with rows times columns. A million readings of one value each take under a
second if they have one name, and 5 seconds if they have a thousand different ones, which makes a
table of 1 GB. Making sure that the old table isn't a log adds about 2 seconds for each GB.

### Telling a crash from damage

- A confirmed last reading whose body is damaged later can look half-written, and is then trimmed,
  with a warning.
- `check`, `list` and `add` accept another log's record, if it lies at the offset where it was
  written.
- Damage to several bytes has about one chance in four billion of matching a checksum.
- Garbage from a power cut could spell a reading's start or end, or land on a new log's signature.
  The file is then refused, and not trimmed. The earlier readings can be salvaged as above. That's
  no rare chance on a disk that leaves older bytes in place of lost ones, if those came from a log.
- A log that another program cut short looks like one that was never longer. A gap that leaves less
  than the file's last 9 bytes can look the same, and so can one that takes a record's end, if all
  that follows is a half-written record whose JSON has lost its start, or now starts just where the
  earlier one's did.
- If a gap runs from one record's body into the last one's, and what's left is exactly as long as
  the first of them was, it looks like a last record that decayed, and is trimmed. If the readings
  are all of one size, that's any such gap of a whole number of records.
- If the disk fails to save a record, and its writer is killed or fails to cut it back, the record
  still reads back until a restart. A later `add` then succeeds, and after the restart the log is
  refused as damaged there. That later, confirmed reading may be lost too. Tests show that the log
  is refused, and that nothing is cut. So once the disk has failed, restart before you add again.

### Salvage

- It can't report whole records that are missing from the very end, or another log's record that was
  written at just the offset where it now fits.
- Checksums only hold an offset modulo 4 GiB. So a reading that's added twice, with the same time
  and an exact multiple of 4 GiB apart, is taken for a duplicate.
- It can be very slow on a file with over 150 MB of unbroken text, which has no byte below 9. Every
  record's header breaks such a run.
- On a disk with no journal, such as FAT, a power cut can spoil NEW's name. On one with neither hard
  links nor a rename that refuses to replace, such as some shared folders, NEW could replace a file
  that's created at the same instant.

### Export

- A log that something emptied exports 0 readings over the old table.
- An export that read the log earlier can finish later, and replace a newer table with its older
  one.
- Export replaces a log that has lost its signature and has no intact record, even if you could
  still read some of its JSON by hand. The same goes for a compressed log.
- If OUT has JSON that's laid out like a reading's, export searches it as salvage does: in memory,
  and very slowly if it has over 150 MB of unbroken text. An exported table never needs that search.
- In earlier releases, exports that overlapped could leave numbered drafts, such as
  `.chart.csv.…-2.saving~`. Export removes those up to number 8. Remove any higher ones by hand.
- Export can replace a log that some other program puts at OUT during the export. If such a program
  removes OUT just before export's rename, the same goes for a log that's started there in that
  instant.
- On a disk with no journal, such as FAT, a power cut can lose both the old OUT and the new one.

## How it works

A log is the signature `TANKLOG1`, and then records:

    header  length (4 bytes)  CRC-32 of the length (4 bytes)
    body    JSON              CRC-32 of the JSON (4 bytes)

The header is synced before the body is written, and a trim removes them in the opposite order. So a
crash can only leave at most 8 stray bytes, or a sound header whose body reaches the end of the
file. Those are trimmed. Anything else is damage, even a long run of zeros at the end, since that
may have been confirmed readings. src/record.stet has the details.

A record with bytes missing from inside it can reach the end of the file too. But a crash never
moves bytes. So if such a body has the start of a reading's JSON, or its end, anywhere but where the
header says, that's damage as well.

Both checksums start from the record's offset. Salvage runs a header's checksum backwards to find
the offset that it was written at, and the body's checksum then has to agree. It tries that at every
byte.

### Where the code is

| In src/ | What it does |
|-|-|
| main, messages | They read the command line, and print the answers. |
| reading, stored_form | They say what a reading is, and how to recognize its JSON. |
| record, layout | They give the bytes of one record, and of a whole log. |
| reader | It reads a log, and accepts or refuses it. |
| storage | It opens a log, recovers it after a crash, and appends to it. |
| salvage, intact, salvage_report | They make the new log, find its records, and report what was lost. |
| export, sheet, output | They check OUT, make the table, and put it in place. |
| drafts | It deals with the hidden drafts that salvage and export write. |
| crash, *_proofs | They hold the model of the disk, and the longer proofs. |

A module's tests lie beside it, and src/testing/ has what they share. The scripts in test/ run the
built program. NOTES.md has the rules that every change has to keep.

## The proofs in detail

The proofs begin once the command line has been read. They say what a command has done if it
succeeds. They stop at the library's calls, such as `io.Appender` and `Disk.publish`, which are
trusted to do as the model and the library say. They don't cover a write or a sync that fails, the
file's name in its folder, or another program that writes the file. The steps are proved one by one,
and no single claim follows a log through a run of crashes.

### Crashes

These hold on the disk that src/crash.stet describes. There a power cut keeps the bytes that haven't
changed since the last sync. It may cut short, zero or garble all the rest.

- At each step of an `add`, a crash can spoil only the record that's being written or trimmed, or a
  new log's signature. That holds even while it's recovering from an earlier crash.
- If the log opens after that crash, it has every earlier reading, intact and in order, and at most
  one more.
- After a kill it does open, with just those readings and perhaps the new one. It does after a power
  cut too, unless the spoiled bytes happen to match the checksum, or garbage spells a reading's
  start or end or lands on a new log's signature.
- `add` prints `synced reading N` only once its record is synced. That reading is then the Nth of
  any log that opens and still begins with those bytes, and `list` prints the Nth reading on line N.

### Opening a log

These hold for any file that `add`, `list`, `check` or `export` opens. Here "half-written" means
that a record looks that way, whatever the cause.

- The readings are just those that its whole records hold, in order. None is made up or repeated,
  and a reading decodes to what was encoded.
- A log is accepted if its readings are followed by nothing, or by a half-written record. Only that
  record counts as its half-written end.
- If they're followed by any other record with a bad checksum, it's refused where that record
  starts.
- A file without the signature is refused at byte 0, unless it's empty or has just a half-written
  one.
- A length that's changed to any other value, under its old checksum, is damage, provided that a
  byte follows the header. So is any one changed byte in a record before the last.
- A record is never taken for half-written if its header is intact and the file goes on past the end
  that the header gives.
- A record that has lost bytes is refused, if its header is intact and its body now has a reading's
  start or end in the wrong place. The exception is a checksum that matches by chance.
- A file that's refused is never cut or written. A trim never reaches into a whole record, and never
  begins until its warning has been written to standard error. If that write fails, so does `add`,
  and the file isn't cut or written.
- `list` and `check` can't write, and succeed only if the file was accepted. Once its command line
  is accepted, a command exits with 0 only if it did its work.

One rule is checked on every `add`, and isn't proved. A reading's JSON mustn't look like the start
or the end of one anywhere but at its own ends. JSON's escapes should see to that, and tests try
awkward names. If it did, `add` would panic before it wrote any of that record.

### Salvaging any file

- NEW opens, and has only readings that the file holds intact, unchanged and in the file's order. No
  record is copied twice.
- Every intact record is copied, from where it first appears, provided that its JSON is between
  braces and has no byte below 9. That all readings are like that is only tested. "Nothing to
  salvage" means that there's no such record, and nothing is created then.
- A byte is in a `skipped` stretch just if it's in neither a copied record nor the signature. If no
  place is reported, NEW is an exact copy of the file, and `check` accepts both.
- It writes only NEW, in one save. It prints no report unless that succeeded, and then prints each
  place that it found, and the number of readings in NEW.

### Exporting any log

- Without OUT, export writes no file, and prints just the header and then each reading's row, in
  order. The header has each name once, in the order in which they first appear. A row has each of
  its reading's values, unchanged and under its own name, and its other values' cells are empty. A
  cell is quoted just if it has a comma or a quote. If the log is refused, no line of the table is
  printed.
- With OUT, export begins a save only once the log was accepted, and what it found at OUT was
  checked. It saves only OUT, begins no other save once one has succeeded, and only then does it
  report the number of readings.
- The draft is renamed only after it's written and synced, and a last look has found no other file
  at OUT. If OUT was missing, export asks for a rename that replaces nothing.

## The tests in detail

Everything in this section is only tested.

**The command.** Tests check that a reading has the tank, time and values that you typed, and that a
command succeeds whenever it should. They cover the exit codes other than 0, the text of a listed
reading, and all other messages. The examples and the rescue on this page are run as they're
written.

**Crashes and failing disks.** Tests cut the power at each step, on a simulated disk that cuts
short, zeroes and garbles sectors, and they kill the real program. They check that adding goes on
after whole runs of crashes, and that a new log's name survives a power cut. They also try a full
disk, commands that run at once, and reads, writes, cuts and syncs that fail.

**Damage.** Tests check that a reading's JSON has the start and the end that make a gap show. They
take every run of bytes out of small logs, if it starts in a record before the last and spares the
last 9 bytes. They also try extra bytes and other damage to several bytes, and check the place
that's reported for a record whose checksums are right but that holds no reading.

**Salvage.** Tests check that NEW is absent or complete after a kill, a power cut or a full disk,
that it lasts once it's reported, and that it replaces nothing. They compare the report with a plain
model's, on logs with all kinds of damage. That shows that a sound log has no place to report, where
`bytes missing` is reported, that a stretch takes just one line, the order of the lines, and their
"after".

**Export.** Tests check that OUT gets the same table that's printed without it, and that a CSV
reader gets its cells back. They check that OUT is as it was or complete after a kill, a power cut,
a full disk or another failed call, and that it lasts once it's reported. They also check that
export recognizes a log at OUT after any damage, that its last look notices another file, that it
takes turns with other commands, and that it changes no other file and removes just OUT's drafts.
