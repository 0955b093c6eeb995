# tanklog

A crash-safe append log for fish tank readings. It trims a half-written last record, and refuses a
file that's damaged before that.

Build it with `stet release -o out/tanklog`, and then:

    $ out/tanklog tanks.log add reef pH=8.20 KH=9 --time 2027-01-06T08:30:00Z
    synced reading 1
    $ out/tanklog tanks.log list
    2027-01-06T08:30:00Z	reef	pH=8.20 KH=9
    $ out/tanklog tanks.log check
    ok: 1 reading

- `add` creates the log if it's missing, warns of a half-written end and then trims it, and prints
  `synced` once the reading is on the disk. Without `--time`, the time is now. If it ends without
  printing `synced`, the reading may or may not be there, so look before you add it again.
- If that warning can't be written, `add` changes no byte, prints nothing and exits with 3. A closed
  standard error (`2>&-`) counts as a failed write. A warning that's sent to /dev/null counts as written.
- `list` and `check` never change the file. They report a half-written end, and still succeed.
- `salvage NEW` copies the intact readings of a damaged log to a new one, as below.
- `export [OUT]` gives the readings as a table for a spreadsheet, as below.
- The exit code is 1 for a damaged file or nothing to salvage, 2 for a bad command line, and 3 if a
  file can't be read or written, NEW exists, OUT is a log or a trim's warning is lost. If standard
  output can't be written it's 101, or 141 for a closed pipe.

Every command checks the whole file, in memory. A million readings take 100 MB on disk, and a command
then takes under a second and 300 MB. Salvaging them, or 100 MB of junk, takes about a second.

## Exporting a table

    $ out/tanklog tanks.log add "pond, north" pH=7.4 NO3=10 --time 2027-01-07T09:00:00Z
    synced reading 2
    $ out/tanklog tanks.log export
    time,tank,pH,KH,NO3
    2027-01-06T08:30:00Z,reef,8.20,9,
    2027-01-07T09:00:00Z,"pond, north",7.4,,10
    $ out/tanklog tanks.log export chart.csv
    exported 2 readings

- Each value's name has a column, in the order in which the names first appear. Each reading has a
  row, in `list`'s order, with an empty cell for a value that it lacks.
- The table is CSV in UTF-8, and each line ends with a line feed. A cell is in double quotes only if it
  has a comma or a double quote. Nothing else is escaped, so a spreadsheet may still show 8.20 as 8.2,
  or take a name that starts with `+`, `-` or `@` for a formula.
- The log is only read, with the same failures and the same warning as in `list`.
- With OUT, the table replaces any file of that name without asking, except a tank log. If the export
  fails or is killed, OUT is as it was or complete. A kill can leave a hidden file beside it, which the
  next export to that OUT removes.
- OUT counts as a log if it's FILE under any name, if it starts with a log's signature, or if salvage
  would find a reading anywhere in it.
- If an `add`, a salvage or another export writes OUT at the same time, they act as if one ran after
  the other, and either may wait. So either the log stays and export exits with 3, or the table is
  saved and the `add` or salvage fails.
- The time that it takes grows with rows times columns. A million readings take under a second if they
  have one name, and 5 seconds if they have a thousand different ones, which makes a table of 1 GB.
  Making sure that the old table isn't a log adds about 2 seconds for each GB.

## Rescuing a damaged log

    $ out/tanklog tanks.log salvage new.log
    skipped 342 bytes at byte 110, after 1 reading
    bytes missing at byte 545, after 2 readings
    salvaged 3 readings

To carry on under the old name, and keep the damaged file as damaged.log, add nothing until you've run:

    $ test -f new.log && test ! -e damaged.log && test ! -L damaged.log && mv tanks.log damaged.log && mv new.log tanks.log

That needs no hard links. If there's already a damaged.log, or no new.log, it fails without asking or
printing anything, and every file stays as it was. If it's interrupted and tanks.log is missing, finish
with its last `mv`.

- A record is copied if it holds a reading and all its bytes are together, just as they were written,
  even if they have moved. Nothing is repaired or guessed. A sound log is copied exactly.
- Readings stay in the order in which they lie in the file, so misplaced records aren't reordered.
  Another log's records are copied too, if they've ended up in this file.
- A record that damage has duplicated is copied once. A reading that you added twice stays twice.
- `skipped` is a stretch that wasn't copied, such as a damaged record, a duplicate or a half-written
  end. Look there in the old file for JSON that you can still read, and add those readings again.
- `bytes missing` is a record that wasn't written straight after what now precedes it, as when whole
  records were cut out.
- Positions are the old file's, from 0. "After 2 readings" is after line 2 of the new log's `list`.
- The old file is only read. The new log appears complete or not at all, and never replaces anything.
- A salvage that's killed can leave a hidden file beside NEW, such as `.new.log.….saving~`. The next
  one to that NEW removes it. So if you want to salvage such a file, you have to rename it first.

## How a crash is told from damage

A log is the signature `TANKLOG1`, and then records:

    header  length (4 bytes)  CRC-32 of the length (4 bytes)
    body    JSON              CRC-32 of the JSON (4 bytes)

The header is synced before the body is written, and a trim removes them in the opposite order. So a
crash can only leave at most 8 stray bytes, or a sound header whose body reaches the end of the file.
Those are trimmed. Anything else is damage, even a long run of zeros at the end, since that may have
been confirmed readings. src/record.stet has the details, and src/storage.stet is the engine.

A record with bytes missing from inside it can reach the end of the file too. But a crash never moves
bytes. So if such a body has the start of a reading's JSON, or its end, anywhere but where the header
says, that's damage as well.

Both checksums start from the record's offset. Salvage runs a header's checksum backwards to find the
offset that it was written at, and the body's checksum then has to agree. It tries that at every byte.

## What's proved

About crashes, on the disk that src/crash.stet describes. There a power cut keeps the bytes that
haven't changed since the last sync. It may cut short, zero or garble all the rest.
- At each step of an `add`, a crash can spoil only the record that's being written or trimmed, or a
  new log's signature. That holds even while it's recovering from an earlier crash.
- If the log opens after that crash, it has every earlier reading, intact and in order, and at most
  one more.
- After a kill it does open, with just those readings and perhaps the new one. It does after a power
  cut too, unless the spoiled bytes happen to match the checksum, or garbage spells a reading's start
  or end or lands on a new log's signature.
- `add` prints `synced reading N` only once its record is synced. That reading is then the Nth of any
  log that opens and still begins with those bytes, and `list` prints the Nth reading on line N.

About opening any file, by `add`, `list`, `check` or `export`. Here "half-written" means that a record
looks that way. A confirmed last reading whose body is damaged later can look the same, and is trimmed.
- The readings are just those that its whole records hold, in order. None is made up or repeated, and
  a reading decodes to what was encoded.
- A log is accepted if its readings are followed by nothing, or by a half-written record. Only that
  record counts as its half-written end.
- If they're followed by any other record with a bad checksum, it's refused where that record starts.
- A file without the signature is refused at byte 0, unless it's empty or has just a half-written one.
- A length that's changed to any other value, under its old checksum, is damage, provided that a byte
  follows the header. So is any one changed byte in a record before the last.
- A record is never taken for half-written if its header is intact and the file goes on past the end
  that the header gives.
- A record that has lost bytes is refused, if its header is intact and its body now has a reading's
  start or end in the wrong place. The exception is a checksum that matches by chance.
- A file that's refused is never cut or written. A trim never reaches into a whole record, and never
  begins until its warning has been written to standard error. If that write fails, so does `add`, and
  the file isn't cut or written.
- `list` and `check` can't write, and succeed only if the file was accepted. Once its command line is
  accepted, a command exits with 0 only if it did its work.

About salvaging any file:
- NEW opens, and has only readings that the file holds intact, unchanged and in the file's order. No
  record is copied twice.
- Every intact record is copied, from where it first appears, provided that its JSON is between braces
  and has no byte below 9. That all readings are like that is only tested. "Nothing to salvage" means
  that there's no such record, and nothing is created then.
- A byte is in a `skipped` stretch just if it's in neither a copied record nor the signature. If no
  place is reported, NEW is an exact copy of the file, and `check` accepts both.
- It writes only NEW, in one save. It prints no report unless that succeeded, and then prints each
  place that it found, and the number of readings in NEW.

About exporting any log:
- Without OUT, it writes no file, and prints just the header and then each reading's row, in order. The
  header has each name once, in the order in which they first appear. A row has each of its reading's
  values, unchanged and under its own name, and its other values' cells are empty. A cell is quoted
  just if it has a comma or a quote. If the log is refused, no line of the table is printed.
- With OUT, it begins a save only once the log was accepted, and what it found at OUT was checked. It
  saves only OUT, begins no other save once one has succeeded, and only then does it report the number of readings.
- The hidden file is renamed only after it's written and synced, and a last look has found no other
  file at OUT. If OUT was missing, export asks for a rename that replaces nothing.
- That OUT then holds the right table is only tested. So are that the check recognizes a log, that the
  last look notices another file, and that no other file is changed.

The proofs begin once the command line has been read. So it's only tested that a reading has the tank,
time and values that you typed. They say what a command has done if it succeeds, and it's only tested
that it succeeds whenever it should.

The proofs stop at the library's calls, such as `io.Appender` and `Disk.publish`, which are trusted to do
as the model and the library say. They don't cover a write or a sync that fails, the file's name in its
folder, or another program that writes the file. The steps are proved one by one, and no single claim
follows a log through a run of crashes.

## What's checked on every add

A reading's JSON mustn't look like the start or the end of one anywhere but at its own ends. JSON's
escapes should see to that, and tests try awkward names. If it did, `add` would panic before it wrote
any of that record.

## What's only tested

- Whole runs of crashes, and that adding goes on after them. The tests cut the power at each step on
  a simulated disk, which tears, zeroes and garbles sectors, and kill the real program.
- Reads, writes, cuts and syncs that fail, a full disk, and that a new log's name survives a power cut.
- That a reading's JSON has that start and that end, and so that a gap shows. The tests take every run
  of bytes out of small logs, if it starts in a record before the last and spares the last 9 bytes.
- Commands that run at once, extra bytes, and other damage to several bytes.
- The place that's reported for a record whose checksums are right but that holds no reading.
- That NEW is absent or complete after a kill, a power cut or a full disk, that it lasts once it's
  reported, and that it replaces nothing.
- That salvaging a sound log reports no place. Also where `bytes missing` is reported, that a stretch
  takes just one line, the order of the lines, and their "after". The tests compare those with a
  plain model, on logs with all kinds of damage.
- That OUT gets the same table that's printed without it, and that a CSV reader gets its cells back.
- That OUT is as it was or complete after a kill, a power cut, a full disk or another failed call, and
  that it lasts once it's reported. Also that export recognizes a log at OUT, after any damage.
- That export takes turns with other commands at OUT, and removes just its own hidden files.
- The commands of the rescue above, which a test takes from this page.
- The command line, the other exit codes, the text of a listed reading, and all other messages.

## What it can't tell

- Damage to several bytes has about one chance in four billion of matching a checksum.
- Garbage from a power cut could spell a reading's start or end, or land on a new log's signature. The
  file is then refused, and not trimmed. The earlier readings can be salvaged as above. That's no rare
  chance on a disk that leaves older bytes in place of lost ones, if those came from a log.
- A log that another program cut short looks like one that was never longer. A gap that leaves less
  than the file's last 9 bytes can look the same, and so can one that takes a record's end,
  if all that follows is a half-written record whose JSON has lost its start, or now starts just where
  the earlier one's did.
- If a gap runs from one record's body into the last one's, and what's left is exactly as long as the
  first of them was, it looks like a last record that decayed, and is trimmed. If the readings are all
  of one size, that's any such gap of a whole number of records.
- If the disk fails to save a record, and its writer is killed or fails to cut it back, the record
  still reads back until a restart. A later `add` then succeeds, and after the restart the log is
  refused as damaged there. That later, confirmed reading may be lost too. Tests show that the log is
  refused, and that nothing is cut. So once the disk has failed, restart before you add again.

Salvage has these limits too:
- It can't report whole records that are missing from the very end, or another log's record that was
  written at just the offset where it now fits.
- Checksums only hold an offset modulo 4 GiB. So a reading that's added twice, with the same time and
  an exact multiple of 4 GiB apart, is taken for a duplicate.
- It can be very slow on a file with over 150 MB of unbroken text, which has no byte below 9. Every
  record's header breaks such a run.
- On a disk with no journal, such as FAT, a power cut can spoil NEW's name. On one with neither hard
  links nor a rename that refuses to replace, such as some shared folders, NEW could replace a file
  that's created at the same instant.

And so does export:
- It replaces a log that has lost its signature and has no intact record, even if you could still read
  some of its JSON by hand. The same goes for a compressed log.
- If OUT has JSON that's laid out like a reading's, export searches it as salvage does: in memory, and
  very slowly if it has over 150 MB of unbroken text. An exported table never needs that search.
- In earlier releases, exports that overlapped could leave numbered hidden files, such as
  `.chart.csv.…-2.saving~`. Export removes those up to number 8. Remove any higher ones by hand.
- It can replace a log that some other program puts at OUT during the export. If such a program
  removes OUT just before export's rename, the same goes for a log that's started there in that instant.
- On a disk with no journal, such as FAT, a power cut can lose both the old OUT and the new one.
