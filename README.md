# tanklog

A crash-safe append log for fish tank readings. It trims a half-written last record, and refuses a
file that's damaged before that.

Build it with `stet release -o out/tanklog`, and then:

    $ out/tanklog tanks.log add reef pH=8.20 KH=9 --time 2027-01-06T08:30:00Z
    synced reading 1
    $ out/tanklog tanks.log list
    2027-01-06T08:30:00Z	reef	pH=8.20 KH=9
    $ out/tanklog tanks.log check
    ok: 1 reading

- `add` creates the log if it's missing, trims a half-written end, and prints `synced` once the
  reading is on the disk. Without `--time`, the time is now. If it ends without printing `synced`,
  the reading may or may not be there, so look before you add it again.
- `list` and `check` never change the file. They report a half-written end, and still succeed.
- The exit code is 1 for a damaged file, 2 for a bad command line, and 3 if the file can't be read
  or written.

If a log is damaged at byte N, `head -c N tanks.log > rescued.log` makes a log of the readings before
the damage. The later ones are still in the old file, as JSON that you can read.

Every command checks the whole file, in memory. A million readings take 100 MB on disk, and a command
then takes under a second and 300 MB.

## How a crash is told from damage

A log is the signature `TANKLOG1`, and then records:

    header  length (4 bytes)  CRC-32 of the length (4 bytes)
    body    JSON              CRC-32 of the JSON (4 bytes)

The header is synced before the body is written, and a trim removes them in the opposite order. So a
crash can only leave at most 8 stray bytes, or a sound header whose body reaches the end of the file.
Those are trimmed. Anything else is damage, even a long run of zeros at the end, since that may have
been confirmed readings. src/record.stet has the details, and src/storage.stet is the engine.

A record with bytes missing from inside it can reach the end of the file too. But a crash never moves
bytes. So if such a body has the start of a reading's JSON, or its end, anywhere but where the header
says, that's damage as well.

## What's proved

About the scan of any file's bytes:
- Whole records are found again, intact and in order, if what follows them is nothing, a torn header
  or a body that's cut short. A reading decodes to what was encoded.
- A length that's changed to any other value, under its old checksum, is refused at that record,
  provided that a byte follows the header. So is any one changed byte in a record before the last.
- A record with an intact header and anything after it is never taken for an unfinished one.

About the engine:
- A file that's refused is never cut or written, and a trim never reaches into a whole record.
- An append that succeeds has added exactly its record and synced it, and only then does `add` say so.

## What's only tested

- That this order of writes and syncs survives a crash, and that the trim lets appending go on. The
  tests cut the power at each step on a simulated disk, which tears, zeroes and garbles sectors. They
  also fail writes and syncs, and kill the real program.
- Commands that run at once, damage to several bytes, and the signature.
- That the engine opens or refuses a file just as the scan of its bytes says, with that position.
- The command line, and all that's printed.

## What it can't tell

- Damage to several bytes has about one chance in four billion of matching a checksum.
- A log that another program cut short looks like one that was never longer. A gap that leaves less
  than the file's last 9 bytes can look the same.
- If a gap runs from one record's body into the last one's, and what's left is exactly as long as the
  first of them was, it looks like a last record that decayed, and is trimmed.
- If a writer is killed before its last sync, the disk then fails to save that record, and a later
  `add` succeeds, the loss only shows after a restart. The log is then refused as damaged there.
