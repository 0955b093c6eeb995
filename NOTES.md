# Notes

## Open questions about the spec
- **Does rule 1 have to outlast a disk that fails to save?** Today it doesn't, and the spec only
  speaks of crashes. If the disk fails to save a record, and its writer is killed or can't cut it
  back, a later `add` can be confirmed and yet be lost at the next restart. The file is refused and
  left alone. To rule that out, `add` could replace the log with a fresh copy, either each time, or
  whenever a new mark doesn't say that the last add finished. A copy needs room for two logs and the
  right to write the folder, and breaks hard links. Copying only after a failed sync isn't enough,
  since the killed writer may be the only one that saw the failure.
- **Do `list` and `check` trim?** The spec trims "on reopening … so that appending can continue".
  Here only opening to append does. The other two report the half-written record and change
  nothing, so they're safe on a backup or a read-only copy.
- **What if the last record decays after it was confirmed?** The spec only speaks of damage earlier
  in the file. A last record with a sound header and a bad body is just what a power cut can leave,
  so it's trimmed, with a warning. A bad header with a body after it is refused, even at the end.
  So is a body with bytes missing from inside it, since the gap may have swallowed other records.
- **How far does rule 3 go when bytes are missing?** A few gaps that reach into the last record leave
  just what a crash could, and README.md lists them. Those are trimmed, with a warning. Telling them
  apart would take a new format. Or a last record of full size with a bad checksum could be refused,
  unless it has a run of zeros. That would catch a splice, and most decay too, but a power cut that
  leaves garbage would then need a rescue by hand.
- **Which comes first when a power cut leaves older bytes, rule 2 or rule 3?** An older reading in a
  half-written body looks just like bytes missing from a record. Here it's refused, which loses
  nothing but needs a rescue by hand. Trimming it would also trim the readings behind a real gap.

## Rules that must always hold
1. A reading that I was told is synced comes back intact and in order, whenever the crash came.
2. After a crash I can go on adding readings: the half-written record is trimmed, and nothing else.
3. If the file is damaged before its last record, it's refused, and I'm told where.
4. A file that's refused keeps every byte.
5. A corrupted length never makes a record in the middle pass for an unfinished last one.
6. Two commands that run at once never lose or mix up each other's readings.

## Other rules
- A reading has one or more values, each with a different name. Any name will do, if it has no space,
  `=` or control character. Case counts, so `pH` and `ph` are two names.
- A value is a plain decimal, such as `7.20` or `-120`. It's kept as typed, and has no range or unit.
- A tank's name isn't blank, and has no `=` or control character.
- A time is RFC 3339 with any offset, and is listed in UTC. The default is now, to the second.
  It's kept to the nanosecond, and a leap second becomes the second after it.
- Readings are listed in the order that they were added, whatever their times. Repeats are kept.
- Damage is reported at the first byte of its record, counting from 0. Only one place is reported:
  the first bad checksum, or else the first other fault. `list` then prints no readings.
- A file without the signature is refused as damaged at byte 0. An empty file is an empty log, and so
  is one of up to 8 bytes that has only parts of the signature and zeros.
- A record whose checksums are right but that holds no reading is refused, even if it's the last.
- `list` and `check` fail on a missing file.
- A command waits, with no time limit, while another is adding to the same log.
