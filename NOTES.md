# Notes

## Rules that must always hold
1. A reading that I was told is synced comes back intact and in order, whenever the crash came, except
   at the limits in README.md, such as a disk that fails to save.
2. After a crash I can go on adding readings: the half-written record is trimmed, and nothing else,
   except at the limits in README.md. But no byte is ever trimmed until its warning has been written,
   even if that stops me from adding.
3. If the file is damaged before its last record, it's refused, and I'm told where, except at the limits
   in README.md. A corrupted length never makes a record in the middle pass for a half-written last one.
4. A file that's refused keeps every byte.
5. Two commands that run at once never lose or mix up each other's readings. That includes a reading
   that `add` or `salvage` confirms at OUT while an export runs.
6. Salvage gives back every intact reading, and never one that FILE doesn't hold intact. If `check`
   refuses FILE, salvage never succeeds without reporting a place.
7. Salvage never changes FILE or any other existing file, and export never destroys a reading that
   salvage could rescue. The exception is the hidden draft that a killed salvage or export left: the
   next of either that writes the same name may remove it, even if it holds copies of readings.
8. If a salvage or an export fails or is killed, the power is cut or the disk fills, NEW or OUT is
   either as it was or complete. One that was missing isn't left blank. Once I'm told "salvaged", NEW
   survives a crash.
9. Every value is in an exported table exactly as I typed it, in its reading's row and under its own
   name.

## Other rules
- A reading has one or more values, each with a different name. Any name will do, if it has no space,
  `=` or control character. Case counts, so `pH` and `ph` are two names.
- A value is a plain decimal, such as `7.20` or `-120`. It's kept as typed, and has no range or unit.
- A tank's name isn't blank, and has no `=` or control character.
- A time is RFC 3339 with any offset, and is listed in UTC. The default is now, to the second.
  It's kept to the nanosecond, and a leap second becomes the second after it.
- Readings are listed in the order that they were added, whatever their times. Repeats are kept.
- Damage is reported at the first byte of its record, counting from 0. Only one place is reported:
  the first bad checksum, or else the first other fault. `list` then prints no readings.
- A file without the signature is refused as damaged at byte 0. An empty file is an empty log, and so
  is one of up to 8 bytes that has only parts of the signature and zeros.
- A record whose checksums are right but that holds no reading is refused, even if it's the last.
- `list` and `check` fail on a missing file.
- A command waits, with no time limit, while another is adding to the same log. Exports to one OUT take
  turns too, and an `add` or a salvage to that name may wait for them.
- A last record with a sound header and a bad body is trimmed, with a warning, even if it was confirmed
  and then decayed. A bad header with a body after it is refused, even at the end.
- Salvage copies a record's JSON byte for byte, even if it isn't spelled as `add` would spell it.
- Two records that share bytes are both intact, as when a lost byte happens to equal its neighbor.
  Salvage copies both, and reports bytes missing at the second. A record and the signature can too.
- If FILE starts with a record, and not the signature, salvage reports bytes missing at byte 0.
- Salvage, and export to an OUT, refuse a FILE that's named like a draft, with exit
  code 3, since writing NEW or OUT could remove it. Rename it first.
- Export refuses an OUT that it may not read, with exit code 3, since it can't tell if that's a log.
- If OUT is a link, export replaces the file that it leads to. It refuses a pipe, a terminal, and a
  file or folder that it may not write, with exit code 3.
- If something that export may not remove has the name of OUT's draft, as after another user's
  export was killed, export names it and exits with 3.
