# Notes

## Rules that must always hold
1. A reading that I was told is synced comes back intact and in order, whenever the crash came, except
   at the limits in README.md, such as a disk that fails to save.
2. After a crash I can go on adding readings: the half-written record is trimmed, and nothing else,
   except at the limits in README.md. But no byte is ever trimmed until its warning has been written,
   even if that stops me from adding.
3. If the file is damaged before its last record, it's refused, and I'm told where, except at the limits
   in README.md. A corrupted length never makes a record in the middle pass for a half-written last one.
4. A file that's refused keeps every byte.
5. Two commands that run at once never lose or mix up each other's readings. That includes a reading
   that `add` or `salvage` confirms at OUT while an export runs.
6. Salvage gives back every intact reading, and never one that FILE doesn't hold intact. If `check`
   refuses FILE, salvage never succeeds without reporting a place.
7. Salvage never changes FILE or any other existing file, and export never destroys a reading that
   salvage could rescue. The exception is the hidden draft that a killed salvage or export left: the
   next of either that writes the same name may remove it, even if it holds copies of readings.
8. If a salvage or an export fails or is killed, the power is cut or the disk fills, NEW or OUT is
   either as it was or complete. One that was missing isn't left blank. Once I'm told "salvaged", NEW
   survives a crash.
9. Every value is in an exported table exactly as I typed it, in its reading's row and under its own
   name.

## Other rules
- Damage is reported at the first byte of its record, counting from 0. Only one place is reported:
  the first bad checksum, or else the first other fault. `list` then prints no readings.
- An empty file is an empty log, and so is one of up to 8 bytes that has only parts of the signature
  and zeros.
- A record whose checksums are right but that holds no reading is refused, even if it's the last.
- `list` and `check` fail on a missing file.
- A command waits while another is adding to the same log. That wait has no time limit, and neither has
  an export's wait for its turn at OUT.
- A bad header with a body after it is refused, even at the end.
- Salvage copies a record's JSON byte for byte, even if it isn't spelled as `add` would spell it.
- Two records that share bytes are both intact, as when a lost byte happens to equal its neighbor.
  Salvage copies both, and reports bytes missing at the second. A record and the signature can too.
- If FILE starts with a record, and not the signature, salvage reports bytes missing at byte 0.
- Salvage, and export to an OUT, refuse a FILE that's named like a draft, with exit code 3, since
  writing NEW or OUT could remove it. Rename it first.
- If OUT is a link, export replaces the file that it leads to.
- Export exits with 3 if OUT is a pipe or a terminal, or if it may not write that file or its folder.
  It also does if it may not read OUT, since it then can't tell whether that's a log.
- If something that export may not remove has the name of OUT's draft, as after another user's
  export was killed, export names it and exits with 3.
