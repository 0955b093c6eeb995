# Reviews

## 2027-01-06, at 1a2c302

One small bug. Outside the limits that README.md and NOTES.md name, no reading was lost or changed.

### Tried, on the built program
- 4,000 small logs with up to three kinds of damage each. `salvage` agreed with a separate model, and
  `add` never trimmed an intact record or changed a refused file. Also a log cut at every byte.
- 150 logs with quotes, commas, JSON and Unicode in their names, exported both ways and read back by
  Python's CSV reader. Times at the edges of years 0 and 9999, leap seconds and nanoseconds.
- 376 failed system calls and kills, one per run, across `add`, `salvage` and `export`.
- 100 adds and 100 exports at once, a log replaced while an `add` waits, and `list` piped into `add`.
- Links, pipes, devices, closed outputs, and file names of 255 bytes or that aren't UTF-8.
- A million readings, a reading with 60,000 values, and 100 MB of junk: each under a second.

Not tried: a real power cut, a FAT disk, or a user other than root.

### Bugs
1. **An export that's killed while it overlaps another leaves a hidden file that later exports don't
   remove.** It only wastes disk space: OUT and the log are right.
   - Input: big.log has a million readings with a thousand names, so an export takes some seconds.

         tanklog big.log export o.csv & sleep 1
         timeout -s INT 2 tanklog big.log export o.csv
         wait; tanklog big.log export o.csv; ls -A

   - Right: no hidden file is left. README.md says that a kill can leave one, "which the next export
     to that OUT removes".
   - Seen: `.o.csv.2ba3fc7e70fc58a8-2.saving~` stayed, with 695 MB. In a similar run, it was still
     there after three more exports. A lone killed export's file is removed as promised.

### Known gaps that could hurt, for the owner to decide
1. **Export destroys a log whose signature is damaged.** With the first byte of tanks.log changed and
   chart.csv blank, the swapped command `tanklog chart.csv export tanks.log` printed
   `exported 0 readings`. Three intact readings, which salvage could have rescued, became `time,tank`.
2. **Export destroys a log that's created at OUT while it runs.** `add` printed `synced reading 1`
   during a paused export, which then replaced that log and succeeded.
3. **Salvage is slow on a lot of text.** 200 MB of JSON indented by four spaces took 296 seconds, and
   100 MB of it took 0.2. 200 MB of JSON with a reading on each line took 0.5.
4. **Another log's record passes unnoticed at the offset where it was written.** With the second of
   three records replaced by another log's second, salvage reported no place. README.md gives this as
   salvage's limit, but `check` and `add` accept that log too.
5. **A log that's cut at a record's end looks sound.** One that was emptied, as by the shell's `>`,
   exports 0 readings over last week's table, which may be the last copy of them.

No document names this one: of two exports to one OUT, the last to finish wins. A paused export
replaced a newer table, which had one more reading, and both succeeded.

The owner has settled these already, and they behave as described:
- A confirmed last reading with one changed digit is trimmed as half-written, with a warning.
- So is what's left after a gap of whole records, or one that spares under 9 bytes. Without bytes 98
  to 291 of three 97-byte records, `check` says `ok: 0 readings`, and reports a half-written end.
- Older log bytes in a torn record, or a zeroed body before a later record, get the log refused.
  Salvage gave back the other readings.

## 2027-01-06, at a219138

A second look, where the review above didn't go. One bug, in README.md's rescue, and none in the
program itself. The code hasn't changed since that review, so its bug is still open.

### Tried, on the built program
- README.md's own commands as written, including the release build and both forms of the rescue.
- Every Unicode character in a tank's name and a value's name, through `list`, `export` and `salvage`.
  600 random times with offsets, against Python. Repeated options, `--`, and names like `help` or `-5`.
- A log past 4 GiB with a record at exactly that offset: added to, torn, damaged, salvaged, exported.
- 2,400 runs with writes cut off by a file size limit, at each byte. Also too few file descriptors.
- 500 races of three salvages, one of them killed, and an `add`, all to one NEW. 150 new logs with
  12 adds, 5 kills and 3 lists at once. Adds among 8 busy readers, and signals while one waits.
- Read-only files and folders, a folder that can't be listed, and someone else's OUT. That was as root
  without its capabilities, so that permissions applied.
- Links planted at the hidden file's name, `..` through a link, dangling links, and a deleted folder.
- Slow pipes as FILE, a stalled pipe and a terminal as the output, and output sent onto the log.
- Salvaging a tar of two logs, a log joined to itself, and one with an editor's mark and line feed.

Not tried: a real power cut, a FAT disk, or a user other than root.

### Bugs
1. **README.md's rescue for a disk without hard links destroys the damaged log, if there's already a
   damaged.log and you decline to overwrite it.** That's a second rescue on a memory stick, say.
   - Input: tanks.log has three readings, with pH 8.1, 8.2 and 8.3, and byte 110 is changed to `X`.
     There's a damaged.log from before. With `mv -i` in place of `ln`, as README.md says:

         tanklog tanks.log salvage new.log
         mv -i tanks.log damaged.log && mv new.log tanks.log
         mv: overwrite 'damaged.log'? n

   - Right: it stops, as the form with `ln` does, and both files stay. The rescue is there to "keep the
     damaged file", in which README.md says to look for the skipped readings.
   - Seen, with GNU coreutils 9.1: it exited with 0, and new.log replaced tanks.log. The damaged file
     was gone, and with it the only copy of the 8.2 reading, whose JSON was whole. Answering `y`
     destroys the earlier damaged.log instead. Other versions of `mv` weren't tried.

### Known gaps that could hurt, for the owner to decide
1. **A trim goes ahead when its warning can't be written.** With a digit changed in a confirmed last
   reading, `add` with standard error on a full disk (`2>/dev/full`) or closed cut that reading off,
   printed `synced reading 3` and exited with 0. Such a trim was settled as coming with a warning.
2. **A `skipped` line can hide a far larger loss.** With 40,960 bytes cut from byte 4,096 of a log of
   1,000 readings, salvage's only place was `skipped 71 bytes at byte 4082, after 42 readings`. That
   reads like one lost reading, and 423 were. It's what the salvage ticket asked for.

No document names these:
- If tanks.log is a link, the rescue replaces the link. Later readings then no longer reach the folder
  that it led to, which may be the one that's backed up, and the log there stays damaged.
- Salvage doesn't carry over the log's permissions, so a rescue turned mode 600 into 644.
- README.md's figures for a million readings fit one value each. With five each, the log took 220 MB,
  and `add` took 1.3 seconds and 900 MB of memory.
