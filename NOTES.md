# Notes

## Open questions about the spec
- **Do `list` and `check` trim?** The spec trims "on reopening … so that appending can continue".
  Here only opening to append does. The other two report the half-written record and change
  nothing, so they're safe on a backup or a read-only copy.
- **What if the last record decays after it was confirmed?** The spec only speaks of damage earlier
  in the file. A last record with a sound header and a bad body is just what a power cut can leave,
  so it's trimmed, with a warning. A bad header with a body after it is refused, even at the end.

## Rules that must always hold
1. A reading that I was told is synced comes back intact and in order, whenever the crash came.
2. After a crash I can go on adding readings: the half-written record is trimmed, and nothing else.
3. If the file is damaged before its last record, it's refused, and I'm told where.
4. A file that's refused keeps every byte.
5. A corrupted length never makes a record in the middle pass for an unfinished last one.
6. Two commands that run at once never lose or mix up each other's readings.
