# Notes

## Open questions
None.

## Rules that must always hold
1. Any version of the schema can open a record that any other version wrote.
2. An edit changes only the fields that I name. A value that my version doesn't recognize survives any
   edit or restore, byte for byte.
3. What I save is what I get back. "Checked, nothing to change" never turns into "not taken", or
   the other way round, even in a restore.
4. If a command is cut off, the record or the copy that it was writing is either just as it was or the
   whole new one. The exception is a FAT or exFAT disk, where a power cut can lose that file.
5. A damaged file is reported. It's never shown as measurements, and never saved over.
6. When two edits run at once, neither is lost. If they're on different computers, that depends on
   the shared disk's locks.
7. `save` never replaces a different record. Without `--replace`, `copy` never changes a file that's
   already there, even when two commands run at once.
8. A `save`, an `edit` or a `restore` never takes an argument that has an `=` with no `/` before it
   for the record. It fails, and every file is as it was. Even so, every record that I have can be
   shown and edited, with `./` before its name if need be.
9. Once this program has written a step, no command changes or loses it, under any schema. It always
   gives exactly the values that the record had then.
10. The last step is always the record as it stands, even after a crash or two edits at once.
11. After a `restore` with no names, each value is either as that step left it or listed as not put
    back, and never both.
12. The program from before there was a history can still show and edit every record, and keeps its
    history. This one accepts all of its schemas and records, and can set a field with any tag.
13. A copy has exactly the values that the record has now, and no trace of earlier ones.
14. A new copy of a private record is private, unless the disk ignores modes.

## Other rules
### The command line
- A record that seems to be left out is reported before the schema, the values or any file of that
  name are looked at, even a damaged one.
- A command can name a field only once, and `edit` has to name at least one.
- A step's number is a whole number in digits, which may have a sign. So 0, -1 and one of any length
  are steps that the record doesn't have, and 1.5 is a mistake in the command line.
- If this computer's time zone is unknown, as with a misspelled `TZ`, a `save`, an `edit` or a
  `restore` is refused unless it has a `--date`, since a step's date can't be corrected.
- `--help` prints the help and runs nothing, however often it's given.

### Schemas and values
- A schema's lines end with LF or CR LF. Any other line break inside one is refused, even in a comment.
- A field's name can't begin with `-`, or contain `=`, `#`, a control character, a direction mark or
  a space, even a no-break or zero-width one.
- Names are compared byte by byte, even if they look alike. `ä` typed as one character isn't `ä`
  typed as two.
- An empty value, as in `waist=`, is refused, since it could mean zero or not taken.
- A number is never rounded. One with a fifth decimal place, an exponent, a comma or a unit is
  refused. So is one beyond about 9.2 × 10^14, or text that isn't UTF-8.
- If a field's tag holds a value of another kind, the field is shown as not recognized, and can't be
  set or cleared. The record's other fields can still be edited.
- `show` escapes the control characters and direction marks in a text.

### Steps
- A value has changed if its stored bytes have. So 2.54 cm in place of 1 in is a step, and 71.0 in
  place of 71 isn't.
- A `save` of no values makes a step 1 with no rows.
- A record remembers the version that last saved it. That's shown, and decides nothing. An edit or a
  restore that changes no value still sets it.
- Until this program next adds a step, the older program's edits all join one undated step, which is
  gone if they put every value back.

### Files
- Repeating a `save` changes nothing if the record has just those values and that version, whatever its
  history and whatever date is given. It succeeds, unless the file is read-only, which is exit 4.
- A command that writes a file waits for any other that's writing it to finish, with no time limit.
- An edit or a copy follows a symbolic link. It breaks a hard link, whose other names keep the old record.
- A damaged file isn't repaired or partly shown. `restore` can't mend it either. Get it back from a
  backup, or remove it and save a new one.
- After exit code 4, a save, an edit, a restore or a copy may have been made in full. It's safe to run
  it again.

### Copies
- If both of `copy`'s files are at fault, a COPY that can't be reached is reported first, then RECORD,
  and then what COPY holds.
- A record that has no history is its own copy, so copying it onto itself changes nothing. That
  succeeds, unless the file is read-only.
- A record is private unless its owner, its group and the others may all read it. So one with mode 604
  is private, and so is one that's piped in, since a pipe has mode 600.
- A umask that takes away the owner's own rights narrows a private copy's mode further.
- If COPY is removed just as a private record is being copied to it, or RECORD is made private or
  removed just as a new copy of it is being made, `copy` may stop with exit 4 and write nothing.
