# Notes

## Open questions
None.

## Rules that must always hold
1. Any version of the schema can open a record that any other version wrote.
2. An edit changes only the fields that I name. A field that my version doesn't recognize survives
   byte for byte.
3. What I save is what I get back. "Checked, nothing to change" never turns into "not taken", or
   the other way round.
4. If a save is cut off, I have the whole old record or the whole new one. The exception is a FAT or
   exFAT disk, where a power cut during a save can lose the record.
5. A damaged file is reported. It's never shown as measurements, and never saved over.
6. When two edits run at once, neither is lost. If they're on different computers, that depends on
   the shared disk's locks.
7. `save` never replaces a different record.
8. A `save`, an `edit` or a `restore` never takes an argument that has an `=` with no `/` before it
   for the record. It fails, and every file is as it was.
9. Every record that I have can be shown and edited, with `./` before its name if need be.
10. Once this program has written a step, no command changes or loses it, under any schema. It always
    gives exactly the values that the record had then.
11. The last step is always the record as it stands, even after a crash or two edits at once.
12. `restore` never changes a value that my version doesn't recognize, and never confuses zero with
    not taken.
13. The program from before there was a history can still show and edit every record, and keeps its
    history. This one accepts all of its schemas and records, and can set a field with any tag.
14. A copy has exactly the values that the record has now, and no trace of earlier ones.
15. If copying is cut off, COPY is either just as it was or the whole new copy. Rule 4's exception
    for a FAT or exFAT disk applies here too.
16. Without `--replace`, `copy` never changes a file that's already there, even when two commands run
    at once.
17. After a `restore` with no names, each value is either as that step left it or listed as not put
    back, and never both.
18. A new copy of a private record is private, unless the disk ignores modes.

## Other rules
- An empty value, as in `waist=`, is refused, since it could mean zero or not taken.
- A number is never rounded. One with a fifth decimal place, an exponent, a comma or a unit is
  refused. So is one beyond about 9.2 × 10^14, or text that isn't UTF-8.
- A record that seems to be left out is reported before the schema, the values or any file of that
  name are looked at, even a damaged one.
- A command can name a field only once, and `edit` has to name at least one.
- A tag is a field's identity, so a field may be renamed. Giving an old tag to a new field of the
  same kind looks just like that, and can't be detected.
- Names are compared byte by byte, even if they look alike. `ä` typed as one character isn't `ä`
  typed as two.
- If a field's tag holds a value of another kind, the field is shown as not recognized, and can't be
  set or cleared. The record's other fields can still be edited.
- Repeating a `save` succeeds, and changes nothing, if the record has just those values and that
  version, whatever its history and whatever date is given.
- A command that writes a file waits for any other that's writing it to finish, with no time limit.
- An edit or a copy follows a symbolic link. It breaks a hard link, whose other names keep the old record.
- A record remembers the version that last saved it. That's shown, and decides nothing. An edit or a
  restore that changes no value still sets it, and adds no step.
- A damaged file isn't repaired or partly shown. `restore` can't mend it either. Get it back from a
  backup, or remove it and save a new one.
- After exit code 4, a save, an edit, a restore or a copy may have been made in full. It's safe to run
  it again.
- A schema's lines end with LF or CR LF. Any other line break inside one is refused, even in a comment.
- A field's name can't begin with `-`, or contain `=`, `#`, a control character, a direction mark or
  a space, even a no-break or zero-width one.
- `show` writes a text as a JSON string, in which control characters and direction marks are escaped.
- A value has changed if its stored bytes have. So 2.54 cm in place of 1 in is a step, and 71.0 in
  place of 71 isn't.
- A `save` of no values makes a step 1 with no rows.
- What the older program has changed is written down as a step only when this one next adds a step.
  Until then its later edits join that step, which is gone if they put every value back.
- A step's number is a whole number in digits, which may have a sign. So 0, -1 and one of any length
  are steps that the record doesn't have, and 1.5 is a mistake in the command line.
- If this computer's time zone is unknown, as with a misspelled `TZ`, a `save`, an `edit` or a
  `restore` that has no `--date` is refused with exit 2, since a step's date can't be corrected.
- A value that isn't a whole history is kept as one that's not recognized, whatever its tag and
  however it begins.
- If both of `copy`'s files are at fault, a COPY that can't be reached is reported first, then RECORD,
  and then what COPY holds.
- Copying a record that has no history onto itself succeeds, and changes nothing.
- A record is private unless its owner, its group and the others may all read it. So one with mode 604
  is private, and so is one that's piped in, since a pipe has mode 600.
- A umask that takes away the owner's own rights narrows a private copy's mode further.
- If COPY is removed just as a private record is being copied to it, or RECORD is made private or
  removed just as a new copy of it is being made, `copy` may stop with exit 4 and write nothing.
- `--help` prints the help and runs nothing, however often it's given.
