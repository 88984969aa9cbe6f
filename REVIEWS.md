# Reviews

## 2027-01-06, of eb2a714
**No bug found.** This is what I tried, on the built program:
- 7,500 random saves, edits and restores, shared with the real older program (built from 97fb3c7),
  under schemas that disagree about names, kinds and units and that use the history's tag. After each,
  `show`, `show --step`, `history` and the bytes of `copy` matched a model written for this review.
- A kill, an I/O error or a full disk at the system calls that an edit and a copy write with. The file
  was always the old one or the new one, and running the command again worked.
- 200 edits, 24 at a time, by both programs and through a link, with copies in between. None was lost.
  Two files copied onto each other at once didn't hang.
- A record cut short at every byte, changed at every byte or doubled, as RECORD and as COPY. Always
  exit 3, with nothing written.
- Links (hard, dangling and looping), pipes, folders, 255-byte names and names that aren't UTF-8. The
  edges of numbers, dates, step numbers and time zones, and odd texts and schemas.
- 500,000 values, and 4,000 steps: each command took under a second. A 90 MB text took 7 s at most.

I couldn't try a real power cut, a FAT disk, a disk shared between computers, or a second user.

### For the owner to decide
None of these is counted as a bug, but each could hurt. I saw each happen. All but the last are already
in README.md or NOTES.md.

1. **`copy` wipes out a record that only the older program has written, without a word.** Save `cy`
   with the older program, run `copy cy w`, and change cy's waist from 40 to 41 with the older program.
   Then `copy w cy`, with the names swapped, exits 0, and the 41 is gone for good. `copy ada bo` replaces
   another client's record in the same way. Every record from before there was a history is open to
   this until this program changes a value in it. Is that acceptable?
2. **`copy` doesn't always take the last copy's place, though the ticket says that it does.** After
   `copy ada w` and `edit v1 w sleeve=0`, `copy ada w` is exit 1. So it is if `w` was made with `cp`, and
   an empty `w` is exit 3. The old file stays, so if you miss the message you send old measurements, or
   the whole history. These are the two open questions in NOTES.md.
3. **A copy can hold a private note that you can't see.** Save `notes=secret` under version 2, and copy
   the record on a computer whose schema lacks `notes`. `show` there lists only `#5`, which that schema
   can't clear, and the copy has "secret" in it. The ticket does ask for all of the present values.
4. **A measurement that the older program takes and then replaces never reaches the history.** Set the
   waist to 50 with it, and `show --step 2` gives 50. Set it to 51 with it, and step 2 gives 51.
5. **A field with a `/` in its name can be taken for the record.** If there's a folder `in`,
   `save SCHEMA in/seam=80 waist=1` exits 0 and makes the file `in/seam=80`. With no such folder it's exit 4.
6. **A tag that's used again shows one measurement as another.** If a schema gives the waist's tag to
   `chest`, `show` gives the waist as the chest, with no warning.
7. **A new copy of a private record isn't private.** A record with mode 600 gives a copy with mode 644,
   under the usual umask, so the computer's other users can read it. `cp` would keep 600.

The two forged files that README.md names behave as it says. No command made either.

## 2027-01-06, of 547da2e
**No bug found.** The code is the same as in the review above, so I looked where that didn't, mostly
with the release build:
- The command line: options that are repeated, misplaced, shortened or empty, `--`, swapped arguments,
  and 20 file names such as `*`, `$1` and one with a line break. Paths with `..` after a linked folder.
- A record or a schema piped in, a copy to standard output, and standard streams that are closed or
  full. Read-only files and folders, limits on open files and on a file's size, and failing reads.
- A record replaced, cut short or removed in the middle of an edit. The edit went on from the new
  record, or failed and left it alone. Ctrl-C, SIGTERM and SIGHUP during a copy.
- 200 races of 12 different first saves, by this program and the older one. Just one won each, and its
  value was kept. 600 restores among 2,400 shows, histories and copies, 12 at a time. None failed, and
  no step was lost.
- A disk that has no locks, imitated by making each call for a lock fail. 20 edits at once lost nothing.
- Every Unicode character but NUL, saved, cleared, restored and copied. Each read back from `show` and
  `history`. Long runs of combining marks and emoji, wide field names, and a byte-order mark in a schema.
- Today's date in 598 named time zones and 19 other forms of `TZ`, against Python and `date`. No step
  got a wrong date. `utc`, `localtime` and `right/Pacific/Auckland` are refused as unknown.
- A million steps, and schemas of 200,000 fields in five patterns of tags, one of which pushes the
  history down past them all. No command took over 1.2 s.

Like the last review, I couldn't try a real power cut, a FAT disk, a shared disk or a second user.

### For the owner to decide
These add to the seven above. I saw each happen, and none loses a measurement.

1. **On a disk that has no locks, a killed edit holds up the next one until you remove a hidden file.**
   With locks failing as ENOLCK or EOPNOTSUPP, kill an edit at its first sync, and run it again. It was
   still waiting after 40 s. README.md says that the next save removes the hidden file, which isn't true
   on such a disk. I don't count it as a bug, since removing the file unasked could spoil another edit,
   `show` still works, and the message says at once what to remove. Should README.md give the exception?
2. **A copy that's cut off can leave a private note in the workshop's folder.** Save `notes=secret`, and
   press Ctrl-C while `copy ada ws/ada` is syncing. Clear the note, and run `copy ada ws/ada2`. The folder
   still has a hidden `.ada.….saving~`, for which `show` gives "secret". Copying to `ws/ada` again
   removes it. This matters if you hand over the whole folder or USB stick.
3. **A mistyped date is kept for good.** `--date 0027-01-06` is accepted, and so is
   `--date 2027-01-01 --date 2020-01-01`, which takes the second without a word. No command can
   correct a step's date.
4. **`restore` with no names can put back only part of a fitting, and doesn't say so.** Under version 2,
   save `waist=28 hem=1` and edit them to 30 and 2. Under a version 1 that has no hem, `restore v1 ada 1`
   exits 0 and prints nothing, and leaves the waist at 28 and the hem at 2. The ticket asks for those
   values. Should it name what it passed over?
5. **Repeating a `save` fails if the record is read-only.** After `chmod 444`, the same `save` is exit 4,
   "access is denied", though it has nothing to change. NOTES.md says that a repeat succeeds, while
   README.md allows any command a failure to write.
