# Reviews

## 2027-01-06, of eb2a714
**No bug found.** This is what I tried, on the built program:
- 7,500 random saves, edits and restores, shared with the real older program (built from 97fb3c7),
  under schemas that disagree about names, kinds and units and that use the history's tag. After each,
  `show`, `show --step`, `history` and the bytes of `copy` matched a model written for this review.
- A kill, an I/O error or a full disk at the system calls that an edit and a copy write with. The file
  was always the old one or the new one, and running the command again worked.
- 200 edits, 24 at a time, by both programs and through a link, with copies in between. None was lost.
  Two files copied onto each other at once didn't hang.
- A record cut short at every byte, changed at every byte or doubled, as RECORD and as COPY. Always
  exit 3, with nothing written.
- Links (hard, dangling and looping), pipes, folders, 255-byte names and names that aren't UTF-8. The
  edges of numbers, dates, step numbers and time zones, and odd texts and schemas.
- 500,000 values, and 4,000 steps: each command took under a second. A 90 MB text took 7 s at most.

I couldn't try a real power cut, a FAT disk, a disk shared between computers, or a second user.

### For the owner to decide
None of these is counted as a bug, but each could hurt. I saw each happen. All but the last are already
in README.md or NOTES.md.

1. **`copy` wipes out a record that only the older program has written, without a word.** Save `cy`
   with the older program, run `copy cy w`, and change cy's waist from 40 to 41 with the older program.
   Then `copy w cy`, with the names swapped, exits 0, and the 41 is gone for good. `copy ada bo` replaces
   another client's record in the same way. Every record from before there was a history is open to
   this until this program changes a value in it. Is that acceptable?
2. **`copy` doesn't always take the last copy's place, though the ticket says that it does.** After
   `copy ada w` and `edit v1 w sleeve=0`, `copy ada w` is exit 1. So it is if `w` was made with `cp`, and
   an empty `w` is exit 3. The old file stays, so if you miss the message you send old measurements, or
   the whole history. These are the two open questions in NOTES.md.
3. **A copy can hold a private note that you can't see.** Save `notes=secret` under version 2, and copy
   the record on a computer whose schema lacks `notes`. `show` there lists only `#5`, which that schema
   can't clear, and the copy has "secret" in it. The ticket does ask for all of the present values.
4. **A measurement that the older program takes and then replaces never reaches the history.** Set the
   waist to 50 with it, and `show --step 2` gives 50. Set it to 51 with it, and step 2 gives 51.
5. **A field with a `/` in its name can be taken for the record.** If there's a folder `in`,
   `save SCHEMA in/seam=80 waist=1` exits 0 and makes the file `in/seam=80`. With no such folder it's exit 4.
6. **A tag that's used again shows one measurement as another.** If a schema gives the waist's tag to
   `chest`, `show` gives the waist as the chest, with no warning.
7. **A new copy of a private record isn't private.** A record with mode 600 gives a copy with mode 644,
   under the usual umask, so the computer's other users can read it. `cp` would keep 600.

The two forged files that README.md names behave as it says. No command made either.
