# fitting
Keeps a tailor's fitting measurements, one record to a file. Older and newer versions of a schema
can open and edit each other's records, and a crash never leaves half of a save.

Build it with `stet release -o out/fitting`, and put out/ on your PATH. Then:

    printf 'version 1\n1 client text\n2 waist length cm\n3 sleeve adjustment cm\n' > v1.schema
    sed 's/version 1/version 2/' v1.schema > v2.schema
    echo '4 hem adjustment cm' >> v2.schema

    fitting save v2.schema ada.fit client='Ada Byron' waist=71 hem=-1.5
    fitting edit v1.schema ada.fit sleeve=0 --clear waist
    fitting show v2.schema ada.fit

Version 1 has never heard of the hem, but its edit kept it:

    Saved under version 1, shown under version 2
    client  "Ada Byron"
    waist   not taken
    sleeve  0 cm (checked, no change)
    hem     -1.5 cm

`save` makes a new record, and won't replace a different one. `edit` makes all of its changes or
none. `show` lists a stored tag that the schema doesn't have by its number, as `#4`.

| Exit code | Meaning |
|-|-|
| 1 | Refused: an unknown field, a bad value, a value that has to be kept, or a file that exists |
| 2 | A mistake in the command line, or a schema that's wrong or can't be read |
| 3 | The record is damaged |
| 4 | The record is missing, or reading or writing failed |

## Schemas
A schema is `version N`, and then a line `TAG NAME KIND` for each field. `#` begins a comment.
Versions and tags are numbers from 0 to 4294967295. The kinds are `text`, `length UNIT` and
`adjustment UNIT`, and the units are `mm`, `cm` and `in`. A number has up to four decimal places,
and a length can't be negative.

A new version may add, drop, reorder or rename fields. It may also change a field's unit, since a
stored value is always shown in the unit that it was taken in. The tag is what identifies a field,
so **never give an old tag to a new field,** and give a field a new tag if its kind changes.

## The file
Numbers are big-endian, with their sizes in bytes in parentheses.

    file   "FIT1", size of the body (8), CRC-32 of the body (4), body
    body   schema version (4), number of entries (8), entries in rising order of tag
    entry  tag (4), size of the value (8), value
    value  "T", UTF-8 text
           "L" (length) or "A" (adjustment), unit "m", "c" or "i", signed ten-thousandths (8)

A field that's not taken has no entry. A value in any other form is kept as it is. A save writes a
hidden file beside the record, syncs it and renames it into place. If a crash leaves the hidden file
behind, the next save of that record removes it.

## What's proved and what's tested
Proved, for every input:
- Every record reads back exactly, whatever its version, tags and values. A file that isn't exactly
  some record's encoding is refused, and decoding never panics.
- A file is refused if it's been cut short or added to, or if any one byte has changed. (Wider damage
  is left to the CRC-32, which misses about one case in four billion.)
- The engine's edit keeps the bytes of every value that the schema doesn't recognize, and of every
  field that isn't named. It succeeds exactly when each named field is in the schema, holds nothing
  unrecognized and is given a value that parses.
- A field that's set reads back as the value that was parsed, even zero, and one that's cleared reads
  as not taken. Just those fields that have no entry get the words "not taken".
- No two fields of a schema share a tag.
- The program writes files only through the standard library's atomic update.

Only tested:
- That a kill, a power cut or a failing disk leaves the old record or the new one. Each is simulated
  at every file operation, and the built program is also killed during real saves.
- That commands which run at once lose nothing.
- Parsing schemas, numbers and the command line, the rest of `show`'s output, and that each command
  connects the proved parts to the right file. A model of three versions checks these together.
- That the bytes are those described above. A second encoder checks a 24 MB record.
