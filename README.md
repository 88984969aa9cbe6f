# fitting
Keeps a tailor's fitting measurements, one record to a file. Older and newer versions of a schema
can open and edit each other's records, and a crash never leaves half of a save.

Before you choose where to keep your records, know that the disk matters in two ways:
- **On a FAT or exFAT disk, as many USB sticks are, a power cut during a save or an edit can lose
  the record.**
- **Edits of one file from several computers at once depend on the shared disk's locks.** If those
  don't work between the computers, an edit can be lost. Edits on one computer take turns.

Build it with `stet release -o out/fitting`, and put out/ on your PATH. Then:

    printf 'version 1\n1 client text\n2 waist length cm\n3 sleeve adjustment cm\n' > v1.schema
    sed 's/version 1/version 2/' v1.schema > v2.schema
    echo '4 hem adjustment cm' >> v2.schema

    fitting save v2.schema ada.fit client='Ada Byron' waist=71 hem=-1.5
    fitting edit v1.schema ada.fit sleeve=0 --clear waist
    fitting show v2.schema ada.fit

Version 1 has never heard of the hem, but its edit kept it:

    Saved under version 1, shown under version 2
    client  "Ada Byron"
    waist   not taken
    sleeve  0 cm (checked, no change)
    hem     -1.5 cm

`save` makes a new record, and won't replace a different one. `edit` makes all of its changes or
none. `show` lists a stored tag that the schema doesn't have by its number, as `#4`.

In case you forget the record's name, as in `fitting save v1.schema waist=80 sleeve=0`, `save` and
`edit` refuse a record that has an `=` with no `/` before it. That's a mistake in the command line,
and no file is made or changed. If it really is the name, put `./` in front, as in `./waist=80` or
`./year=2027/ada.fit`. `shop/year=2027/ada.fit` needs none, and `show` takes any name. The rule
doesn't catch the slip when the first field's name has a `/` in it, as in `in/seam=80`.

| Exit code | Meaning |
|-|-|
| 1 | Refused: an unknown field, a bad value, a value that has to be kept, or a record that exists |
| 2 | A mistake in the command line, or a schema that's wrong or can't be read |
| 3 | The record is damaged |
| 4 | The record is missing, or reading or writing failed |

## Schemas
A schema is `version N`, and then a line `TAG NAME KIND` for each field. `#` begins a comment.
Versions and tags are numbers from 0 to 4294967295. The kinds are `text`, `length UNIT` and
`adjustment UNIT`, and the units are `mm`, `cm` and `in`. A number has up to four decimal places,
and a length can't be negative.

A new version may add, drop, reorder or rename fields. It may also change a field's unit, since a
stored value is always shown in the unit that it was taken in. The tag is what identifies a field,
so **never give an old tag to a new field,** and give a field a new tag if its kind changes.

## The file
Numbers are big-endian, with their sizes in bytes in parentheses.

    file   "FIT1", size of the body (8), CRC-32 of the body (4), body
    body   schema version (4), number of entries (8), entries in rising order of tag
    entry  tag (4), size of the value (8), value
    value  "T", UTF-8 text
           "L" (length) or "A" (adjustment), unit "m", "c" or "i", signed ten-thousandths (8)

A field that's not taken has no entry. A value in any other form is kept as it is. A save writes a
hidden file beside the record, syncs it and renames it into place. If a crash leaves the hidden file
behind, the next save of that record removes it.

## What's proved and what's tested
Proved for every input, given the standard library's own claims:

**The file**
- Every record reads back exactly, whatever its version, tags and values. A file that isn't exactly
  some record's encoding is refused, and decoding never panics.
- A file is refused if it's been cut short or added to, or if any one byte has changed. (Wider damage
  is left to the CRC-32, which misses about one case in four billion.)

**Saving and editing**
- If a schema is accepted, each field has the tag, kind and unit that its line gives it, no line is
  passed over, and no two fields share a tag. A line here is what ends with LF or CR LF.
- A typed number is stored with exactly its amount, in its field's unit, and a text with the bytes
  that were typed. Every value that the field can hold is accepted, and an empty one never is.
- The engine's edit keeps the bytes of every value that the schema doesn't recognize, and of every
  field that isn't named. It succeeds exactly when each named field is in the schema, holds nothing
  unrecognized and is cleared or given a value that it can hold.
- A field that's set reads back as what was typed, even zero, and one that's cleared as not taken.
- `save` and `edit` apply just the changes in their arguments, under the schema and to the file that
  they name, in one call of the standard library's atomic update. Nothing else writes a file.
- If what's in the record's place has an `=` with no `/` before it, `save` and `edit` fail and write
  nothing. That rule refuses no other name, and never a `show`.
- `save` starts from a record with nothing taken, and never replaces different bytes. `edit` replaces
  only a sound record, and `save` says that a record already exists only of a sound one.
- No command refuses a record for the version that saved it. Once its arguments and schema are
  accepted, it fails only for a refused change, a damaged or missing record, a different record in
  the way of `save`, or a failure to read or write.
- A `save`, `edit` or `show` that fails doesn't end with exit code 0.

**Showing**
- `show` prints the report of the record that it read from the file. The report has a row for each
  field, with that field's own reading beside its name, and one for each stored tag that the schema
  doesn't have. The proof stops at these rows, before they're lined up and escaped.
- A number's words give its exact amount and the unit that it was taken in. A text's are a JSON
  string of that text.
- No two readings have the same words. Only an adjustment of zero reads as "checked, no change",
  and only a field with no entry as "not taken".

Only tested:
- That a kill, a power cut or a failing disk leaves the old record or the new one. Each is simulated
  at every file operation, and the built program is also killed during real saves.
- That commands which run at once lose nothing. This and the last rest on the atomic update.
- Lining up the rows, and escaping what isn't safe to print so that a text can still be read back.
- That a sound schema is accepted and keeps its order, which names it allows, that other line breaks
  can't hide a field, and that `mm`, `cm` and `in` stand for the right units.
- Splitting the command line into a command and its arguments, that a sound one is accepted, and
  each failure's message and exit code.
- That `./` before a record's name reaches the same file.
- That the bytes are those described above. A second encoder checks a 24 MB record.
- That changing 20,000 fields of a large record takes at most ten times as long as showing it.

A model of three versions also tests the commands from end to end. It has every kind and unit, and
fields that are added, dropped, reordered, renamed or given another unit or kind.
