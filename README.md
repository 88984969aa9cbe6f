# fitting
Keeps a tailor's fitting measurements, one record to a file, with every fitting that led to it. Older
and newer versions of a schema can open and edit each other's records, and a crash never leaves half
of a save.

Before you choose where to keep your records, know that the disk matters in two ways:
- **On a FAT or exFAT disk, as many USB sticks are, a power cut during a save, an edit or a
  restore can lose the record.** One during `copy` can lose both the old copy and the new.
- **Edits of one file from several computers at once depend on the shared disk's locks.** If those
  don't work between the computers, an edit can be lost. Edits on one computer take turns.

Build it with `stet release -o out/fitting`, and put out/ on your PATH. Then:

    printf 'version 1\n1 client text\n2 waist length cm\n3 sleeve adjustment cm\n' > v1.schema
    sed 's/version 1/version 2/' v1.schema > v2.schema
    echo '4 hem adjustment cm' >> v2.schema

    fitting save v2.schema ada.fit client='Ada Byron' waist=71 hem=-1.5 --date 2027-01-05
    fitting edit v1.schema ada.fit sleeve=0 --clear waist --date 2027-01-19
    fitting show v2.schema ada.fit

Version 1 has never heard of the hem, but its edit kept it:

    Saved under version 1, shown under version 2
    client  "Ada Byron"
    waist   not taken
    sleeve  0 cm (checked, no change)
    hem     -1.5 cm

`save` makes a new record, and won't replace a different one. `edit` makes all of its changes or
none. `show` lists a stored tag that the schema doesn't have by its number, as `#4`.

In case you forget the record's name, as in `fitting save v1.schema waist=80 sleeve=0`, `save`, `edit`
and `restore` refuse a record that has an `=` with no `/` before it. That's a mistake in the command
line, and no file is made or changed. If it really is the name, put `./` in front, as in `./waist=80`
or `./year=2027/ada.fit`. `shop/year=2027/ada.fit` needs none, and `show`, `history` and `copy` take
any name. The rule doesn't catch the slip when the first field's name has a `/` in it, as in
`in/seam=80`.

| Exit code | Meaning |
|-|-|
| 1 | Refused: an unknown field, a bad value, a value that has to be kept, a record that exists, a step that doesn't, or a history that a copy would replace |
| 2 | A mistake in the command line, a schema that's wrong or can't be read, or an unknown time zone |
| 3 | The record is damaged, or the file that a copy would replace is |
| 4 | The record is missing, or reading or writing failed |

## Looking back, and going back
`save` makes step 1, and each edit that changes a value adds a step. Its date is today's in this
computer's time zone, unless `--date YYYY-MM-DD` gives one to `save`, `edit` or `restore`.

**A value that you clear or replace stays in the history,** where anyone who has the file can read it.
No command removes a step. To send a record without them, use [`copy`](#a-copy-without-the-history).

    fitting restore v2.schema ada.fit 1 waist --date 2027-01-20
    fitting history v2.schema ada.fit

That puts the waist back as step 1 left it, which is one more step:

    Step 1, 2027-01-05
      client  not taken -> "Ada Byron"
      waist   not taken -> 71 cm
      hem     not taken -> -1.5 cm
    Step 2, 2027-01-19
      waist   71 cm -> not taken
      sleeve  not taken -> 0 cm (checked, no change)
    Step 3, 2027-01-20
      waist  not taken -> 71 cm

A field comes back in the unit that it was taken in, or as not taken. With no names, `restore` puts
back all of the schema's fields, except any whose value, then or now, this version doesn't recognize.
Naming such a field is refused.

`fitting show v2.schema ada.fit --step 2` shows the record as that step left it:

    Step 2 of 3, 2027-01-19, shown under version 2
    client  "Ada Byron"
    waist   not taken
    sleeve  0 cm (checked, no change)
    hem     -1.5 cm

### Computers that still have the older program
The program from before there was a history still shows and edits these records, and keeps their
history. Whatever it has changed since the last step that this one wrote is one more step, with
`no date`. A record that only it has written has just `Step 1, no date`.

It lists the history as one more tag that it doesn't recognize, and **it can't set or clear a field
with that tag.** The tag is 4051113061, unless the record or a schema that this program has saved or
edited it under uses that one. The history then moves to the nearest free tag below. So this program
can set a field with any tag, and any edit that it makes under a schema frees all of that schema's
tags for the older one.

The older program also can't repeat a `save` of a record that has a history. It says that the record
already exists, and changes nothing.

## A copy without the history
    fitting copy ada.fit workshop.fit
    fitting history v2.schema workshop.fit

The copy has the record's present values, byte for byte, and the version that last saved it. It holds
nothing that you cleared or replaced:

    Step 1, no date
      client  not taken -> "Ada Byron"
      waist   not taken -> 71 cm
      sleeve  not taken -> 0 cm (checked, no change)
      hem     not taken -> -1.5 cm

It's the very file that the older program would write, and can be edited like any other record. `copy`
takes no schema, so a value that your version doesn't recognize is copied too.

If workshop.fit is there already, the new copy takes its place, even if it's another client's copy or
a record that only the older program has written. But two kinds of file are left as they are:
- **A record with a history** (exit 1), since its steps would be lost. So swapping the two names can't
  wipe out Ada's fittings. A copy has a history too, once this program has changed a value in it.
- **A damaged file,** or one that isn't a record at all (exit 3).

Copy to another name then, or remove that file first if you don't need it.

## Schemas
A schema is `version N`, and then a line `TAG NAME KIND` for each field. `#` begins a comment.
Versions and tags are numbers from 0 to 4294967295. The kinds are `text`, `length UNIT` and
`adjustment UNIT`, and the units are `mm`, `cm` and `in`. A number has up to four decimal places,
and a length can't be negative.

A new version may add, drop, reorder or rename fields. It may also change a field's unit, since a
stored value is always shown in the unit that it was taken in. The tag is what identifies a field,
so **never give an old tag to a new field,** and give a field a new tag if its kind changes.

## The file
Numbers are big-endian, with their sizes in bytes in parentheses.

    file   "FIT1", size of the body (8), CRC-32 of the body (4), body
    body   schema version (4), number of entries (8), entries in rising order of tag
    entry  tag (4), size of the value (8), value
    value  "T", UTF-8 text
           "L" (length) or "A" (adjustment), unit "m", "c" or "i", signed ten-thousandths (8)
           "HISTORY1", steps

The steps are in Stet's binary format (`stet doc BYTES.binary`), as a record whose `steps` are a list,
oldest first. Each has a `date`, or none, and `updates`, a map from each tag that it changed to
`put(value)` or `remove`. So step 1 holds a copy of every value. The history is the entry with the
lowest tag that reads as one or more steps.

A field that's not taken has no entry. A value in any other form is kept as it is. A save writes a
hidden file beside the record, syncs it and renames it into place. If a crash leaves the hidden file
behind, the next save of that record removes it.

## What's proved and what's tested
Proved for every input, given the standard library's own claims:

**The file**
- Every record reads back exactly, whatever its version, tags and values. A file that isn't exactly
  some record's encoding is refused, and decoding its entries never panics.
- Its steps read back exactly too, whichever tags its fields have. No record is refused for what its
  values hold, and nothing but the steps is left out of the values.
- A file is refused if it's been cut short or added to, or if any one byte has changed. (Wider damage
  is left to the CRC-32, which misses about one case in four billion.)

**Saving and editing**
- If a schema is accepted, each field has the tag, kind and unit that its line gives it, no line is
  passed over, and no two fields share a tag. A line here is what ends with LF or CR LF.
- A typed number is stored with exactly its amount, in its field's unit, and a text with the bytes
  that were typed. Every value that the field can hold is accepted, and an empty one never is.
- The engine's edit keeps the bytes of every value that the schema doesn't recognize, and of every
  field that isn't named. It succeeds exactly when each named field is in the schema, holds nothing
  unrecognized and is cleared or given a value that it can hold.
- A field that's set reads back as what was typed, even zero, and one that's cleared as not taken.
- `save`, `edit` and `restore` apply just the changes in their arguments, under the schema and to the
  file that they name, in one call of the standard library's atomic update. Nothing else writes a
  file, except `copy`.
- If what's in the record's place has an `=` with no `/` before it, those three fail and write
  nothing. That rule refuses no other name, and never a `show`, a `history` or a `copy`.
- `save` starts from a record with nothing taken, and never changes a file that's there. It then
  succeeds only for the same values and version. `edit` and `restore` replace only a sound record,
  and `save` says that a record already exists only of a sound one.
- No command refuses a record for the version that saved it. Once its arguments and schema are
  accepted and it has a date, it fails only for a refused change, a missing step, a damaged or missing
  record, a different record in the way of `save`, a history in the way of `copy`, or a failure to
  read or write. (This doesn't rule out a panic. An edit panics, and changes nothing, if a forged file
  leaves no tag for the history.)
- A command that fails doesn't end with exit code 0.

**The history**
- `save` writes one step. An edit or a restore that changes a value adds one, with the date that was
  given, and any other adds none. Each step gives exactly the values that the record had then.
- No command, under any schema, changes or loses a step that has been written. Nor does the engine's
  edit when it's applied to all of a file's entries, which is what the older program does.
- The last step is the record as it stands. If the written steps don't lead to it, or there are none,
  one more step does, with no date. The next edit that changes a value writes that one down first.
- `restore` gives each field that it puts back the very bytes that it had at that step, or none, so a
  unit stays and zero is never confused with not taken. It changes no other field, and neither
  changes nor brings back a value that the schema doesn't recognize. For a step that exists, it
  succeeds exactly when each named field is in the schema and holds nothing unrecognized, then or now.

**Copying**
- `copy` writes only to COPY, in one atomic update. What it writes is exactly the encoding of the values
  and the version that it read from RECORD. So records with the same values and version give the same
  bytes, whatever their histories and whatever the copy replaces.
- It never replaces a damaged file or one with a written step, and no other contents stop it.
- A copy reads back as those values and that version, with one step that has no date. (The exception
  is a forged record with a second whole history among its values. That's copied like any other value,
  and is then read as the copy's history.)

**Showing**
- `show` prints the report of the record that it read from the file, or with `--step`, of the record
  as that step left it. The report has a row for each field, with that field's own reading beside its
  name, and one for each stored tag that the schema doesn't have. The proof stops at these rows,
  before they're lined up and escaped.
- The list that `history` works from has each tag that a step holds, with its values from just before
  and after that step. Turning that into rows is only tested.
- A number's words give its exact amount and the unit that it was taken in. A text's are a JSON
  string of that text.
- No two readings have the same words. Only an adjustment of zero reads as "checked, no change",
  and only a field with no entry as "not taken".

Only tested:
- That a kill, a power cut or a failing disk leaves the old record or the new one, and likewise for a
  copy. Each is simulated at every file operation, and the built program is also killed during real
  saves.
- That commands which run at once lose nothing. This and the last rest on the atomic update.
- The labels, order and words of `history`'s rows, and the lines that give a step's number and date.
- That today's date is the time zone's, and which dates and step numbers are mistakes.
- That a step takes room only for what it changed, and that 10,000 steps don't make a command 20 times
  as slow as showing the values alone.
- Lining up the rows, and escaping what isn't safe to print so that a text can still be read back.
- That a sound schema is accepted and keeps its order, which names it allows, that other line breaks
  can't hide a field, and that `mm`, `cm` and `in` stand for the right units.
- Splitting the command line into a command and its arguments, that a sound one is accepted, and
  each failure's message and exit code.
- That `./` before a record's name reaches the same file.
- That the bytes are those described above. A second encoder checks a 24 MB record, its history and
  its copy.
- That changing 20,000 fields of a large record takes at most ten times as long as showing it.

A model of three versions also tests the commands from end to end. It has every kind and unit, and
fields that are added, dropped, reordered, renamed or given another unit or kind. A model of the
history adds restores, and edits by a stand-in for the older program, which makes the same calls that
it did. The older program itself was only tried by hand.
