# fitting
Keeps a tailor's fitting measurements, one record to a file, with every fitting that led to it. Older
and newer versions of a schema can open and edit each other's records, and a crash never leaves half
of a save.

Before you choose where to keep your records, know that the disk matters in two ways:
- **On a FAT or exFAT disk, as many USB sticks are, a power cut during a save, an edit or a
  restore can lose the record.** One during `copy` can lose both the old copy and the new.
- **Edits of one file from several computers at once depend on the shared disk's locks.** If those
  don't work between the computers, an edit can be lost. Edits on one computer take turns.

Build it with `stet release -o out/fitting`, and put out/ on your PATH. Then:

    printf 'version 1\n1 client text\n2 waist length cm\n3 sleeve adjustment cm\n' > v1.schema
    sed 's/version 1/version 2/' v1.schema > v2.schema
    echo '4 hem adjustment cm' >> v2.schema

    fitting save v2.schema ada.fit client='Ada Byron' waist=71 hem=-1.5 --date 2027-01-05
    fitting edit v1.schema ada.fit sleeve=0 --clear waist --date 2027-01-19
    fitting show v2.schema ada.fit

Version 1 has never heard of the hem, but its edit kept it:

    Saved under version 1, shown under version 2
    client  "Ada Byron"
    waist   not taken
    sleeve  0 cm (checked, no change)
    hem     -1.5 cm

`save` makes a new record, and won't replace a different one. `edit` makes all of its changes or
none. `show` lists a stored tag that the schema doesn't have by its number, as `#4`.

In case you forget the record's name, as in `fitting save v1.schema waist=80 sleeve=0`, `save`, `edit`
and `restore` refuse a record that has an `=` with no `/` before it. That's a mistake in the command
line, and no file is made or changed. If it really is the name, put `./` in front, as in `./waist=80`
or `./year=2027/ada.fit`. `shop/year=2027/ada.fit` needs none, and `show`, `history` and `copy` take
any name. The rule doesn't catch the slip when the first field's name has a `/` in it, as in
`in/seam=80`.

Giving any option but `--clear` twice is a mistake in the command line too, even with the same value.

| Exit code | Meaning |
|-|-|
| 1 | Refused: an unknown field, a bad value, a value that has to be kept, a record that exists, a step that doesn't, or a history or a different record in a copy's way |
| 2 | A mistake in the command line, a schema that's wrong or can't be read, or an unknown time zone |
| 3 | The record is damaged, or the file that a copy would replace is |
| 4 | The record is missing, or reading or writing failed |

## Looking back, and going back
`save` makes step 1, and each edit that changes a value adds a step. Its date is today's in this
computer's time zone, unless `--date YYYY-MM-DD` gives one to `save`, `edit` or `restore`.

**A value that you clear or replace stays in the history,** where anyone who has the file can read it.
No command removes a step. To send a record without them, use [`copy`](#a-copy-without-the-history).

    fitting restore v2.schema ada.fit 1 waist --date 2027-01-20
    fitting history v2.schema ada.fit

That puts the waist back as step 1 left it, which is one more step:

    Step 1, 2027-01-05
      client  not taken -> "Ada Byron"
      waist   not taken -> 71 cm
      hem     not taken -> -1.5 cm
    Step 2, 2027-01-19
      waist   71 cm -> not taken
      sleeve  not taken -> 0 cm (checked, no change)
    Step 3, 2027-01-20
      waist  not taken -> 71 cm

A field comes back in the unit that it was taken in, or as not taken. With no names, `restore` puts
back all of the schema's fields, except any whose value, then or now, this version doesn't recognize.
Naming such a field is refused.

If you name no fields, and any value still differs from what that step left, one line on standard error
lists them all, with `history`'s labels and order:

    fitting: not put back: sleeve, #4, #5

That includes a value that's taken only then or only now, and it's said even if the restore adds no
step. The exit code is still 0.

`fitting show v2.schema ada.fit --step 2` shows the record as that step left it:

    Step 2 of 3, 2027-01-19, shown under version 2
    client  "Ada Byron"
    waist   not taken
    sleeve  0 cm (checked, no change)
    hem     -1.5 cm

### Computers that still have the older program
The program from before there was a history still shows and edits these records, and keeps their
history. Whatever it has changed since the last step that this one wrote is one more step, with
`no date`. A record that only it has written has just `Step 1, no date`.

It lists the history as one more tag that it doesn't recognize, and **it can't set or clear a field
with that tag.** The tag is 4051113061, unless the record or a schema that this program has saved or
edited it under uses that one. The history then moves to the nearest free tag below. So this program
can set a field with any tag, and any edit that it makes under a schema frees all of that schema's
tags for the older one.

The older program also can't repeat a `save` of a record that has a history. It says that the record
already exists, and changes nothing.

## A copy without the history
    fitting copy ada.fit workshop.fit
    fitting history v2.schema workshop.fit

The copy has the record's present values, byte for byte, and the version that last saved it. It holds
nothing that you cleared or replaced:

    Step 1, no date
      client  not taken -> "Ada Byron"
      waist   not taken -> 71 cm
      sleeve  not taken -> 0 cm (checked, no change)
      hem     not taken -> -1.5 cm

It's the very file that the older program would write, and can be edited like any other record. `copy`
takes no schema, so a value that your version doesn't recognize is copied too.

If workshop.fit is that very copy already, `copy` changes nothing. It succeeds, unless that file is
read-only (exit 4). If it's a record with no history, and with other values or another version, `copy`
refuses (exit 1) unless you ask to replace it:

    fitting copy ada.fit workshop.fit --replace

That also works if workshop.fit isn't there. **`--replace` can't tell an old copy from a record that only
the older program has written,** and replaces either for good, so check the name.

With or without it, two kinds of file are left as they are:
- **A record with a history** (exit 1), since its steps would be lost. So swapping the two names can't
  wipe out Ada's fittings. A copy has a history too, once this program has changed a value in it.
- **A damaged file,** or one that isn't a record at all (exit 3).

Copy to another name then, or remove that file first if you don't need it.

If the record's mode doesn't let everyone read it, as with 600 or 640, a new copy has mode 600, and is
never more open while it's being written. For a link, the file that it leads to counts. Any other new
copy gets the usual mode, which your umask decides, and one that's there already keeps its own, even
with `--replace`. **A disk that ignores modes can't keep a copy private.** On FAT, exFAT and many shared
disks, it has whatever mode the disk gives every file.

**A copy that's cut off, even by Ctrl-C, can leave a hidden file in the copy's folder.** It can hold all
that the record held then, including a note that you clear later. Its name is a dot, the copy's name, 16
letters and digits, and `.saving~`, so `fitting copy ada.fit ws/ada.fit` can leave
`ws/.ada.fit.6848655ffddfb0b6.saving~`. Copying to the same name again removes it, if the disk has locks,
but copying to another name doesn't. So before you send a whole folder, and while no command is writing
there, get rid of any such files:

    rm -f ws/.*.saving~

## Schemas
A schema is `version N`, and then a line `TAG NAME KIND` for each field. `#` begins a comment.
Versions and tags are numbers from 0 to 4294967295. The kinds are `text`, `length UNIT` and
`adjustment UNIT`, and the units are `mm`, `cm` and `in`. A number has up to four decimal places,
and a length can't be negative.

A new version may add, drop, reorder or rename fields. It may also change a field's unit, since a
stored value is always shown in the unit that it was taken in. The tag is what identifies a field,
so **never give an old tag to a new field,** and give a field a new tag if its kind changes. An old
tag on a new field of the same kind looks just like a renaming, and can't be detected.

## The file
Numbers are big-endian, with their sizes in bytes in parentheses.

    file   "FIT1", size of the body (8), CRC-32 of the body (4), body
    body   schema version (4), number of entries (8), entries in rising order of tag
    entry  tag (4), size of the value (8), value
    value  "T", UTF-8 text
           "L" (length) or "A" (adjustment), unit "m", "c" or "i", signed ten-thousandths (8)
           "HISTORY1", steps

The steps are in Stet's binary format (`stet doc BYTES.binary`), as a record whose `steps` are a list,
oldest first. Each has a `date`, or none, and `updates`, a map from each tag that it changed to
`put(value)` or `remove`. So step 1 holds a copy of every value. The history is the entry with the
lowest tag that reads as one or more steps.

A field that's not taken has no entry. A value in any other form is kept as it is, whatever its tag and
however it begins. A save writes a
hidden file beside the record, syncs it and renames it into place. If a crash leaves the hidden file
behind, the next save of that record removes it. On a disk that has no locks, that save waits for you to
remove it instead.

## What's proved and what's tested
The rules below are proved for every input, given the standard library's own claims. They cover what a
command does once its command line has been split up, and the bytes that it hands over to be written.
That those bytes survive a crash, or another command at the same time, is only tested.

**The file**
- Every record reads back exactly, whatever its version, tags and values. Any file that isn't exactly
  a record is refused, and reading its entries never panics.
- A record's steps read back exactly too, whichever tags its fields have. No record is refused for
  what its values hold, and only the history is set apart from them.
- A file is refused if it's been cut short or added to, or if any one byte has changed. (Wider damage
  is left to the CRC-32, which misses about one case in four billion.)

**Saving and editing**
- If a schema is accepted, each field has the tag, kind and unit that its line gives it, no line is
  passed over, and no two fields share a tag. A line here is what ends with LF or CR LF.
- A typed number is stored with exactly its amount, in its field's unit, and a text with the bytes
  that were typed. Every value that the field can hold is accepted, and an empty one never is.
- An edit keeps the bytes of every value that the schema doesn't recognize, and of every field that
  you don't name.
- Its changes are accepted exactly when each field that you name is in the schema, holds nothing
  unrecognized, and is cleared or given a value that it can hold.
- A field that's set reads back as what was typed, even zero, and one that's cleared as not taken.
- `save`, `edit` and `restore` make just the changes that you ask for, under the schema and to the
  file that you name, in one write. `copy` is the only other command that writes a file.
- If the record's name has an `=` with no `/` before it, `save`, `edit` and `restore` fail and write
  nothing. That rule refuses no other name, and no other command.
- `save` starts from a record with nothing taken. If the file is there already, `save` never changes
  it, and succeeds only if it has the same values and version.
- `edit` and `restore` never replace a damaged file, and `save` never reports one as an existing record.
- No command refuses a record for the version that saved it. Once its arguments, schema and date are
  accepted, it fails only for a refused change, a missing step, a damaged or missing record, a
  different record in the way of `save` or `copy`, a history in the way of `copy`, or a failure to read
  or write. That includes finding, too late to make it private, that a new copy has to be.
  (This doesn't rule out a panic. An edit panics, and changes nothing, if a forged file leaves no tag
  for the history.)
- A command that fails doesn't end with exit code 0.

**The history**
- `save` writes one step. An edit or a restore that changes a value adds one, with the date that was
  given, and any other adds none. Each step gives exactly the values that the record had then.
- Once this program has written a step, no command changes or loses it, under any schema. The same is
  proved of an edit made as the older program makes one, though not of that program itself.
- The last step is always the record as it stands. What the older program has changed since the last
  written step is shown as one more, with no date. **That step isn't safe until it's written,** by the
  next edit or restore of this program's that changes a value. Until then the older program can change
  it, and if it's the record's only step, `copy --replace` can replace the record.
- `restore` gives each field that it puts back the very bytes that it had at that step, or none, so a
  unit stays and zero is never confused with not taken. It changes no other field, and neither
  changes nor brings back a value that the schema doesn't recognize.
- A restore to a step that exists is accepted exactly when each field that you name is in the schema
  and holds nothing unrecognized, then or now.
- After a restore with no names, each value is either as that step left it or on the list of those not
  put back, and never both. With names, the list is empty. One line is printed unless it's empty. Turning
  the list into labels is only tested.

**Copying**
- `copy` writes only to COPY. The copy holds RECORD's present values and version, and nothing else.
  So records with the same values and version give the same bytes, whatever their histories and
  whatever the copy replaces.
- It never replaces a damaged file, or a record in which this program has written a step. Without
  `--replace`, any file that's there keeps its bytes, and a record with other values or another version
  is refused. Nothing else that COPY holds stops it.
- A new copy is made with mode 600 unless the record was found to be readable by everyone. Finding that
  out, and the mode that the file ends up with, are only tested.
- A copy reads back as those values and that version, with one step that has no date. (The exception
  is a forged record with a second whole history among its values. That's copied like any other value,
  and is then read as the copy's history.)

**Showing**
- `show` reports the record in the file, or with `--step`, the record as that step left it. Each field
  has a row with its own value beside its name, and so does each stored tag that the schema doesn't
  have, as not recognized. The proof stops at these rows, before they're lined up and escaped.
- A number is shown with its exact amount and the unit that it was taken in, and a text as a JSON
  string of that text.
- Two different values that the schema recognizes never get the same words. Only an adjustment of zero
  reads as "checked, no change", and only a field with nothing stored as "not taken".
- For `history`, only the working out of each changed value, before and after its step, is proved.
  What it prints from those is only tested.

**Only tested**
- That a kill, a power cut or a failing disk leaves the old record or the new one, and likewise for a
  copy. Each is simulated at every file operation, and the built program is also killed during real
  saves.
- That commands which run at once lose nothing, and that of two which race to make a file, the loser
  changes nothing without `--replace`. Both this and surviving a crash rest on the standard library's
  atomic updates, which make every write.
- Which modes count as private, that a private copy is never more open while it's being written, and
  that any other copy gets the usual mode or keeps its own.
- The labels, order and words of `history`'s rows, and the lines that give a step's number and date.
- That today's date is the time zone's, and which dates and step numbers are mistakes.
- That a step takes room only for what it changed, and that 10,000 steps don't make a command 20 times
  as slow as showing the values alone.
- Lining up the rows, and escaping what isn't safe to print so that a text can still be read back.
- That a sound schema is accepted and keeps its order, which names it allows, that other line breaks
  can't hide a field, and that `mm`, `cm` and `in` stand for the right units.
- Splitting the command line into a command and its arguments, that a sound one is accepted, that a
  repeated option isn't, and each failure's message and exit code.
- That `./` before a record's name reaches the same file.
- That the bytes are those described above. A second encoder checks a 24 MB record, its history and
  its copy.
- That changing 20,000 fields of a large record takes at most ten times as long as showing it.

A model of three versions also tests the commands from end to end. It has every kind and unit, and
fields that are added, dropped, reordered, renamed or given another unit or kind. A model of the
history adds restores, and edits by a stand-in for the older program, which makes the same calls that
it did. The older program itself was only tried by hand.
