# fitting
`fitting` is a command that keeps a tailor's measurements. Each client has one file, called a record,
which holds their present measurements and every fitting that led to them. It's for a shop whose
computers aren't all updated at once, so a computer that doesn't know a measurement can still edit the
record without losing it. Read [where to keep your records](#where-to-keep-your-records) before you
rely on it.

## Saving, editing and showing a record
Build it with `stet release -o out/fitting`, and put out/ on your PATH. The examples run in order, in an
empty folder.

First write a schema, which is a text file that lists the fields that you measure. After its version,
each line gives a field's tag (a number that identifies it), its name and its kind. Here version 2 adds
the hem:

    printf 'version 1\n1 client text\n2 waist length cm\n3 sleeve adjustment cm\n' > v1.schema
    sed 's/version 1/version 2/' v1.schema > v2.schema
    echo '4 hem adjustment cm' >> v2.schema

Now save a record under version 2, edit it under version 1, and show it:

    fitting save v2.schema ada.fit client='Ada Byron' waist=71 hem=-1.5 --date 2027-01-05
    fitting edit v1.schema ada.fit sleeve=0 --clear waist --date 2027-01-19
    fitting show v2.schema ada.fit

Version 1 has never heard of the hem, but its edit kept it:

    Saved under version 1, shown under version 2
    client  "Ada Byron"
    waist   not taken
    sleeve  0 cm (checked, no change)
    hem     -1.5 cm

An adjustment of zero means that you checked and found nothing to change, which isn't the same as a
measurement that nobody took.

`save` makes a new record, and won't replace a different one. `edit` makes all of its changes or
none. `show` lists a stored tag that the schema doesn't have by its number, as `#4`.

## Looking back, and going back
`save` makes step 1, and each edit that changes a value adds a step. Its date is today's in this
computer's time zone, unless `--date YYYY-MM-DD` gives one to `save`, `edit` or `restore`.

**A value that you clear or replace stays in the history,** where anyone who has the file can read it.
No command removes a step. To send a record without them, use [`copy`](#a-copy-without-the-history).

    fitting restore v2.schema ada.fit 1 waist --date 2027-01-20
    fitting history v2.schema ada.fit

That puts the waist back as step 1 left it, which is one more step:

    Step 1, 2027-01-05
      client  not taken -> "Ada Byron"
      waist   not taken -> 71 cm
      hem     not taken -> -1.5 cm
    Step 2, 2027-01-19
      waist   71 cm -> not taken
      sleeve  not taken -> 0 cm (checked, no change)
    Step 3, 2027-01-20
      waist  not taken -> 71 cm

A field comes back in the unit that it was taken in, or as not taken. With no names, `restore` puts
back all of the schema's fields, except any whose value, then or now, this version doesn't recognize.
Naming such a field is refused.

If you name no fields, and any value still differs from what that step left, one line on standard error
lists them all, with `history`'s labels and order:

    fitting: not put back: sleeve, #4, #5

That includes a value that's taken only then or only now, and it's said even if the restore adds no
step. The exit code is still 0.

`fitting show v2.schema ada.fit --step 2` shows the record as that step left it:

    Step 2 of 3, 2027-01-19, shown under version 2
    client  "Ada Byron"
    waist   not taken
    sleeve  0 cm (checked, no change)
    hem     -1.5 cm

## A copy without the history
To send a record to a workshop without its earlier values, make a copy:

    fitting copy ada.fit workshop.fit
    fitting history v2.schema workshop.fit

The copy has the record's present values, byte for byte, and the version that last saved it. It holds
nothing that you cleared or replaced:

    Step 1, no date
      client  not taken -> "Ada Byron"
      waist   not taken -> 71 cm
      sleeve  not taken -> 0 cm (checked, no change)
      hem     not taken -> -1.5 cm

It's the very file that [the older program](#computers-that-still-have-the-older-program), from before
there was a history, would write. It can be edited like any other record. `copy` takes no schema, so a
value that your version doesn't recognize is copied too.

### Replacing a copy
If workshop.fit is that very copy already, `copy` changes nothing. It succeeds, unless that file is
read-only (exit 4). If it's a record with no history, and with other values or another version, `copy`
refuses (exit 1) unless you ask to replace it:

    fitting copy ada.fit workshop.fit --replace

That also works if workshop.fit isn't there. **`--replace` can't tell an old copy from a record that only
the older program has written,** and replaces either for good, so check the name.

With or without it, two kinds of file are left as they are:
- **A record with a history** (exit 1), since its steps would be lost. So swapping the two names can't
  wipe out Ada's fittings. A copy has a history too, once this program has changed a value in it.
- **A damaged file,** or one that isn't a record at all (exit 3).

Copy to another name then, or remove that file first if you don't need it.

### Who can read a copy
If the record's mode doesn't let everyone read it, as with 600 or 640, a new copy has mode 600, and is
never more open while it's being written. For a link, the file that it leads to counts. Any other new
copy gets the usual mode, which your umask decides, and one that's there already keeps its own, even
with `--replace`. **A disk that ignores modes can't keep a copy private.** On FAT, exFAT and many shared
disks, it has whatever mode the disk gives every file.

**A copy that's cut off, even by Ctrl-C, can leave a hidden file in the copy's folder.** It can hold all
that the record held then, including a note that you clear later. Its name is a dot, the copy's name, 16
letters and digits, and `.saving~`, so `fitting copy ada.fit ws/ada.fit` can leave
`ws/.ada.fit.6848655ffddfb0b6.saving~`. Copying to the same name again removes it, if the disk has locks,
but copying to another name doesn't. So before you send a whole folder, and while no command is writing
there, get rid of any such files:

    rm -f ws/.*.saving~

## Schemas
A schema is `version N`, and then a line `TAG NAME KIND` for each field. `#` begins a comment.
Versions and tags are numbers from 0 to 4294967295. The kinds are `text`, `length UNIT` and
`adjustment UNIT`, and the units are `mm`, `cm` and `in`. A number has up to four decimal places,
and a length can't be negative.

A new version may add, drop, reorder or rename fields. It may also change a field's unit, since a
stored value is always shown in the unit that it was taken in. The tag is what identifies a field,
so **never give an old tag to a new field,** and give a field a new tag if its kind changes. An old
tag on a new field of the same kind looks just like a renaming, and can't be detected.

## Where to keep your records
If a save is cut off, you have the whole old record or the whole new one. But the disk matters:
- **On a FAT or exFAT disk, as many USB sticks are, a power cut during a save, an edit or a
  restore can lose the record.** One during `copy` can lose both the old copy and the new.
- **Edits of one file from several computers at once depend on the shared disk's locks.** If those
  don't work between the computers, an edit can be lost. Edits on one computer take turns.
- A save writes a hidden file beside the record, syncs it and renames it into place. If a crash leaves
  that file behind, the next save of that record removes it. On a disk that has no locks, that save
  waits for you to remove it instead.

## Computers that still have the older program
The program from before there was a history still shows and edits these records, and keeps their
history. Whatever it has changed since the last step that this one wrote is one more step, with
`no date`. A record that only it has written has just `Step 1, no date`.

It lists the history as one more tag that it doesn't recognize, and **it can't set or clear a field
with that tag.** The tag is 4051113061, unless the record or a schema that this program has saved or
edited it under uses that one. The history then moves to the nearest free tag below. So this program
can set a field with any tag, and any edit that it makes under a schema frees all of that schema's
tags for the older one.

The older program also can't repeat a `save` of a record that has a history. It says that the record
already exists, and changes nothing.

## Mistakes and exit codes
In case you forget the record's name, as in `fitting save v1.schema waist=80 sleeve=0`, `save`, `edit`
and `restore` refuse a record that has an `=` with no `/` before it. That's a mistake in the command
line, and no file is made or changed. If it really is the name, put `./` in front, as in `./waist=80`
or `./year=2027/ada.fit`. `shop/year=2027/ada.fit` needs none, and `show`, `history` and `copy` take
any name. The rule doesn't catch the slip when the first field's name has a `/` in it, as in
`in/seam=80`.

Giving any option but `--clear` twice is a mistake in the command line too, even with the same value.

| Exit code | Meaning |
|-|-|
| 1 | Refused: an unknown field, a bad value, a value that has to be kept, a record that exists, a step that doesn't, or a history or a different record in a copy's way |
| 2 | A mistake in the command line, a schema that's wrong or can't be read, or an unknown time zone |
| 3 | The record is damaged, or the file that a copy would replace is |
| 4 | The record is missing, or reading or writing failed |

## The file
Numbers are big-endian, with their sizes in bytes in parentheses.

    file   "FIT1", size of the body (8), CRC-32 of the body (4), body
    body   schema version (4), number of entries (8), entries in rising order of tag
    entry  tag (4), size of the value (8), value
    value  "T", UTF-8 text
           "L" (length) or "A" (adjustment), unit "m", "c" or "i", signed ten-thousandths (8)
           "HISTORY1", steps

The steps are in Stet's binary format (`stet doc BYTES.binary`), as a record whose `steps` are a list,
oldest first. Each has a `date`, or none, and `updates`, a map from each tag that it changed to
`put(value)` or `remove`. So step 1 holds a copy of every value. The history is the entry with the
lowest tag that reads as one or more steps.

A field that's not taken has no entry. A value in any other form is kept as it is, whatever its tag and
however it begins.

## What's proved
These rules are proved for every input, given the standard library's own claims. They cover a command
from when its line has been split up until it hands over the bytes to be written.

- **Files.** A record and its steps read back exactly, whichever version saved them. A file that's cut
  short, added to or changed in one byte is refused, and no command replaces a damaged file.
- **Saving and editing.** An accepted schema has just the fields that its lines give. A value is stored
  exactly, and zero is never confused with not taken. An edit keeps the bytes of every value that you
  don't name or the schema doesn't recognize. `save` never changes a file that's there.
- **The history.** Each edit or restore that changes a value adds one step, which gives exactly the
  values of that time. No command changes or loses a step that this program has written, and the last
  step is always the record as it stands.
- **Restoring.** A field that's put back gets the very bytes that it had, and nothing unrecognized is
  changed. With no names, each value is either as that step left it or listed, and never both.
- **Copying.** A copy holds the present values and version, and nothing else. It never replaces a written
  step, nor changes any file that's there without `--replace`. A new one is made with mode 600 unless
  the record was found to be readable by everyone.
- **Showing.** Before its rows are laid out, `show` has each field's exact value and unit beside its
  name. Two different values that the schema recognizes never get the same words.
- **Commands.** A command writes only to the record or the copy that you name, and writes nothing if the
  rule on `=` refuses it. One that fails doesn't exit with 0.

They have these limits:
- Damage to more than one byte is left to the CRC-32, which misses about one case in four billion.
- **The older program's undated step isn't safe until it's written,** by the next edit or restore of this
  program's that changes a value. Until then the older program can change it, and if it's the record's
  only step, `copy --replace` can replace the record.
- A panic isn't ruled out. An edit panics, and changes nothing, if a forged file leaves no tag for the
  history.
- If a forged record has a second whole history among its values, that's copied like any other value,
  and is then read as the copy's history.

## What's only tested
- A kill, a power cut or a failing disk leaves the old file or the new one, and commands that run at once
  lose nothing. Each fault is simulated at every file operation, and the built program is killed during
  real saves. Both rules rest on the standard library's atomic updates.
- Tests cover which records count as private, and the modes that a copy has as it's written and afterward.
- They cover splitting the command line, dates and time zones, which schemas are accepted, what each unit
  stands for, and each failure's message and exit code.
- They cover what `history` prints, the labels of what wasn't put back, and lining up and escaping rows.
- A second encoder checks the layout above on a 24 MB record. Scripts also time 10,000 steps, and a
  change to 20,000 fields.
- A model of three versions and a model of the history check the commands from end to end. They use a
  stand-in for the older program, which itself was only tried by hand.

`stet prove --list-claims` prints every claim, and `stet test --scripts` runs the tests.
