// These tests run the real main on a simulated machine.
import codec
import file_details
import shlex
import server/scenarios {
  CommandResult, main_host, read_file, read_file_bytes, run_command, write_file,
}
import ./history as histories

// ## The machine

// Every test starts with these schemas, in files of the same names, and none writes over them.
pub const v1 = "version 1\n1 waist length cm\n2 sleeve adjustment cm\n"

pub const v2 =
  "version 2\n1 waist length cm\n2 sleeve adjustment cm\n3 hem adjustment cm\n4 notes text"

// Another shop's schemas have the client's name, and change the waist's unit.
pub const suits1 = "version 1\n1 client text\n2 waist length cm\n3 sleeve adjustment cm\n"

pub const suits2 =
  "version 2\n1 client text\n2 waist length in\n3 sleeve adjustment cm\n4 hem adjustment cm\n"

// A copy makes fewer than this, as the tests that pause one at each of them check.
pub const max_file_operations = 25

pub fn with_tool(scene: fn()) {
  scenarios.run(
    main,
    autostart: false,
    files: [("v1", v1), ("v2", v2), ("suits1", suits1), ("suits2", suits2)],
    scene,
  )
}

// ## Running a command

pub fn succeed(arguments: Str) { expect run_command(arguments) == CommandResult {} }

// Expects the command to fail in this way, and to leave the file "ada" as it was.
pub fn refuse(arguments: Str, exit_code: u8, message: Str) {
  before = read_file_bytes("ada")
  expect run_command(arguments) == CommandResult { exit_code, stderr: "fitting: {message}\n" }
  expect read_file_bytes("ada") == before
}

pub fn restore_all_but(labels: Str, arguments: Str) {
  expect run_command(arguments) == CommandResult { stderr: "fitting: not put back: {labels}\n" }
}

// Expects exit 2 with no output, and a message, of which only a part is known.
pub fn refuse_as_mistake(arguments: Str, mentions: Str = "") {
  result = run_command(arguments)
  expect result.exit_code == 2 and result.stdout == ""
  expect result.stderr != "" and result.stderr.contains(mentions)
}

// Expects that no change to the disk is even tried.
pub fn without_writing<T>(commands: fn() -> T) -> T {
  changes_before = main_host().edit_disk(disk => disk.changes_tried)
  result = commands()
  expect main_host().edit_disk(disk => disk.changes_tried) == changes_before
  result
}

// Runs a command that only reads, and returns its lines.
pub fn printed(arguments: Str) -> List<Text> {
  result = without_writing(() => run_command(arguments))
  expect result.exit_code == 0 and result.stderr == ""
  result.stdout.lines().map(line => copy line)
}

pub fn shown(arguments: Str) -> List<Text> { printed("show {arguments}") }

// ## Its files

pub fn stored() -> histories.History {
  histories.decode(read_file_bytes("ada") else panic("it has been saved"))
}

pub fn dates() -> List<Text> {
  stored().written.filter_map(step => step.date.map(date => "{date}"))
}

pub fn chmod(path: Path, mode: Int) {
  main_host().run_function(() => file_details.chmod(path, mode))
}

pub fn mode_of(path: Path) -> Int? {
  main_host().run_function(() => file_details.metadata(path, follow: true)?.mode)
}

// ## The older program

// The older program's save or edit. It was just these calls, and it knew nothing of a history.
pub fn write_as_older(schema_file: Str, changes: Changes) {
  schema = schemas.parse(read_file(schema_file) else panic("the test wrote it"))
  var record = records.Record.new(schema.version)
  if read_file_bytes("ada") is some(file) { record = records.decode(file) }
  write_file("ada", records.encode(engine.changed(schema, record, changes)))
}

// Each is NAME=VALUE.
pub fn changes_of(values: [Text]) -> Changes { parse_changes(values, []) }

// Reads the bytes of a file that the older program really saved. Spaces are ignored.
pub fn file_from_hex(digits: Str) -> List<u8> {
  codec.from_hex(digits.replace(" ", "")) else panic("it's hex")
}

// ## Saving and editing

test "a saved record is shown under an older and a newer schema" with scenarios {
  with_tool(() => {
    succeed("save v2 ada waist=82.5 hem=0 'notes=ease = 2'")
    expect shown("v1 ada") == [
      "Saved under version 2, shown under version 1",
      "waist   82.5 cm",
      "sleeve  not taken",
      "#3      not recognized by this version (kept)",
      "#4      not recognized by this version (kept)",
    ]

    succeed("save v1 bo sleeve=0")
    expect shown("v2 bo") == [
      "Saved under version 1, shown under version 2",
      "waist   not taken",
      "sleeve  0 cm (checked, no change)",
      "hem     not taken",
      "notes   not taken",
    ]
  })
}

test "a repeated save and a run of refusals leave every byte as it was" with scenarios {
  with_tool(() => {
    later =
      "# Suits\r\nversion 3\r\n2 girth length in  # was waist\r\n3 sleeve text\r\n1 client text\r\n"
    write_file("suits3", later)
    succeed(`save suits1 ada 'client=Ada "A" King' waist=71.50 sleeve=-0 --date 2027-01-04`)
    saved = read_file_bytes("ada")
    succeed(`save suits1 ada sleeve=0 waist=71.5 'client=Ada "A" King' --date 2027-02-01`)
    expect read_file_bytes("ada") == saved

    kept = "sleeve: it holds a value that this version doesn't recognize, and must keep"
    refuse("edit suits3 ada girth=28 --clear sleeve --date 2027-02-02", 1, kept)
    no_record = "suits1 is damaged: it doesn't begin as a fitting record does"
    refuse("copy ada suits1 --replace", 3, no_record)
    expect read_file("suits1") == suits1
    too_fine = "sleeve: expected a number with at most four decimal places, such as 82.5"
    refuse("edit suits1 ada waist=70 sleeve=0.00001 --date 2027-02-03", 1, too_fine)
    refuse("restore suits1 ada 2 --date 2027-02-04", 1, "ada has no such step. Its last is step 1")
    expect shown("suits3 ada --step 1") == [
      "Step 1 of 1, 2027-01-04, shown under version 3",
      "girth   71.5 cm",
      "sleeve  not recognized by this version (kept)",
      `client  "Ada \"A\" King"`,
    ]
  })
}

test "a schema that gives a tag twice is refused at that line" with scenarios {
  with_tool(() => {
    write_file("twice", "version 1\n2 waist length cm\n2 hip length cm\n")
    refuse_as_mistake("save twice bo waist=80 --date 2027-01-04", mentions: "twice:3:")
    expect read_file_bytes("bo") is none
  })
}

test "a save that's refused writes nothing" with scenarios {
  with_tool(() => {
    refuse("save v1 ada waist=80 hem=1", 1, "hem: this version of the schema has no such field")
    refuse("save v1 ada waist=-80", 1, "waist: a length can't be negative")
    refuse("save v1 ada waist", 2, "waist: expected NAME=VALUE")
    refuse("save v1 ada waist=80 waist=81", 2, "waist: the field is named twice")
    succeed("save v2 ada hem=1")
    refuse("save v1 ada waist=80", 1, "ada already exists. Use edit to change it")
  })
}

test "a bad schema, a missing record and a damaged one are told apart" with scenarios {
  with_tool(() => {
    write_file("bad", "version 1\n1 waist length ft")
    refuse("save bad ada", 2, "bad:2: a unit is mm, cm or in")
    refuse("save v9 ada", 2, "v9: no such file or folder")
    refuse("show v1 ada", 4, "ada: no such file or folder")
    write_file("ada", "")
    refuse("show v1 ada", 3, "ada is damaged: it doesn't begin as a fitting record does")
    write_file("ada", envelope.seal("nonsense"))
    refuse("show v1 ada", 3, "ada is damaged: its entries are malformed")
  })
}

test "a save that finds a damaged record says so" with scenarios {
  with_tool(() => {
    write_file("ada", "FIT1")
    refuse("save v1 ada waist=80", 3, "ada is damaged: it has been cut short or added to")
  })
}

type Harm = emptied | cut_short | added_to | changed | malformed

fn Harm.done_to(self, file: [u8]) -> List<u8> {
  match self {
    :emptied => []
    :cut_short => copy file[..file.size - 1]
    :added_to => concat([file, "\n"])
    :changed => concat([file[..file.size - 1], "x"])
    :malformed => envelope.seal(file)
  }
}

test "every command reports every kind of damage, and leaves the file as it is" with scenarios {
  harm = each(Harm.all)
  with_tool(() => {
    succeed("save v1 ada waist=80")
    succeed("save v1 bo")
    damaged = harm.done_to(read_file_bytes("ada") else panic("it was just saved"))
    write_file("ada", damaged)
    commands = [
      "show v1 ada",
      "show v1 ada --step 1",
      "history v1 ada",
      "restore v1 ada 1",
      "edit v1 ada waist=81",
      "save v1 ada waist=80",
      "copy ada workshop",
      "copy bo ada",
      "copy ada ada",
      "copy ada workshop --replace",
      "copy bo ada --replace",
    ]
    for command in commands {
      result = run_command(command)
      expect result.exit_code == 3 and result.stdout == ""
      expect result.stderr.starts_with("fitting: ada is damaged: ")
      expect read_file_bytes("ada") == damaged
    }
  })
}

test "an older version edits a newer record, and loses nothing" with scenarios {
  with_tool(() => {
    succeed("save v2 ada waist=82.5 hem=0 notes=cuffs")
    original = stored().record
    succeed("edit v1 ada sleeve=-1.5 --clear waist")
    expect shown("v2 ada") == [
      "Saved under version 1, shown under version 2",
      "waist   not taken",
      "sleeve  -1.5 cm",
      "hem     0 cm (checked, no change)",
      `notes   "cuffs"`,
    ]

    succeed("edit v2 ada waist=82.5 --clear sleeve")
    expect stored().record == original
  })
}

test "any version can show and edit what any other saved" (writer: u32, reader: u32)
    with scenarios {
  with_tool(() => {
    write_file("writer", "version {writer}\n1 hem adjustment cm")
    write_file("reader", "version {reader}\n2 cuff adjustment cm")
    succeed("save writer ada hem=0")
    expect shown("reader ada")[0] == "Saved under version {writer}, shown under version {reader}"
    succeed("edit reader ada cuff=1")
    expect shown("writer ada") == [
      "Saved under version {reader}, shown under version {writer}",
      "hem  0 cm (checked, no change)",
      "#2   not recognized by this version (kept)",
    ]
  })
}

test "an edit that's refused changes nothing" with scenarios {
  with_tool(() => {
    refuse("edit v1 ada waist=80", 4, "ada: no such file or folder")
    write_file("other", "version 3\n2 sleeve text")
    succeed("save other ada sleeve=raglan")
    kept = "sleeve: it holds a value that this version doesn't recognize, and must keep"
    refuse("edit v1 ada waist=80 sleeve=0", 1, kept)
    refuse("edit v1 ada --clear sleeve", 1, kept)
    refuse("edit v1 ada --clear hem", 1, "hem: this version of the schema has no such field")
    refuse("edit v1 ada waist=80 --clear waist", 2, "waist: the field is named twice")
    refuse("edit v1 ada", 2, "edit needs a NAME=VALUE or a --clear NAME")
    write_file("ada", "FIT1")
    refuse("edit v1 ada waist=80", 3, "ada is damaged: it has been cut short or added to")
  })
}

test "a mistake in the command line changes nothing" with scenarios {
  with_tool(() => {
    succeed("save v1 ada waist=80")
    before = read_file_bytes("ada")
    refuse_as_mistake(each("", "edit v1", "edit v1 ada sleeve=0 --clear", "show v1 ada waist=1"))
    expect read_file_bytes("ada") == before
  })
}

test "no option but --clear can be given twice" with scenarios {
  repeats = [
    ("edit v1 ada waist=2 --date 2027-01-01 --date 2020-01-01", "--date"),
    ("edit --date=2027-01-01 v1 ada --clear waist --date 2027-01-01", "--date"),
    ("save v1 bo --date=2027-01-01 --date=2027-01-01", "--date"),
    ("restore v1 ada 1 --date 2027-01-01 --date 2020-01-01", "--date"),
    ("show v1 ada --step 1 --step 1", "--step"),
    ("copy --replace ada bo --replace", "--replace"),
  ]

  (arguments, option) = each(repeats)
  with_tool(() => {
    succeed("save v1 ada waist=80")
    without_writing(() => refuse_as_mistake(arguments, mentions: "{option} was given twice"))
    succeed("edit v1 ada --clear waist --clear sleeve")
  })
}

test "a file named after an option isn't a second use of it" with scenarios {
  with_tool(() => {
    succeed("save v1 ada waist=80")
    succeed("copy --replace -- ada --replace")
    expect shown("v1 ./--replace") == shown("v1 ada")
  })
}

test "a reader that goes away ends show quietly" with scenarios {
  with_tool(() => {
    succeed("save v1 ada")
    process = scenarios.start_command("show v1 ada")
    process.close_output()
    expect process.wait_for_exit(1m) == 141
  })
}

// ## A record that was left out

// Expects to be told that `argument` isn't a record, with no change to the disk even tried.
fn refuse_as_left_out(arguments: Str, argument: Str) {
  message = "the record's name seems to be missing. For a file of that name, write ./{argument}"
  without_writing(() => refuse(arguments, 2, "{argument}: {message}"))
}

test "a save or an edit whose record was left out is refused" with scenarios {
  with_tool(() => {
    refuse_as_left_out("save suits1 waist=80 sleeve=0", "waist=80")
    refuse("show suits1 ./waist=80", 4, "./waist=80: no such file or folder")
    refuse_as_left_out("save suits1 'clinet=c/o Ada' waist=wide", "clinet=c/o Ada")

    succeed("save suits1 ./waist=80 waist=71 sleeve=0")
    refuse_as_left_out("edit suits1 waist=80 sleeve=1", "waist=80")
    succeed("edit suits1 ./waist=80 client=a=b")
    expect shown("suits1 waist=80") == [
      "Saved under version 1, shown under version 1",
      `client  "a=b"`,
      "waist   71 cm",
      "sleeve  0 cm (checked, no change)",
    ]

    write_file("shop/year=2027/about.txt", "This year's clients\n")
    succeed("save suits1 shop/year=2027/ada.fit waist=71")
  })
}

// The name of a file or a folder.
table Part | text: Str   | has_equals: Bool {
  plain    | "ada.fit"   | false
  field    | "waist"     | false
  setting  | "waist=80"  | true
  no_field | "year=2027" | true
  no_name  | "=80"       | true
  no_value | "waist="    | true
  twice    | "a=b=c"     | true
  spaced   | "Zoë O = B" | true
  dotted   | ".=."       | true
  dashed   | "-a=1"      | true
}

type Parts = List<Part> where 1 <= it.size <= 3

fn path_of(parts: [Part]) -> Text { parts.map(part => part.text).join("/") }

type Stored = nothing | sound | damaged

test "a left-out record is reported before anything else" (rest: List<Part>, stored: Stored)
    with scenarios {
  first = each(Part.all.filter(part => part.has_equals))
  argument = path_of([first] + rest.first_items(2))
  with_tool(() => {
    match stored {
      :nothing => {}
      :sound => write_file(argument, records.encode(records.Record.new(1)))
      :damaged => write_file(argument, "FIT1")
    }

    for command in ["save v1", "save v9", "edit v1", "edit v9", "edit --clear waist v1"] {
      for values in ["", "sleeve=0", "sleeve=wide", "hem=1", "sleeve", "sleeve=0 sleeve=1"] {
        refuse_as_left_out("{command} -- {shlex.quote(argument)} {values}", argument)
      }
    }

    for command in ["restore v1", "restore v9"] {
      for names in ["1", "9", "sleeve=0", "1 hem", "1 waist waist"] {
        refuse_as_left_out("{command} -- {shlex.quote(argument)} {names}", argument)
      }
    }
  })
}

test "a record of any name can be saved, edited and shown" (parts: Parts) with scenarios {
  path = path_of(parts)
  (name, dotted) = (shlex.quote(path), shlex.quote("./{path}"))
  with_tool(() => {
    if parts.size > 1 {
      write_file("{path_of(parts[..parts.size - 1])}/about.txt", "")
    }

    succeed("save v1 {if parts[0].has_equals { dotted } else { name }} waist=71")
    succeed("edit v1 {dotted} sleeve=1")
    succeed("edit v1 {shlex.quote("/here/{path}")} sleeve=0")
    if not parts[0].has_equals { succeed("edit v1 {name} waist=71") }
    expect shown("v1 -- {name}") == [
      "Saved under version 1, shown under version 1",
      "waist   71 cm",
      "sleeve  0 cm (checked, no change)",
    ]

    succeed("restore v1 {dotted} 1")
    expect printed("history v1 -- {name}").size == 8
  })
}

// ## Dates

test "a step has the date that's given, in any order" with scenarios {
  with_tool(() => {
    succeed("save v1 ada waist=80 --date 2028-02-29")
    succeed("edit v1 ada waist=80.0 --clear sleeve --date 2027-01-01")
    succeed("edit --date=9999-12-31 v1 ada waist=81")
    succeed("edit v2 ada --clear waist --date 0001-01-01")
    expect dates() == ["2028-02-29", "9999-12-31", "0001-01-01"]
  })
}

test "a bad date is a mistake in the command line" with scenarios {
  date = each("2027-02-29", "2027-13-01", "2027-1-5", "27-01-05", "2027-01-05T10:00", "today", "''")
  with_tool(() => {
    succeed("save v1 ada waist=80")
    before = read_file_bytes("ada")
    for command in [
      "save v1 bo",
      "save v1 ada waist=80",
      "edit v1 ada waist=81",
      "restore v1 ada 1",
    ] {
      refuse_as_mistake("{command} --date {date}", mentions: "--date")
    }

    expect read_file_bytes("ada") == before and read_file_bytes("bo") is none
  })
}

test "a step's date is today's in this computer's time zone" with scenarios {
  with_tool(() => {
    // These two are a whole day apart, so at any time at least one of them differs from UTC.
    succeed("TZ=EAST-13 save v1 ada waist=80")
    succeed("TZ=WEST+11 edit v1 ada waist=81")
    expect dates() == ["{time.date(Clock.now() + 13h)}", "{time.date(Clock.now() - 11h)}"]

    unknown = "this computer's time zone is unknown. Correct TZ, or give a --date"
    refuse("TZ=Nowhere/Land edit v1 ada waist=82", 2, unknown)
    succeed("TZ=Nowhere/Land edit v1 ada waist=82 --date 2027-01-05")
  })
}

// ## Looking back

test "history has a row for a tag that the schema lacks" with scenarios {
  with_tool(() => {
    refuse("history suits1 bo", 4, "bo: no such file or folder")
    succeed("save suits2 bo hem=-1.5 waist=32.5 --date 2028-02-29")
    expect printed("history suits1 bo") == [
      "Step 1, 2028-02-29",
      "  waist  not taken -> 32.5 in",
      "  #4     not taken -> not recognized by this version (kept)",
    ]
  })
}

test "a record is shown as each step left it" with scenarios {
  with_tool(() => {
    succeed("save v2 ada waist=71 hem=0 --date 2027-01-05")
    succeed("edit v2 ada sleeve=0 --clear hem --date 2026-12-30")
    expect shown("v1 ada --step 1") == [
      "Step 1 of 2, 2027-01-05, shown under version 1",
      "waist   71 cm",
      "sleeve  not taken",
      "#3      not recognized by this version (kept)",
    ]

    expect shown("--step=2 v1 ada") == [
      "Step 2 of 2, 2026-12-30, shown under version 1",
      "waist   71 cm",
      "sleeve  0 cm (checked, no change)",
    ]
  })
}

test "a step that isn't there is told apart from one that isn't a number" with scenarios {
  with_tool(() => {
    succeed("save v1 ada waist=71")
    succeed("edit v1 ada waist=17")
    command = each("show v1 ada --step", "restore v1 ada")
    for number in ["0", "3", "-1", "99999999999999999999", "-99999999999999999999"] {
      refuse("{command} {number}", 1, "ada has no such step. Its last is step 2")
    }

    for word in ["last", "1.5", "1e0", "+", "2x", "+-1", "1_0"] {
      refuse("{command} {word}", 2, "{word}: expected a step's number")
    }

    expect run_command("{command} ''").exit_code == 2
  })
}

// ## Going back

test "a slip is put right in a record that the older program saved" with scenarios {
  with_tool(() => {
    saved = "46495431 000000000000004d 311f3b7e 00000002 0000000000000003"
      + " 00000001 0000000000000009 54416461204b696e67"
      + " 00000002 000000000000000a 4c69000000000004630c"
      + " 00000004 000000000000000a 41630000000000002710"
    write_file("ada", file_from_hex(saved))
    succeed("edit suits1 ada sleeve=0 waist=17 --date 2027-01-05")
    succeed("edit suits2 ada hem=0 sleeve=0 --clear client --date 2026-12-30")
    restore_all_but("#4", "restore suits1 ada 1 --date 2027-01-06")
    succeed("restore suits2 ada 1 waist sleeve --date 2027-01-07")
    expect printed("history suits2 ada") == [
      "Step 1, no date",
      `  client  not taken -> "Ada King"`,
      "  waist   not taken -> 28.75 in",
      "  hem     not taken -> +1 cm",
      "Step 2, 2027-01-05",
      "  waist   28.75 in -> 17 cm",
      "  sleeve  not taken -> 0 cm (checked, no change)",
      "Step 3, 2026-12-30",
      `  client  "Ada King" -> not taken`,
      "  hem     +1 cm -> 0 cm (checked, no change)",
      "Step 4, 2027-01-06",
      `  client  not taken -> "Ada King"`,
      "  waist   17 cm -> 28.75 in",
      "  sleeve  0 cm (checked, no change) -> not taken",
    ]

    expect shown("suits1 ada --step 3") == [
      "Step 3 of 4, 2026-12-30, shown under version 1",
      "client  not taken",
      "waist   17 cm",
      "sleeve  0 cm (checked, no change)",
      "#4      not recognized by this version (kept)",
    ]
  })
}

test "restore passes over a value that isn't recognized, and refuses it by name" with scenarios {
  with_tool(() => {
    refuse("restore v1 ada 1", 4, "ada: no such file or folder")
    write_file("other", "version 3\n1 waist length in\n2 sleeve text\n3 hem text")
    succeed("save other ada waist=28 sleeve=raglan")
    succeed("edit other ada waist=29 hem=cuffed --clear sleeve")
    held = "sleeve: at that step it held a value that this version doesn't recognize"
    refuse("restore v2 ada 1 waist sleeve", 1, held)
    holds = "hem: it holds a value that this version doesn't recognize, and must keep"
    refuse("restore v2 ada 1 waist hem", 1, holds)
    refuse("restore v1 ada 1 waist hem", 1, "hem: this version of the schema has no such field")
    refuse("restore v2 ada 1 waist waist", 2, "waist: the field is named twice")
    restore_all_but("sleeve, hem", "restore v2 ada 1")
    expect shown("other ada") == [
      "Saved under version 2, shown under version 3",
      "waist   28 in",
      "sleeve  not taken",
      `hem     "cuffed"`,
    ]
  })
}

test "a restore with no names lists what it didn't put back" with scenarios {
  with_tool(() => {
    write_file("with_notes", "{suits2}5 notes text")
    succeed("save with_notes ada client=Ada waist=28 hem=1 notes=secret --date 2027-01-04")
    succeed("edit with_notes ada waist=30 sleeve=0 hem=2 --clear notes --date 2027-01-05")
    restore_all_but("#4, #5", "restore suits1 ada 1 --date 2027-01-06")
    restore_all_but("#4, #5", "restore suits1 ada 1 --date 2027-01-07")  // This one adds no step.
    expect dates() == ["2027-01-04", "2027-01-05", "2027-01-06"]

    succeed("restore suits1 ada 1 waist")
    succeed("restore suits1 ada 2")
    succeed("restore with_notes ada 1")
  })
}

// ## Computers that aren't updated yet

test "a field can have any tag, even the one that holds the history" with scenarios {
  tag = each(0, 4_051_113_060, 4_051_113_061, 4_294_967_295)
  with_tool(() => {
    write_file("odd", "version 3\n{tag} cuff adjustment cm")
    succeed("save v1 ada --date 2027-01-01")
    expect shown("odd ada")[1..] == ["cuff  not taken"]
    succeed("edit odd ada cuff=0 --date 2027-01-02")
    write_as_older("odd", changes_of(["cuff=1"]))
    succeed("edit odd ada --clear cuff --date 2027-01-03")
    succeed("edit v1 ada waist=71 --date 2027-01-04")
    write_as_older("odd", changes_of(["cuff=2"]))
    restore_all_but("#1", "restore odd ada 2 --date 2027-01-05")
    expect printed("history odd ada") == [
      "Step 1, 2027-01-01",
      "Step 2, 2027-01-02",
      "  cuff  not taken -> 0 cm (checked, no change)",
      "Step 3, no date",
      "  cuff  0 cm (checked, no change) -> +1 cm",
      "Step 4, 2027-01-03",
      "  cuff  +1 cm -> not taken",
      "Step 5, 2027-01-04",
      "  #1  not taken -> not recognized by this version (kept)",
      "Step 6, no date",
      "  cuff  not taken -> +2 cm",
      "Step 7, 2027-01-05",
      "  cuff  +2 cm -> 0 cm (checked, no change)",
    ]
  })
}

test "an edit that changes nothing frees the history's tag for the older program" with scenarios {
  with_tool(() => {
    write_file("odd", "version 3\n4051113061 cuff adjustment cm")
    succeed("save v1 ada")
    changes = changes_of(["cuff=1"])
    expect write_as_older("odd", changes) fails engine.Refusal { reason: :holds_unrecognized, .. }
    succeed("edit odd ada --clear cuff")
    write_as_older("odd", changes)
    expect stored().steps().size == 2
  })
}
