// Mistakes in the command line.
import shlex
import server/scenarios { read_file_bytes, write_file }
import ../main { printed, refuse, refuse_as_mistake, shown, succeed, with_tool, without_writing }
import ../record as records

// Expects to be told that `argument` isn't a record, with no change to the disk even tried.
fn refuse_as_left_out(arguments: Str, argument: Str) {
  message = "the record's name seems to be missing. For a file of that name, write ./{argument}"
  without_writing(() => refuse(arguments, 2, "{argument}: {message}"))
}

// The name of a file or a folder.
table Part | text: Str   | has_equals: Bool {
  plain    | "ada.fit"   | false
  field    | "waist"     | false
  setting  | "waist=80"  | true
  no_field | "year=2027" | true
  no_name  | "=80"       | true
  no_value | "waist="    | true
  twice    | "a=b=c"     | true
  spaced   | "Zoë O = B" | true
  dotted   | ".=."       | true
  dashed   | "-a=1"      | true
}

type Parts = List<Part> where 1 <= it.size <= 3

fn path_of(parts: [Part]) -> Text { parts.map(part => part.text).join("/") }

type Stored = nothing | sound | damaged

// ## Arguments and options

test "a mistake in the command line changes nothing" with scenarios {
  with_tool(() => {
    succeed("save v1 ada waist=80")
    before = read_file_bytes("ada")
    refuse_as_mistake(each("", "edit v1", "edit v1 ada sleeve=0 --clear", "show v1 ada waist=1"))
    expect read_file_bytes("ada") == before
  })
}

test "no option but --clear can be given twice" with scenarios {
  repeats = [
    ("edit v1 ada waist=2 --date 2027-01-01 --date 2020-01-01", "--date"),
    ("edit --date=2027-01-01 v1 ada --clear waist --date 2027-01-01", "--date"),
    ("save v1 bo --date=2027-01-01 --date=2027-01-01", "--date"),
    ("restore v1 ada 1 --date 2027-01-01 --date 2020-01-01", "--date"),
    ("show v1 ada --step 1 --step 1", "--step"),
    ("copy --replace ada bo --replace", "--replace"),
  ]

  (arguments, option) = each(repeats)
  with_tool(() => {
    succeed("save v1 ada waist=80")
    without_writing(() => refuse_as_mistake(arguments, mentions: "{option} was given twice"))
    succeed("edit v1 ada --clear waist --clear sleeve")
  })
}

test "a file named after an option isn't a second use of it" with scenarios {
  with_tool(() => {
    succeed("save v1 ada waist=80")
    succeed("copy --replace -- ada --replace")
    expect shown("v1 ./--replace") == shown("v1 ada")
  })
}

// ## A record that was left out

test "a save or an edit whose record was left out is refused" with scenarios {
  with_tool(() => {
    refuse_as_left_out("save suits1 waist=80 sleeve=0", "waist=80")
    refuse("show suits1 ./waist=80", 4, "./waist=80: no such file or folder")
    refuse_as_left_out("save suits1 'clinet=c/o Ada' waist=wide", "clinet=c/o Ada")

    succeed("save suits1 ./waist=80 waist=71 sleeve=0")
    refuse_as_left_out("edit suits1 waist=80 sleeve=1", "waist=80")
    succeed("edit suits1 ./waist=80 client=a=b")
    expect shown("suits1 waist=80") == [
      "Saved under version 1, shown under version 1",
      `client  "a=b"`,
      "waist   71 cm",
      "sleeve  0 cm (checked, no change)",
    ]

    write_file("shop/year=2027/about.txt", "This year's clients\n")
    succeed("save suits1 shop/year=2027/ada.fit waist=71")
  })
}

test "a left-out record is reported before anything else" (rest: List<Part>, stored: Stored)
    with scenarios {
  first = each(Part.all.filter(part => part.has_equals))
  argument = path_of([first] + rest.first_items(2))
  with_tool(() => {
    match stored {
      :nothing => {}
      :sound => write_file(argument, records.encode(records.Record.new(1)))
      :damaged => write_file(argument, "FIT1")
    }

    for command in ["save v1", "save v9", "edit v1", "edit v9", "edit --clear waist v1"] {
      for values in ["", "sleeve=0", "sleeve=wide", "hem=1", "sleeve", "sleeve=0 sleeve=1"] {
        refuse_as_left_out("{command} -- {shlex.quote(argument)} {values}", argument)
      }
    }

    for command in ["restore v1", "restore v9"] {
      for names in ["1", "9", "sleeve=0", "1 hem", "1 waist waist"] {
        refuse_as_left_out("{command} -- {shlex.quote(argument)} {names}", argument)
      }
    }
  })
}

test "a record of any name can be saved, edited and shown" (parts: Parts) with scenarios {
  path = path_of(parts)
  (name, dotted) = (shlex.quote(path), shlex.quote("./{path}"))
  with_tool(() => {
    if parts.size > 1 {
      write_file("{path_of(parts[..parts.size - 1])}/about.txt", "")
    }

    succeed("save v1 {if parts[0].has_equals { dotted } else { name }} waist=71")
    succeed("edit v1 {dotted} sleeve=1")
    succeed("edit v1 {shlex.quote("/here/{path}")} sleeve=0")
    if not parts[0].has_equals { succeed("edit v1 {name} waist=71") }
    expect shown("v1 -- {name}") == [
      "Saved under version 1, shown under version 1",
      "waist   71 cm",
      "sleeve  0 cm (checked, no change)",
    ]

    succeed("restore v1 {dotted} 1")
    expect printed("history v1 -- {name}").size == 8
  })
}
