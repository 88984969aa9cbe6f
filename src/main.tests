// These tests run the real main on a simulated machine.
import server/scenarios {
  CommandResult, check_all_or_nothing, check_concurrent, read_file_bytes, run_command, write_file,
}

const v1 = "version 1\n1 waist length cm\n2 sleeve adjustment cm\n"
const v2 = "version 2\n1 waist length cm\n2 sleeve adjustment cm\n3 hem adjustment cm\n4 notes text"

fn with_tool(scene: fn()) {
  scenarios.run(main, autostart: false, files: [("v1", v1), ("v2", v2)], scene)
}

fn succeed(arguments: Str) { expect run_command(arguments) == CommandResult {} }

fn shown(arguments: Str) -> List<Text> {
  result = run_command("show {arguments}")
  expect result.exit_code == 0 and result.stderr == ""
  result.stdout.lines().map(line => copy line)
}

// Expects the command to fail in this way, and to leave the file "ada" as it was.
fn refuse(arguments: Str, exit_code: u8, message: Str) {
  before = read_file_bytes("ada")
  expect run_command(arguments) == CommandResult { exit_code, stderr: "fitting: {message}\n" }
  expect read_file_bytes("ada") == before
}

test "a saved record is shown under an older and a newer schema" with scenarios {
  with_tool(() => {
    succeed("save v2 ada waist=82.5 hem=0 'notes=ease = 2'")
    expect shown("v1 ada") == [
      "Saved under version 2, shown under version 1",
      "waist   82.5 cm",
      "sleeve  not taken",
      "#3      not recognized by this version (kept)",
      "#4      not recognized by this version (kept)",
    ]

    succeed("save v1 bo sleeve=0")
    expect shown("v2 bo") == [
      "Saved under version 1, shown under version 2",
      "waist   not taken",
      "sleeve  0 cm (checked, no change)",
      "hem     not taken",
      "notes   not taken",
    ]
  })
}

test "a save that's refused writes nothing" with scenarios {
  with_tool(() => {
    refuse("save v1 ada waist=80 hem=1", 1, "hem: this version of the schema has no such field")
    refuse("save v1 ada waist=-80", 1, "waist: a length can't be negative")
    refuse("save v1 ada waist", 2, "waist: expected NAME=VALUE")
    refuse("save v1 ada waist=80 waist=81", 2, "waist: the field is named twice")
    succeed("save v2 ada hem=1")
    refuse("save v1 ada waist=80", 1, "ada already exists. Use edit to change it")
  })
}

test "a bad schema, a missing record and a damaged one are told apart" with scenarios {
  with_tool(() => {
    write_file("bad", "version 1\n1 waist length ft")
    refuse("save bad ada", 2, "bad:2: a unit is mm, cm or in")
    refuse("save v9 ada", 2, "v9: no such file or folder")
    refuse("show v1 ada", 4, "ada: no such file or folder")
    write_file("ada", "")
    refuse("show v1 ada", 3, "ada is damaged: it doesn't begin as a fitting record does")
    write_file("ada", envelope.seal("nonsense"))
    refuse("show v1 ada", 3, "ada is damaged: its entries are malformed")
  })
}

test "an older version edits a newer record, and loses nothing" with scenarios {
  with_tool(() => {
    succeed("save v2 ada waist=82.5 hem=0 notes=cuffs")
    original = read_file_bytes("ada")
    succeed("edit v1 ada sleeve=-1.5 --clear waist")
    expect shown("v2 ada") == [
      "Saved under version 1, shown under version 2",
      "waist   not taken",
      "sleeve  -1.5 cm",
      "hem     0 cm (checked, no change)",
      `notes   "cuffs"`,
    ]

    succeed("edit v2 ada waist=82.5 --clear sleeve")
    expect read_file_bytes("ada") == original
  })
}

test "an edit that's refused changes nothing" with scenarios {
  with_tool(() => {
    refuse("edit v1 ada waist=80", 4, "ada: no such file or folder")
    write_file("other", "version 3\n2 sleeve text")
    succeed("save other ada sleeve=raglan")
    kept = "sleeve: it holds a value that this version doesn't recognize, and must keep"
    refuse("edit v1 ada waist=80 sleeve=0", 1, kept)
    refuse("edit v1 ada --clear sleeve", 1, kept)
    refuse("edit v1 ada --clear hem", 1, "hem: this version of the schema has no such field")
    refuse("edit v1 ada waist=80 --clear waist", 2, "waist: the field is named twice")
    refuse("edit v1 ada", 2, "edit needs a NAME=VALUE or a --clear NAME")
    write_file("ada", "FIT1")
    refuse("edit v1 ada waist=80", 3, "ada is damaged: it has been cut short or added to")
  })
}

test "a mistake in the command line changes nothing" with scenarios {
  with_tool(() => {
    succeed("save v1 ada waist=80")
    before = read_file_bytes("ada")
    result = run_command(each("", "edit v1", "edit v1 ada sleeve=0 --clear", "show v1 ada waist=1"))
    expect result.exit_code == 2 and result.stdout == "" and result.stderr != ""
    expect read_file_bytes("ada") == before
  })
}

test "a reader that goes away ends show quietly" with scenarios {
  with_tool(() => {
    succeed("save v1 ada")
    process = scenarios.start_command("show v1 ada")
    process.close_output()
    expect process.wait_for_exit(1m) == 141
  })
}

// ## Crashes, and commands that overlap

test "whatever cuts off an edit, the record is the old one or the new one" with scenarios {
  with_tool(() => {
    succeed("save v2 ada waist=82.5 hem=0 notes=cuffs")
    check_all_or_nothing("edit v1 ada sleeve=0 --clear waist", reads: ["show v2 ada"])
  })
}

test "whatever cuts off a first save, the record is whole or isn't there" with scenarios {
  with_tool(() => check_all_or_nothing("save v2 ada waist=82.5 hem=0", reads: ["show v2 ada"]))
}

table Overlapping | arguments: Str {
  old_edit        | "edit v1 ada sleeve=0 waist=80"
  new_edit        | "edit v2 ada hem=1 --clear waist"
  old_save        | "save v1 ada waist=70"
  new_save        | "save v2 ada notes=cuffs"
  show            | "show v2 ada"
}

test "two commands at once act as if one ran after the other" with scenarios {
  (first, second, exists) = (each(Overlapping.all), each(Overlapping.all), each(true, false))
  with_tool(() => {
    if exists { succeed("save v2 ada waist=82.5") }
    check_concurrent(first.arguments, second.arguments, reads: ["show v2 ada"])
  })
}

// ## A model of the shop

// Version 2 adds a field, version 3 drops the first one, and they list them in different orders.
table Computer | version: Int | schema: Str                                   | knows: List<Measurement> {
  oldest       | 1            | "7 sleeve adjustment cm\n2 hem adjustment cm" | [:sleeve, :hem]
  middle       | 2            | "2 hem adjustment cm\n5 cuff adjustment cm\n7 sleeve adjustment cm" | [:hem, :cuff, :sleeve]
  newest       | 3            | "5 cuff adjustment cm\n2 hem adjustment cm"   | [:cuff, :hem]
}

table Measurement | tag: Int {
  hem             | 2
  cuff            | 5
  sleeve          | 7
}

table Finding | option: Str | value: Str | words: Str {
  not_taken   | "--clear "  | ""         | "not taken"
  no_change   | ""          | "=0"       | "0 cm (checked, no change)"
  let_out     | ""          | "=1.50"    | "+1.5 cm"
  take_in     | ""          | "=-2"      | "-2 cm"
}

data Visit { computer: Computer, measurement: Measurement, finding: Finding }

fn expected_rows(computer: Computer, findings: Map<Measurement, Finding>) -> List<Text> {
  var rows = computer.knows.map(known => "{known.name} {findings[known].words}")
  for other in Measurement.all {
    if not computer.knows.has(other) and findings[other] != :not_taken {
      rows.push("#{other.tag} not recognized by this version (kept)")
    }
  }

  rows
}

test "every computer sees the latest finding, whichever made it" (visits: List<Visit>)
    with scenarios {
  with_tool(() => {
    for computer in Computer.all {
      write_file("./{computer.name}", "version {computer.version}\n{computer.schema}")
    }

    succeed("save oldest ada")
    var findings = Map.of(Measurement.all, measurement => (measurement, Finding.not_taken))
    var saved_under = 1
    for visit in visits {
      Visit { computer, measurement, finding } = visit
      command = "edit {computer.name} ada {finding.option}{measurement.name}{finding.value}"
      if computer.knows.has(measurement) {
        succeed(command)
        findings[measurement] = finding
        saved_under = computer.version
      } else {
        refuse(command, 1, "{measurement.name}: this version of the schema has no such field")
      }

      for reader in Computer.all {
        lines = shown("{reader.name} ada").map(line => line.words().list().join(" "))
        expect lines[0] == "Saved under version {saved_under}, shown under version {reader.version}"
        expect lines[1..] == expected_rows(reader, findings)
      }
    }
  })
}
