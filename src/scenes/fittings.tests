// A record's steps: their dates, looking back at them, and going back to one.
import time
import server/scenarios { read_file_bytes, run_command, write_file }
import ../main {
  dates, file_from_hex, printed, refuse, refuse_as_mistake, restore_all_but, shown, succeed, suits2,
  with_tool,
}

// ## Dates

test "a step has the date that's given, in any order" with scenarios {
  with_tool(() => {
    succeed("save v1 ada waist=80 --date 2028-02-29")
    succeed("edit v1 ada waist=80.0 --clear sleeve --date 2027-01-01")
    succeed("edit --date=9999-12-31 v1 ada waist=81")
    succeed("edit v2 ada --clear waist --date 0001-01-01")
    expect dates() == ["2028-02-29", "9999-12-31", "0001-01-01"]
  })
}

test "a bad date is a mistake in the command line" with scenarios {
  date = each("2027-02-29", "2027-13-01", "2027-1-5", "27-01-05", "2027-01-05T10:00", "today", "''")
  with_tool(() => {
    succeed("save v1 ada waist=80")
    before = read_file_bytes("ada")
    for command in [
      "save v1 bo",
      "save v1 ada waist=80",
      "edit v1 ada waist=81",
      "restore v1 ada 1",
    ] {
      refuse_as_mistake("{command} --date {date}", mentions: "--date")
    }

    expect read_file_bytes("ada") == before and read_file_bytes("bo") is none
  })
}

test "a step's date is today's in this computer's time zone" with scenarios {
  with_tool(() => {
    // These two are a whole day apart, so at any time at least one of them differs from UTC.
    succeed("TZ=EAST-13 save v1 ada waist=80")
    succeed("TZ=WEST+11 edit v1 ada waist=81")
    expect dates() == ["{time.date(Clock.now() + 13h)}", "{time.date(Clock.now() - 11h)}"]

    unknown = "this computer's time zone is unknown. Correct TZ, or give a --date"
    refuse("TZ=Nowhere/Land edit v1 ada waist=82", 2, unknown)
    succeed("TZ=Nowhere/Land edit v1 ada waist=82 --date 2027-01-05")
  })
}

// ## Looking back

test "history has a row for a tag that the schema lacks" with scenarios {
  with_tool(() => {
    refuse("history suits1 bo", 4, "bo: no such file or folder")
    succeed("save suits2 bo hem=-1.5 waist=32.5 --date 2028-02-29")
    expect printed("history suits1 bo") == [
      "Step 1, 2028-02-29",
      "  waist  not taken -> 32.5 in",
      "  #4     not taken -> not recognized by this version (kept)",
    ]
  })
}

test "a record is shown as each step left it" with scenarios {
  with_tool(() => {
    succeed("save v2 ada waist=71 hem=0 --date 2027-01-05")
    succeed("edit v2 ada sleeve=0 --clear hem --date 2026-12-30")
    expect shown("v1 ada --step 1") == [
      "Step 1 of 2, 2027-01-05, shown under version 1",
      "waist   71 cm",
      "sleeve  not taken",
      "#3      not recognized by this version (kept)",
    ]

    expect shown("--step=2 v1 ada") == [
      "Step 2 of 2, 2026-12-30, shown under version 1",
      "waist   71 cm",
      "sleeve  0 cm (checked, no change)",
    ]
  })
}

test "a step that isn't there is told apart from one that isn't a number" with scenarios {
  with_tool(() => {
    succeed("save v1 ada waist=71")
    succeed("edit v1 ada waist=17")
    command = each("show v1 ada --step", "restore v1 ada")
    for number in ["0", "3", "-1", "99999999999999999999", "-99999999999999999999"] {
      refuse("{command} {number}", 1, "ada has no such step. Its last is step 2")
    }

    for word in ["last", "1.5", "1e0", "+", "2x", "+-1", "1_0"] {
      refuse("{command} {word}", 2, "{word}: expected a step's number")
    }

    expect run_command("{command} ''").exit_code == 2
  })
}

// ## Going back

test "a slip is put right in a record that the older program saved" with scenarios {
  with_tool(() => {
    saved = "46495431 000000000000004d 311f3b7e 00000002 0000000000000003"
      + " 00000001 0000000000000009 54416461204b696e67"
      + " 00000002 000000000000000a 4c69000000000004630c"
      + " 00000004 000000000000000a 41630000000000002710"
    write_file("ada", file_from_hex(saved))
    succeed("edit suits1 ada sleeve=0 waist=17 --date 2027-01-05")
    succeed("edit suits2 ada hem=0 sleeve=0 --clear client --date 2026-12-30")
    restore_all_but("#4", "restore suits1 ada 1 --date 2027-01-06")
    succeed("restore suits2 ada 1 waist sleeve --date 2027-01-07")
    expect printed("history suits2 ada") == [
      "Step 1, no date",
      `  client  not taken -> "Ada King"`,
      "  waist   not taken -> 28.75 in",
      "  hem     not taken -> +1 cm",
      "Step 2, 2027-01-05",
      "  waist   28.75 in -> 17 cm",
      "  sleeve  not taken -> 0 cm (checked, no change)",
      "Step 3, 2026-12-30",
      `  client  "Ada King" -> not taken`,
      "  hem     +1 cm -> 0 cm (checked, no change)",
      "Step 4, 2027-01-06",
      `  client  not taken -> "Ada King"`,
      "  waist   17 cm -> 28.75 in",
      "  sleeve  0 cm (checked, no change) -> not taken",
    ]

    expect shown("suits1 ada --step 3") == [
      "Step 3 of 4, 2026-12-30, shown under version 1",
      "client  not taken",
      "waist   17 cm",
      "sleeve  0 cm (checked, no change)",
      "#4      not recognized by this version (kept)",
    ]
  })
}

test "restore passes over a value that isn't recognized, and refuses it by name" with scenarios {
  with_tool(() => {
    refuse("restore v1 ada 1", 4, "ada: no such file or folder")
    write_file("other", "version 3\n1 waist length in\n2 sleeve text\n3 hem text")
    succeed("save other ada waist=28 sleeve=raglan")
    succeed("edit other ada waist=29 hem=cuffed --clear sleeve")
    held = "sleeve: at that step it held a value that this version doesn't recognize"
    refuse("restore v2 ada 1 waist sleeve", 1, held)
    holds = "hem: it holds a value that this version doesn't recognize, and must keep"
    refuse("restore v2 ada 1 waist hem", 1, holds)
    refuse("restore v1 ada 1 waist hem", 1, "hem: this version of the schema has no such field")
    refuse("restore v2 ada 1 waist waist", 2, "waist: the field is named twice")
    restore_all_but("sleeve, hem", "restore v2 ada 1")
    expect shown("other ada") == [
      "Saved under version 2, shown under version 3",
      "waist   28 in",
      "sleeve  not taken",
      `hem     "cuffed"`,
    ]
  })
}

test "a restore with no names lists what it didn't put back" with scenarios {
  with_tool(() => {
    write_file("with_notes", "{suits2}5 notes text")
    succeed("save with_notes ada client=Ada waist=28 hem=1 notes=secret --date 2027-01-04")
    succeed("edit with_notes ada waist=30 sleeve=0 hem=2 --clear notes --date 2027-01-05")
    restore_all_but("#4, #5", "restore suits1 ada 1 --date 2027-01-06")
    restore_all_but("#4, #5", "restore suits1 ada 1 --date 2027-01-07")  // This one adds no step.
    expect dates() == ["2027-01-04", "2027-01-05", "2027-01-06"]

    succeed("restore suits1 ada 1 waist")
    succeed("restore suits1 ada 2")
    succeed("restore with_notes ada 1")
  })
}
