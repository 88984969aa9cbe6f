// Saving, editing and showing a record.
import server/scenarios { read_file, read_file_bytes, write_file }
import ../main { refuse, refuse_as_mistake, shown, stored, succeed, suits1, with_tool }

test "a saved record is shown under an older and a newer schema" with scenarios {
  with_tool(() => {
    succeed("save v2 ada waist=82.5 hem=0 'notes=ease = 2'")
    expect shown("v1 ada") == [
      "Saved under version 2, shown under version 1",
      "waist   82.5 cm",
      "sleeve  not taken",
      "#3      not recognized by this version (kept)",
      "#4      not recognized by this version (kept)",
    ]

    succeed("save v1 bo sleeve=0")
    expect shown("v2 bo") == [
      "Saved under version 1, shown under version 2",
      "waist   not taken",
      "sleeve  0 cm (checked, no change)",
      "hem     not taken",
      "notes   not taken",
    ]
  })
}

test "a repeated save and a run of refusals leave every byte as it was" with scenarios {
  with_tool(() => {
    later =
      "# Suits\r\nversion 3\r\n2 girth length in  # was waist\r\n3 sleeve text\r\n1 client text\r\n"
    write_file("suits3", later)
    succeed(`save suits1 ada 'client=Ada "A" King' waist=71.50 sleeve=-0 --date 2027-01-04`)
    saved = read_file_bytes("ada")
    succeed(`save suits1 ada sleeve=0 waist=71.5 'client=Ada "A" King' --date 2027-02-01`)
    expect read_file_bytes("ada") == saved

    kept = "sleeve: it holds a value that this version doesn't recognize, and must keep"
    refuse("edit suits3 ada girth=28 --clear sleeve --date 2027-02-02", 1, kept)
    no_record = "suits1 is damaged: it doesn't begin as a fitting record does"
    refuse("copy ada suits1 --replace", 3, no_record)
    expect read_file("suits1") == suits1
    too_fine = "sleeve: expected a number with at most four decimal places, such as 82.5"
    refuse("edit suits1 ada waist=70 sleeve=0.00001 --date 2027-02-03", 1, too_fine)
    refuse("restore suits1 ada 2 --date 2027-02-04", 1, "ada has no such step. Its last is step 1")
    expect shown("suits3 ada --step 1") == [
      "Step 1 of 1, 2027-01-04, shown under version 3",
      "girth   71.5 cm",
      "sleeve  not recognized by this version (kept)",
      `client  "Ada \"A\" King"`,
    ]
  })
}

test "a schema that gives a tag twice is refused at that line" with scenarios {
  with_tool(() => {
    write_file("twice", "version 1\n2 waist length cm\n2 hip length cm\n")
    refuse_as_mistake("save twice bo waist=80 --date 2027-01-04", mentions: "twice:3:")
    expect read_file_bytes("bo") is none
  })
}

test "a save that's refused writes nothing" with scenarios {
  with_tool(() => {
    refuse("save v1 ada waist=80 hem=1", 1, "hem: this version of the schema has no such field")
    refuse("save v1 ada waist=-80", 1, "waist: a length can't be negative")
    refuse("save v1 ada waist", 2, "waist: expected NAME=VALUE")
    refuse("save v1 ada waist=80 waist=81", 2, "waist: the field is named twice")
    succeed("save v2 ada hem=1")
    refuse("save v1 ada waist=80", 1, "ada already exists. Use edit to change it")
  })
}

test "an older version edits a newer record, and loses nothing" with scenarios {
  with_tool(() => {
    succeed("save v2 ada waist=82.5 hem=0 notes=cuffs")
    original = stored().record
    succeed("edit v1 ada sleeve=-1.5 --clear waist")
    expect shown("v2 ada") == [
      "Saved under version 1, shown under version 2",
      "waist   not taken",
      "sleeve  -1.5 cm",
      "hem     0 cm (checked, no change)",
      `notes   "cuffs"`,
    ]

    succeed("edit v2 ada waist=82.5 --clear sleeve")
    expect stored().record == original
  })
}

test "any version can show and edit what any other saved" (writer: u32, reader: u32)
    with scenarios {
  with_tool(() => {
    write_file("writer", "version {writer}\n1 hem adjustment cm")
    write_file("reader", "version {reader}\n2 cuff adjustment cm")
    succeed("save writer ada hem=0")
    expect shown("reader ada")[0] == "Saved under version {writer}, shown under version {reader}"
    succeed("edit reader ada cuff=1")
    expect shown("writer ada") == [
      "Saved under version {reader}, shown under version {writer}",
      "hem  0 cm (checked, no change)",
      "#2   not recognized by this version (kept)",
    ]
  })
}

test "an edit that's refused changes nothing" with scenarios {
  with_tool(() => {
    refuse("edit v1 ada waist=80", 4, "ada: no such file or folder")
    write_file("other", "version 3\n2 sleeve text")
    succeed("save other ada sleeve=raglan")
    kept = "sleeve: it holds a value that this version doesn't recognize, and must keep"
    refuse("edit v1 ada waist=80 sleeve=0", 1, kept)
    refuse("edit v1 ada --clear sleeve", 1, kept)
    refuse("edit v1 ada --clear hem", 1, "hem: this version of the schema has no such field")
    refuse("edit v1 ada waist=80 --clear waist", 2, "waist: the field is named twice")
    refuse("edit v1 ada", 2, "edit needs a NAME=VALUE or a --clear NAME")
    write_file("ada", "FIT1")
    refuse("edit v1 ada waist=80", 3, "ada is damaged: it has been cut short or added to")
  })
}

test "a reader that goes away ends show quietly" with scenarios {
  with_tool(() => {
    succeed("save v1 ada")
    process = scenarios.start_command("show v1 ada")
    process.close_output()
    expect process.wait_for_exit(1m) == 141
  })
}
