// What a copy holds, and what it may replace.
import io
import server/scenarios { main_host, read_file, read_file_bytes, write_file }
import ../main {
  changes_of, chmod, file_from_hex, printed, refuse, refuse_as_mistake, shown, succeed, suits1,
  suits2, v1, v2, with_tool, write_as_older,
}

const is_different =
  "holds a different record, which would be lost. Copy to another name, or give --replace"

fn stat_of_ada() -> io.Stat? { main_host().run_function(() => io.stat("ada")) }

test "a copy has the values as they stand, and can take the last copy's place" with scenarios {
  with_tool(() => {
    write_file("coats1", "{suits1}4 notes text")
    write_file("coats2", suits2.replace("4 hem", "4 notes text\n5 hem"))
    succeed(
      "save coats2 ada 'client=Ada King' waist=28.75 'notes=slow to pay' hem=0 --date 2027-01-04"
    )
    succeed("edit coats1 ada waist=74 --clear notes --date 2027-01-05")
    before = read_file_bytes("ada")
    succeed("copy ada order=17")
    expect read_file_bytes("ada") == before
    expect read_file_bytes("order=17") is some(file) and not file.contains("slow to pay")
    expect printed("history coats2 order=17") == [
      "Step 1, no date",
      `  client  not taken -> "Ada King"`,
      "  waist   not taken -> 74 cm",
      "  hem     not taken -> 0 cm (checked, no change)",
    ]

    succeed("edit coats1 ada sleeve=-1.5 --clear waist --date 2027-01-06")
    refuse("copy ada order=17", 1, "order=17 {is_different}")
    expect shown("coats2 order=17")[2..4] == ["waist   74 cm", "sleeve  not taken"]
    succeed("copy ada order=17 --replace")
    expect shown("coats2 order=17") == [
      "Saved under version 1, shown under version 2",
      `client  "Ada King"`,
      "waist   not taken",
      "sleeve  -1.5 cm",
      "notes   not taken",
      "hem     0 cm (checked, no change)",
    ]
  })
}

test "a copy is the older program's file, wherever the history was kept" with scenarios {
  tag = each(0, 4_051_113_060, 4_051_113_061, 4_294_967_295)
  with_tool(() => {
    write_file("odd", "version 3\n1 waist length cm\n{tag} cuff adjustment cm")
    write_as_older("odd", changes_of(["cuff=0"]))
    succeed("save v1 ./year=2027 waist=71")
    succeed("edit odd ./year=2027 cuff=0 --clear waist")
    succeed("TZ=Nowhere/Land copy year=2027 workshop")  // It needs no date.
    expect read_file_bytes("workshop") == read_file_bytes("ada")
  })
}

test "a copy that fails names the file at fault, and writes nothing" with scenarios {
  (exists, mode) = (each(true, false), each(0o644, 0o600))
  with_tool(() => {
    succeed("save v1 bo waist=71")
    if exists { succeed("copy bo ada") }
    write_file("torn.fit", "FIT1")
    chmod("bo", mode)
    chmod("torn.fit", mode)
    refuse("copy torn.fit outbox/ada", 4, "outbox/ada: no such file or folder")
    refuse("copy torn.fit ada", 3, "torn.fit is damaged: it has been cut short or added to")
    refuse("copy gone.fit ada", 4, "gone.fit: no such file or folder")
    refuse("copy bo outbox/ada", 4, "outbox/ada: no such file or folder")
    refuse("copy bo v1", 3, "v1 is damaged: it doesn't begin as a fitting record does")
    expect read_file("v1") == v1
  })
}

test "copy takes two names, and no schema or date" with scenarios {
  arguments = each("", "ada", "ada bo cy", "v1 ada bo", "ada bo --date 2027-01-05")
  with_tool(() => {
    succeed("save v1 ada waist=71")
    refuse_as_mistake("copy {arguments}")
    expect read_file_bytes("bo") is none
  })
}

test "a copy never takes the place of a history, even an edited copy's" with scenarios {
  lost = "has a history, which would be lost. Copy to another name"
  command = each("copy", "copy --replace")
  with_tool(() => {
    succeed("save v1 bo waist=71")
    succeed("{command} bo ada")
    succeed("{command} ada ada")
    refuse("{command} ada bo", 1, "bo {lost}")
    succeed("edit v1 ada waist=72 --date 2027-01-05")
    refuse("{command} bo ada", 1, "ada {lost}")
    refuse("{command} ada ./ada", 1, "./ada {lost}")
    expect printed("history v1 ada") == [
      "Step 1, no date",
      "  waist  not taken -> 71 cm",
      "Step 2, 2027-01-05",
      "  waist  71 cm -> 72 cm",
    ]
  })
}

test "a copy doesn't wipe out a record that the older program saved" with scenarios {
  with_tool(() => {
    saved = "46495431 0000000000000036 7c2c4807 00000001 0000000000000002"
      + " 00000001 0000000000000008 54426f204368656e"
      + " 00000002 000000000000000a 4c6300000000000b0068"
    bo = file_from_hex(saved)
    write_file("bo", bo)
    succeed("save v2 ada waist=28 hem=1 notes=secret")
    refuse("copy ada bo", 1, "bo {is_different}")
    expect read_file_bytes("bo") == bo
    succeed("copy ada bo --replace")
    expect shown("v2 bo") == shown("v2 ada")
  })
}

test "a copy leaves a record that's there, and succeeds only if it's that very copy"
    with scenarios {
  // Each of these differs from another in just its version, a unit, an amount or one more value.
  records_at_hand: [(Str, List<Text>)] = [
    ("v1", []),
    ("v2", []),
    ("v2", ["hem=0"]),
    ("inches", ["hem=0"]),
    ("v2", ["hem=1"]),
    ("v2", ["hem=1", "notes=cuffs"]),
  ]

  (source, target) = (each(records_at_hand), each(records_at_hand))
  with_tool(() => {
    write_file("inches", v2.replace("cm", "in"))
    succeed("save {source.0} bo {source.1.join(" ")}")
    write_as_older(target.0, changes_of(target.1))
    before = stat_of_ada()
    if source == target {
      succeed("copy bo ada")
    } else {
      refuse("copy bo ada", 1, "ada {is_different}")
    }

    expect stat_of_ada() == before
  })
}
