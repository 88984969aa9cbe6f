// Records that are shared with computers that aren't updated yet.
import server/scenarios { write_file }
import ../engine
import ../main {
  changes_of, printed, restore_all_but, shown, stored, succeed, with_tool, write_as_older,
}

test "a field can have any tag, even the one that holds the history" with scenarios {
  tag = each(0, 4_051_113_060, 4_051_113_061, 4_294_967_295)
  with_tool(() => {
    write_file("odd", "version 3\n{tag} cuff adjustment cm")
    succeed("save v1 ada --date 2027-01-01")
    expect shown("odd ada")[1..] == ["cuff  not taken"]
    succeed("edit odd ada cuff=0 --date 2027-01-02")
    write_as_older("odd", changes_of(["cuff=1"]))
    succeed("edit odd ada --clear cuff --date 2027-01-03")
    succeed("edit v1 ada waist=71 --date 2027-01-04")
    write_as_older("odd", changes_of(["cuff=2"]))
    restore_all_but("#1", "restore odd ada 2 --date 2027-01-05")
    expect printed("history odd ada") == [
      "Step 1, 2027-01-01",
      "Step 2, 2027-01-02",
      "  cuff  not taken -> 0 cm (checked, no change)",
      "Step 3, no date",
      "  cuff  0 cm (checked, no change) -> +1 cm",
      "Step 4, 2027-01-03",
      "  cuff  +1 cm -> not taken",
      "Step 5, 2027-01-04",
      "  #1  not taken -> not recognized by this version (kept)",
      "Step 6, no date",
      "  cuff  not taken -> +2 cm",
      "Step 7, 2027-01-05",
      "  cuff  +2 cm -> 0 cm (checked, no change)",
    ]
  })
}

test "an edit that changes nothing frees the history's tag for the older program" with scenarios {
  with_tool(() => {
    write_file("odd", "version 3\n4051113061 cuff adjustment cm")
    succeed("save v1 ada")
    changes = changes_of(["cuff=1"])
    expect write_as_older("odd", changes) fails engine.Refusal { reason: :holds_unrecognized, .. }
    succeed("edit odd ada --clear cuff")
    write_as_older("odd", changes)
    expect stored().steps().size == 2
  })
}
