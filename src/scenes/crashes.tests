// Commands that are cut off, and commands that overlap.
import sim
import server/scenarios { check_all_or_nothing, check_concurrent, run_command }
import ../main { chmod, max_file_operations, mode_of, shown, succeed, with_tool, write_as_older }

const looks: List<Text> = ["show v2 ada", "history v2 ada"]

table Overlapping | arguments: Str {
  old_edit        | "edit v1 ada sleeve=0 waist=80"
  new_edit        | "edit v2 ada hem=1 --clear waist"
  old_save        | "save v1 ada waist=70"
  new_save        | "save v2 ada notes=cuffs"
  restore         | "restore v2 ada 1"
  show            | "show v2 ada"
}

test "whatever cuts off an edit, the record is the old one or the new one" with scenarios {
  with_tool(() => {
    succeed("save v2 ada waist=82.5 hem=0 notes=cuffs")
    check_all_or_nothing("edit v1 ada sleeve=0 --clear waist", reads: looks)
  })
}

test "whatever cuts off a restore, the record is the old one or the new one" with scenarios {
  with_tool(() => {
    succeed("save v2 ada waist=82.5 hem=0")
    succeed("edit v1 ada sleeve=0 --clear waist")
    check_all_or_nothing("restore v1 ada 1", reads: looks)
  })
}

test "whatever cuts off a first save, the record is whole or isn't there" with scenarios {
  with_tool(() => check_all_or_nothing("save v2 ada waist=82.5 hem=0", reads: looks))
}

test "whatever cuts off a copy, the file is as it was or is the whole new copy" with scenarios {
  (exists, mode) = (each(true, false), each(0o644, 0o600))
  with_tool(() => {
    succeed("save v2 bo waist=82.5 hem=0 notes=cuffs")
    chmod("bo", mode)
    if exists { succeed("copy bo ada") }
    succeed("edit v1 bo sleeve=0 --clear waist")
    check_all_or_nothing(if exists { "copy bo ada --replace" } else { "copy bo ada" }, reads: looks)
  })
}

test "two commands at once act as if one ran after the other" with scenarios {
  (first, second, exists) = (each(Overlapping.all), each(Overlapping.all), each(true, false))
  with_tool(() => {
    if exists { succeed("save v2 ada waist=82.5") }
    check_concurrent(first.arguments, second.arguments, reads: looks)
  })
}

test "a copy loses nothing that another command writes to its file meanwhile" with scenarios {
  copying = "copy {each("bo", "ada")} ada {each("", "--replace")}"
  (other, exists) = each(
    ("save v1 ada waist=70", false),
    ("edit v1 ada sleeve=0", true),
    ("copy cy ada --replace", true),
  )

  is_first = each(true, false)
  with_tool(() => {
    succeed("save v2 bo hem=0")
    succeed("save v2 cy hem=1")
    if exists { write_as_older("v1", Map()) }
    (first, second) = if is_first { (copying[..], other) } else { (other, copying[..]) }
    check_concurrent(first, second, reads: looks)
  })
}

test "the same private copy can be made twice at once" with scenarios {
  with_tool(() => {
    succeed("save v2 bo hem=0")
    chmod("bo", 0o600)
    check_concurrent("copy bo ada", "copy bo ada", reads: looks)
  })
}

test "of two commands that race to make a file, the loser changes nothing" with scenarios {
  other = each("copy cy ada", "copy private ada", "save v2 ada hem=1")
  (mode, operation) = (each(0o644, 0o600), each(1..=max_file_operations))
  with_tool(() => {
    succeed("save v2 bo hem=2")
    succeed("save v2 cy hem=1")
    succeed("save v2 private hem=1")
    chmod("bo", mode)
    chmod("private", 0o600)
    (first, meanwhile) = sim.pause_at_file_operation(
      operation,
      1s,
      () => run_command("copy bo ada"),
      _ => run_command(other),
    )

    if operation == max_file_operations { expect meanwhile is none }
    second = meanwhile else run_command(other)
    expect (first.exit_code, second.exit_code) is (0, 1) | (1, 0)
    expect shown("v2 ada")[3] == "hem     +{if first.exit_code == 0 { 2 } else { 1 }} cm"
    if first.exit_code == 0 { expect mode_of("ada") == mode }
  })
}
