// Who can read a copy, and files that can't be written.
import file_details
import io
import sim
import server/scenarios { main_host, run_command }
import ../main { chmod, max_file_operations, mode_of, refuse, shown, succeed, with_tool }

fn modes_in_outbox() -> List<Int> {
  names = main_host().run_function(() => io.list_names("outbox"))
  names.filter_map(name => mode_of("outbox/{name}"))
}

test "a private record's copy is private" with scenarios {
  with_tool(() => {
    succeed("save v2 ada notes=secret")
    chmod("ada", 0o600)
    succeed("copy ada new")
    expect mode_of("new") == 0o600
    expect shown("v2 new") == shown("v2 ada")
  })
}

test "a new copy is private unless everyone can read the record" with scenarios {
  (group, others) = (each(0, 2, 4, 7), each(0, 3, 4, 6))
  names = each("ada new", "ada new --replace", "to_ada new", "ada to_new")
  with_tool(() => {
    succeed("save v2 ada notes=secret")
    chmod("ada", 0o600 + 8 * group + others)
    main_host().run_function(() => {
      file_details.make_symlink("ada", "to_ada")
      file_details.make_symlink("new", "to_new")
    })

    succeed("copy {names}")
    expect mode_of("new") == if group >= 4 and others >= 4 { 0o644 } else { 0o600 }
  })
}

test "a copy that's there already keeps its mode" with scenarios {
  (record_mode, copy_mode) = (each(0o600, 0o644), each(0o600, 0o640, 0o666))
  with_tool(() => {
    succeed("save v2 ada notes=secret")
    succeed("copy ada workshop")
    chmod("ada", record_mode)
    chmod("workshop", copy_mode)
    succeed("copy ada workshop")
    expect mode_of("workshop") == copy_mode
    succeed("edit v2 ada hem=1")
    succeed("copy ada workshop --replace")
    expect mode_of("workshop") == copy_mode
  })
}

test "a save or a copy can't be repeated on a file that's read-only" with scenarios {
  command = each("save v1 ada waist=80", "copy bo ada")
  with_tool(() => {
    succeed("save v1 bo waist=80")
    succeed(command)
    chmod("ada", 0o444)
    refuse(command, 4, "ada: access is denied")
  })
}

test "wherever a private copy is killed, it leaves only private files" with scenarios {
  operation = each(1..=max_file_operations)
  with_tool(() => {
    succeed("save v2 ada notes=secret")
    chmod("ada", 0o640)
    main_host().run_function(() => io.make_folders("outbox"))
    (_, killed) = sim.pause_at_file_operation(
      operation,
      1s,
      () => run_command("copy ada outbox/ada"),
      _ => main_host().kill(),
    )

    if operation == max_file_operations { expect killed is none }
    expect modes_in_outbox().all(mode => mode == 0o600)
    succeed("copy ada outbox/ada")
    expect modes_in_outbox() == [0o600]
  })
}

test "a private copy stays private if the last one is removed meanwhile" with scenarios {
  operation = each(1..=max_file_operations)
  with_tool(() => {
    succeed("save v2 ada notes=secret")
    chmod("ada", 0o600)
    succeed("copy ada workshop")
    succeed("edit v2 ada hem=1")
    (_, removed) = sim.pause_at_file_operation(
      operation,
      1s,
      () => run_command("copy ada workshop --replace"),
      _ => scenarios.remove_file("workshop"),
    )

    if operation == max_file_operations { expect removed is none }
    succeed("copy ada workshop")
    expect mode_of("workshop") == 0o600
  })
}

test "a copy stops if it learns too late that its new file has to be private" with scenarios {
  is_there = each(true, false)
  with_tool(() => {
    succeed("save v2 ada notes=secret")
    var exit_codes = List<Int>()
    for operation in 1..=max_file_operations {
      chmod("ada", if is_there { 0o600 } else { 0o644 })
      if is_there { succeed("copy ada workshop{operation}") }
      (result, _) = sim.pause_at_file_operation(
        operation,
        1s,
        () => run_command("copy ada workshop{operation}"),
        _ => if is_there {
          scenarios.remove_file("workshop{operation}")
        } else {
          chmod("ada", 0o600)
        },
      )

      exit_codes.push_unique(result.exit_code)
      if result.exit_code == 4 { expect mode_of("./workshop{operation}") is none }
    }

    expect exit_codes.sorted() == [0, 4]
  })
}
