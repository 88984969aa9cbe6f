// What the tests in scenes/ share. They run the real main on a simulated machine, where the record
// is usually the file "ada".
import codec
import file_details
import server/scenarios {
  CommandResult, main_host, read_file, read_file_bytes, run_command, write_file,
}
import ./engine { Changes }
import ./history as histories
import ./inputs { parse_changes }
import ./record as records
import ./schemas

// ## The machine

// Every test starts with these schemas, in files of the same names, and none writes over them.
pub const v1 = "version 1\n1 waist length cm\n2 sleeve adjustment cm\n"

pub const v2 =
  "version 2\n1 waist length cm\n2 sleeve adjustment cm\n3 hem adjustment cm\n4 notes text"

// Another shop's schemas have the client's name, and change the waist's unit.
pub const suits1 = "version 1\n1 client text\n2 waist length cm\n3 sleeve adjustment cm\n"

pub const suits2 =
  "version 2\n1 client text\n2 waist length in\n3 sleeve adjustment cm\n4 hem adjustment cm\n"

// A copy makes fewer than this, as the tests that pause one at each of them check.
pub const max_file_operations = 25

pub fn with_tool(scene: fn()) {
  scenarios.run(
    main,
    autostart: false,
    files: [("v1", v1), ("v2", v2), ("suits1", suits1), ("suits2", suits2)],
    scene,
  )
}

// ## Running a command

pub fn succeed(arguments: Str) { expect run_command(arguments) == CommandResult {} }

// Expects the command to fail in this way, and to leave the file "ada" as it was.
pub fn refuse(arguments: Str, exit_code: u8, message: Str) {
  before = read_file_bytes("ada")
  expect run_command(arguments) == CommandResult { exit_code, stderr: "fitting: {message}\n" }
  expect read_file_bytes("ada") == before
}

pub fn restore_all_but(labels: Str, arguments: Str) {
  expect run_command(arguments) == CommandResult { stderr: "fitting: not put back: {labels}\n" }
}

// Expects exit 2 with no output, and a message, of which only a part is known.
pub fn refuse_as_mistake(arguments: Str, mentions: Str = "") {
  result = run_command(arguments)
  expect result.exit_code == 2 and result.stdout == ""
  expect result.stderr != "" and result.stderr.contains(mentions)
}

// Expects that no change to the disk is even tried.
pub fn without_writing<T>(commands: fn() -> T) -> T {
  changes_before = main_host().edit_disk(disk => disk.changes_tried)
  result = commands()
  expect main_host().edit_disk(disk => disk.changes_tried) == changes_before
  result
}

// Runs a command that only reads, and returns its lines.
pub fn printed(arguments: Str) -> List<Text> {
  result = without_writing(() => run_command(arguments))
  expect result.exit_code == 0 and result.stderr == ""
  result.stdout.lines().map(line => copy line)
}

pub fn shown(arguments: Str) -> List<Text> { printed("show {arguments}") }

// ## Its files

pub fn stored() -> histories.History {
  histories.decode(read_file_bytes("ada") else panic("it has been saved"))
}

pub fn dates() -> List<Text> {
  stored().written.filter_map(step => step.date.map(date => "{date}"))
}

pub fn chmod(path: Path, mode: Int) {
  main_host().run_function(() => file_details.chmod(path, mode))
}

pub fn mode_of(path: Path) -> Int? {
  main_host().run_function(() => file_details.metadata(path, follow: true)?.mode)
}

// ## The older program

// The older program's save or edit. It was just these calls, and it knew nothing of a history.
pub fn write_as_older(schema_file: Str, changes: Changes) {
  schema = schemas.parse(read_file(schema_file) else panic("the test wrote it"))
  var record = records.Record.new(schema.version)
  if read_file_bytes("ada") is some(file) { record = records.decode(file) }
  write_file("ada", records.encode(engine.changed(schema, record, changes)))
}

// Each is NAME=VALUE.
pub fn changes_of(values: [Text]) -> Changes { parse_changes(values, []) }

// Reads the bytes of a file that the older program really saved. Spaces are ignored.
pub fn file_from_hex(digits: Str) -> List<u8> {
  codec.from_hex(digits.replace(" ", "")) else panic("it's hex")
}
