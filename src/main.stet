// The command `fitting`. It reads the command line, runs one of the commands and words its failure.
import cli
import file_changes
import io
import system
import ./commands {
  copy_record, edit_record, list_history, restore_record, save_record, show_record,
}
import ./copies
import ./engine { Change }
import ./failures { Failure, refused }
import ./history as histories
import ./inputs { check_record_name, sets }
import ./storage

// Nothing writes a file in any way but the atomic ones.
claim never uses files except [files.read, io.update, file_changes.Snapshot.replace_if_unchanged]

// Nor does a write get round the claims on these functions, as a new command's might.
claim never uses files except [
  files.read,
  storage.create,
  storage.update,
  storage.restore,
  copies.copy_record,
]

claim never uses files except [files.read, execute]

// Saves, edits and shows a tailor's fitting measurements.
type Command =
  | save(commands.Saving)        // save a new record, from NAME=VALUE
  | change(commands.Editing)     // set NAME=VALUE, or --clear NAME
  | show(commands.Showing)       // print a record
  | history(commands.Listing)    // print every step of a record
  | restore(commands.Restoring)  // put the named fields, or all of them, back as step N left them
  | duplicate(commands.Copying)  // write a record to COPY, without its history

// `edit` and `copy` are reserved words in Stet, so their cases need other names.
Command is cli.Cli { change as "edit", duplicate as "copy" }

fn main() -> u8 {
  // The command that was typed is run, and a failure never ends with the code for success.
  claim read_command called and execute.calls.size <= 1
  claim after read_command() returned command { execute(command) called }
  claim if result == 0 { execute never failed }
  claim if result == 0 { execute returned _ or cli.report returned 0 }

  command = read_command() catch e { return cli.report(e) }
  run(command) catch failure {
    return io.report(failure.outcome.exit_code, "fitting: {system.unquoted_line(failure.message)}")
  }

  0
}

fn read_command() -> Command {
  claim if succeeds {
    last cli.read<Command> returned command and command == result
  }

  claim if fails {
    cli.read<Command> failed or is_flag_repeated(flag: "--replace") returned true
  }

  command = cli.read<Command>("fitting", reject_repeats: true)

  // `reject_repeats` only covers the options that take a value.
  if is_flag_repeated("--replace") { fail cli.invalid("fitting", "--replace was given twice") }
  command
}

fn is_flag_repeated(flag: Str) -> Bool {
  arguments = Env.args()
  options_end = arguments.find_where(argument => argument == "--") else arguments.size
  arguments[..options_end].count(argument => argument == flag) > 1
}

fn run(command: Command) fails Failure {
  execute(command) catch e {
    (record, target) = (command.file_name(:record), command.file_name(:target))
    fail match e {
      Failure(failure) => failure
      engine.Refusal(refusal) => refused(explain(refusal))
      histories.NoSuchStep { step_count } =>
        refused("{record} has no such step. Its last is step {step_count}")
      storage.AlreadyExists(_) => refused("{record} already exists. Use edit to change it")
      copies.InTheWay(:different) => refused(
        "{target} holds a different record, which would be lost. "
          + "Copy to another name, or give --replace"
      )
      copies.InTheWay(:has_history) =>
        refused("{target} has a history, which would be lost. Copy to another name")
      storage.Damaged { role, damage } => Failure {
        outcome: :damaged,
        message: "{command.file_name(role)} is damaged: {damage.message}",
      }
      io.Error(error) => Failure { outcome: :io_failed, message: error.unquoted() }
    }
  }
}

// Returns the name as it was typed. Only `copy` has a target that isn't its record.
fn Command.file_name(self, role: storage.Role) -> Str {
  match self {
    :save(asked) => asked.record.text()
    :change(asked) => asked.record.text()
    :show(asked) => asked.record.text()
    :history(asked) => asked.record.text()
    :restore(asked) => asked.record.text()
    :duplicate(asked) => if role is :target { asked.target.text() } else { asked.record.text() }
  }
}

// Each command's own promises are in commands.stet. These are the ones that span them.
fn execute(command: Command) {
  // Only the command that was typed runs, and with just its arguments.
  claim before save_record(asked) { command == :save(asked) }
  claim before edit_record(asked) { command == :change(asked) }
  claim before show_record(asked) { command == :show(asked) }
  claim before list_history(asked) { command == :history(asked) }
  claim before restore_record(asked) { command == :restore(asked) }
  claim before copy_record(asked) { command == :duplicate(asked) }

  // Nothing else writes or prints, and nothing is written or printed twice.
  claim never uses files except [files.read, save_record, edit_record, restore_record, copy_record]
  claim never uses Stdout except [show_record, list_history]
  claim never uses io.print_error except [restore_record]
  claim show_record.calls.size + list_history.calls.size <= 1
  claim storage.create.calls.size
      + storage.update.calls.size
      + storage.restore.calls.size
      + copies.copy_record.calls.size
    <= 1

  // Leaving out the record is a mistake in the command line, whatever else is wrong. Otherwise
  // this ends as the command did.
  claim if lacks_record(command) {
    fails Failure { outcome: :bad_usage, .. } and io.update never called
  } else if succeeds {
    save_record returned _
      or edit_record returned _
      or show_record returned _
      or list_history returned _
      or restore_record returned _
      or copy_record returned _
  } else {
    save_record failed
      or edit_record failed
      or show_record failed
      or list_history failed
      or restore_record failed
      or copy_record failed
  }

  // A measurement never ends up as a file's name, unless its field's name has a slash. A copy takes
  // no measurements.
  claim before io.update(_, _, _, _) {
    command is :duplicate(_)
      or (written_record(command) is some(argument) and every name: Text, change: Change {
        if sets(argument, name, change) { name.has('/') }
      })
  }

  if command is :save(_) | :change(_) | :restore(_) {
    check_record_name(command.file_name(:record))
  }

  match command {
    :save(asked) => save_record(asked)
    :change(asked) => edit_record(asked)
    :show(asked) => show_record(asked)
    :history(asked) => list_history(asked)
    :restore(asked) => restore_record(asked)
    :duplicate(asked) => copy_record(asked)
  }
}

// What was typed in the record's place, if this command writes the record.
spec fn written_record(command: Command) -> [u8]? {
  match command {
    :save(asked) => asked.record.text().bytes
    :change(asked) => asked.record.text().bytes
    :restore(asked) => asked.record.text().bytes
    :show(_) | :history(_) | :duplicate(_) => none
  }
}

// The record that's to be written has an = with no / before it.
spec fn lacks_record(command: Command) -> Bool {
  argument = written_record(command) else return false
  any at in 0..argument.size { argument[at] == '=' and not argument[..at].has('/') }
}

fn explain(refusal: engine.Refusal) -> Text {
  reason = match refusal.reason {
    :no_such_field => "this version of the schema has no such field"
    :holds_unrecognized => "it holds a value that this version doesn't recognize, and must keep"
    :held_unrecognized => "at that step it held a value that this version doesn't recognize"
    :bad_value(bad) => bad.message
  }

  "{refusal.name}: {reason}"
}
