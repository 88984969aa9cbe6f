// The command `fitting`. It reads the arguments, calls the storage engine and words its failures.
import cli
import file_changes
import io
import system
import time { Date }
import ./copies
import ./engine { Change }
import ./failures { Failure, bad_usage, refused }
import ./history as histories
import ./inputs {
  are_asked_for, check_record_name, date_or_today, load_schema, parse_changes, parse_names,
  parse_step, sets,
}
import ./report
import ./storage

// Nothing writes a file in any way but the atomic ones.
claim never uses files except [files.read, io.update, file_changes.Snapshot.replace_if_unchanged]

// Nor does a write get round the claims on these functions, as a new command's might.
claim never uses files except [
  files.read,
  storage.create,
  storage.update,
  storage.restore,
  copies.copy_record,
]

claim never uses files except [files.read, execute]

// Saves, edits and shows a tailor's fitting measurements.
type Command =
  // save a new record, from NAME=VALUE
  | save(schema: cli.File, record: cli.File, values: List<Text>, Dating)
  // set NAME=VALUE, or --clear NAME
  | change(schema: cli.File, record: cli.File, values: List<Text>, Editing)
  | show(schema: cli.File, record: cli.File, Showing)  // print a record
  | history(schema: cli.File, record: cli.File)        // print every step of a record
  // put the named fields, or all of them, back as step N left them
  | restore(schema: cli.File, record: cli.File, n: Text, names: List<Text>, Dating)
  | duplicate(record: cli.File, Copying)  // write a record to COPY, without its history

data Dating {
  date: Date?,  // the step's date, if it isn't today
}

data Editing {
  clear: List<Text>,  // mark this field as not taken
  date: Date?,        // the step's date, if it isn't today
}

data Showing {
  step: Text?,  // show the record as this step left it
}

data Copying {
  target: cli.File,
  replace: Bool,  // replace a different record at COPY, if it has no history
}

Command is cli.Cli { change as "edit", duplicate as "copy" }
Dating is cli.Cli { date as "--date YYYY-MM-DD" }

Editing is cli.Cli {
  clear as "--clear NAME"
  date as "--date YYYY-MM-DD"
}

Showing is cli.Cli { step as "--step N" }
Copying is cli.Cli { target as "COPY" }

fn main() -> u8 {
  // The command that was typed is run, and a failure never ends with the code for success.
  claim read_command called and execute.calls.size <= 1
  claim after read_command() returned command { execute(command) called }
  claim if result == 0 { execute never failed }
  claim if result == 0 { execute returned _ or cli.report returned 0 }

  command = read_command() catch e { return cli.report(e) }
  run(command) catch failure {
    return io.report(failure.outcome.exit_code, "fitting: {system.unquoted_line(failure.message)}")
  }

  0
}

fn read_command() -> Command {
  claim if succeeds {
    last cli.read<Command> returned command and command == result
  }

  claim if fails {
    cli.read<Command> failed or is_flag_repeated(flag: "--replace") returned true
  }

  command = cli.read<Command>("fitting", reject_repeats: true)

  // `reject_repeats` only covers the options that take a value.
  if is_flag_repeated("--replace") { fail cli.invalid("fitting", "--replace was given twice") }
  command
}

fn is_flag_repeated(flag: Str) -> Bool {
  arguments = Env.args()
  options_end = arguments.find_where(argument => argument == "--") else arguments.size
  arguments[..options_end].count(argument => argument == flag) > 1
}

fn run(command: Command) fails Failure {
  execute(command) catch e {
    (record, target) = (command.file_name(:record), command.file_name(:target))
    fail match e {
      Failure(failure) => failure
      engine.Refusal(refusal) => refused(explain(refusal))
      histories.NoSuchStep { step_count } =>
        refused("{record} has no such step. Its last is step {step_count}")
      storage.AlreadyExists(_) => refused("{record} already exists. Use edit to change it")
      copies.InTheWay(:different) => refused(
        "{target} holds a different record, which would be lost. "
          + "Copy to another name, or give --replace"
      )
      copies.InTheWay(:has_history) =>
        refused("{target} has a history, which would be lost. Copy to another name")
      storage.Damaged { role, damage } => Failure {
        outcome: :damaged,
        message: "{command.file_name(role)} is damaged: {damage.message}",
      }
      io.Error(error) => Failure { outcome: :io_failed, message: error.unquoted() }
    }
  }
}

// Returns the name as it was typed. Only `copy` has a target that isn't its record.
fn Command.file_name(self, role: storage.Role) -> Text {
  match self {
    :save(_, record, _, _) | :change(_, record, _, _) | :restore(_, record, _, _, _) =>
      record.text()
    :show(_, record, _) | :history(_, record) => record.text()
    :duplicate(record, options) => if role is :target {
      options.target.text()
    } else {
      record.text()
    }
  }
}

fn execute(command: Command) {
  // Storage gets just the file, the schema, the changes and the date that the command names.
  claim before storage.create(path, schema, changes, date) {
    command is :save(schema_file, file, values, options)
      and path == file.path()
      and (last load_schema(schema_file) returned loaded and identical(loaded, schema))
      and (last date_or_today(options.date) returned day and day == date)
      and are_asked_for(changes, values, [])
  }

  claim before storage.update(path, schema, changes, date) {
    command is :change(schema_file, file, values, options)
      and path == file.path()
      and (last load_schema(schema_file) returned loaded and identical(loaded, schema))
      and (last date_or_today(options.date) returned day and day == date)
      and are_asked_for(changes, values, options.clear)
  }

  claim before storage.restore(path, schema, step, named, date) {
    command is :restore(schema_file, file, typed, names, options)
      and path == file.path()
      and (last load_schema(schema_file) returned loaded and identical(loaded, schema))
      and (last date_or_today(options.date) returned day and day == date)
      and step == parse_step(typed)
      and every name: Text { named.has(name) == names.has(name) }
  }

  claim before copies.copy_record(from, to, may_replace) {
    command is :duplicate(file, options)
      and from == file.path()
      and to == options.target.path()
      and may_replace == options.replace
  }

  claim storage.create.calls.size
      + storage.update.calls.size
      + storage.restore.calls.size
      + copies.copy_record.calls.size
    <= 1

  // Leaving out the record is a mistake in the command line, whatever else is wrong.
  claim if lacks_record(command) {
    fails Failure { outcome: :bad_usage, .. } and io.update never called
  }

  // A measurement never ends up as a file's name, unless its field's name has a slash. A copy takes
  // no measurements.
  claim before io.update(_, _, _, _) {
    command is :duplicate(_, _)
      or ((command is :save(_, file, _, _) | :change(_, file, _, _) | :restore(_, file, _, _, _))
        and every name: Text, change: Change {
          if sets(file.text(), name, change) { name.has('/') }
        })
  }

  // A command that succeeds has done its job.
  claim if succeeds {
    match command {
      :save(_, _, _, _) => storage.create returned _
      :change(_, _, _, _) => storage.update returned _
      :restore(_, _, _, _, _) => storage.restore returned _
      :duplicate(_, _) => copies.copy_record returned _
      :show(schema_file, file, options) => any load_schema(source) returned schema {
        any storage.load(path) returned history {
          source == schema_file and path == file.path() and match options.step {
            none => io.printed() == report.text(schema, history.record).bytes
            some(typed) => history.at(parse_step(typed)) returns past
              and io.printed() == report.step_text(schema, past).bytes
          }
        }
      }
      :history(schema_file, file) => any load_schema(source) returned schema {
        any storage.load(path) returned history {
          source == schema_file
            and path == file.path()
            and io.printed() == report.history_text(schema, history.steps()).bytes
        }
      }
    }
  }

  // What a restore didn't put back is said once, and nothing is said otherwise.
  claim if succeeds and command is :restore(_, _, _, _, _) {
    last storage.restore returned tags
      and io.print_error.calls.size == (if tags.is_empty() { 0 } else { 1 })
  }

  claim before io.print_error(line) {
    last load_schema returned schema
      and last storage.restore returned tags
      and line == "fitting: not put back: {report.labels_text(schema, tags)}"
  }

  // It adds no refusal of its own, as for a record's version, unless the record is left out or an
  // edit names no field.
  claim if fails {
    lacks_record(command)
      or load_schema failed
      or parse_changes failed
      or date_or_today failed
      or parse_step failed
      or parse_names failed
      or histories.History.at failed
      or storage.create failed
      or storage.update failed
      or storage.restore failed
      or copies.copy_record failed
      or storage.load failed
      or io.with_stdout failed
      or (command is :change(_, _, values, options)
        and values.is_empty()
        and options.clear.is_empty())
  }

  if command is :save(_, record, _, _) | :change(_, record, _, _) | :restore(_, record, _, _, _) {
    check_record_name(record.text())
  }

  match command {
    :save(schema, record, values, options) => storage.create(
      record.path(),
      load_schema(schema),
      parse_changes(values, []),
      date_or_today(options.date),
    )
    :change(schema, record, values, options) => {
      changes = parse_changes(values, options.clear)
      if changes.is_empty() { fail bad_usage("edit needs a NAME=VALUE or a --clear NAME") }
      storage.update(record.path(), load_schema(schema), changes, date_or_today(options.date))
    }
    :restore(schema_file, record, step, names, options) => {
      (number, named) = (parse_step(step), parse_names(names))
      schema = load_schema(schema_file)
      not_put_back =
        storage.restore(record.path(), schema, number, named, date_or_today(options.date))
      if not not_put_back.is_empty() {
        io.print_error("fitting: not put back: {report.labels_text(schema, not_put_back)}")
      }
    }
    :duplicate(record, options) =>
      copies.copy_record(record.path(), options.target.path(), options.replace)
    :show(schema, record, options) => {
      text = if options.step is some(typed) {
        number = parse_step(typed)
        report.step_text(load_schema(schema), storage.load(record.path()).at(number))
      } else {
        report.text(load_schema(schema), storage.load(record.path()).record)
      }

      io.with_stdout(print => print(text))
    }
    :history(schema, record) => {
      text = report.history_text(load_schema(schema), storage.load(record.path()).steps())
      io.with_stdout(print => print(text))
    }
  }
}

// What a save, an edit or a restore has in the record's place has an = with no / before it.
spec fn lacks_record(command: Command) -> Bool {
  (:save(_, file, _, _) | :change(_, file, _, _) | :restore(_, file, _, _, _)) =
    command else return false
  argument = file.text().bytes
  any at in 0..argument.size { argument[at] == '=' and not argument[..at].has('/') }
}

fn explain(refusal: engine.Refusal) -> Text {
  reason = match refusal.reason {
    :no_such_field => "this version of the schema has no such field"
    :holds_unrecognized => "it holds a value that this version doesn't recognize, and must keep"
    :held_unrecognized => "at that step it held a value that this version doesn't recognize"
    :bad_value(bad) => bad.message
  }

  "{refusal.name}: {reason}"
}
