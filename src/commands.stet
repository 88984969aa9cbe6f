// The six commands, each with its arguments, its promises and its code. A comment beside an option
// is its line in the help.
import cli
import io
import time { Date }
import ./copies
import ./failures { bad_usage }
import ./history as histories
import ./inputs {
  are_asked_for, date_or_today, load_schema, parse_changes, parse_names, parse_step,
}
import ./report
import ./schemas { Schema }
import ./storage

// ## save

pub data Saving {
  schema: cli.File,
  record: cli.File,
  values: List<Text>,
  date: Date?,  // the step's date, if it isn't today
}

pub Saving is cli.Cli {
  schema as "SCHEMA", record as "RECORD", values as "VALUES", date as "--date YYYY-MM-DD"
}

pub fn save_record(asked: Saving) {
  claim never uses files except [files.read, storage.create]
  claim before storage.create(path, schema, changes, date) {
    are_as_typed(path, schema, date, asked.record, asked.schema, asked.date)
      and are_asked_for(changes, asked.values, [])
  }

  claim if succeeds { storage.create returned _ }
  claim if fails { was_input_refused() or storage.create failed }

  schema = load_schema(asked.schema)
  changes = parse_changes(asked.values, [])
  storage.create(asked.record.path(), schema, changes, date_or_today(asked.date))
}

// ## edit

pub data Editing {
  schema: cli.File,
  record: cli.File,
  values: List<Text>,
  clear: List<Text>,  // mark this field as not taken
  date: Date?,        // the step's date, if it isn't today
}

pub Editing is cli.Cli {
  schema as "SCHEMA",
  record as "RECORD",
  values as "VALUES",
  clear as "--clear NAME",
  date as "--date YYYY-MM-DD"
}

pub fn edit_record(asked: Editing) {
  claim never uses files except [files.read, storage.update]
  claim before storage.update(path, schema, changes, date) {
    are_as_typed(path, schema, date, asked.record, asked.schema, asked.date)
      and are_asked_for(changes, asked.values, asked.clear)
  }

  claim if succeeds { storage.update returned _ }
  claim if fails {
    was_input_refused()
      or storage.update failed
      or (asked.values.is_empty() and asked.clear.is_empty())
  }

  changes = parse_changes(asked.values, asked.clear)
  if changes.is_empty() { fail bad_usage("edit needs a NAME=VALUE or a --clear NAME") }
  schema = load_schema(asked.schema)
  storage.update(asked.record.path(), schema, changes, date_or_today(asked.date))
}

// ## show

pub data Showing {
  schema: cli.File,
  record: cli.File,
  step: Text?,  // show the record as this step left it
}

pub Showing is cli.Cli { schema as "SCHEMA", record as "RECORD", step as "--step N" }

pub fn show_record(asked: Showing) {
  claim never uses files except [files.read]
  claim if succeeds {
    last load_schema(asked.schema) returned schema
      and last storage.load(asked.record.path()) returned history
      and match asked.step {
        none => io.printed() == report.text(schema, history.record).bytes
        some(typed) => history.at(parse_step(typed)) returns past
          and io.printed() == report.step_text(schema, past).bytes
      }
  }

  claim if fails {
    was_input_refused()
      or storage.load failed
      or histories.History.at failed
      or io.with_stdout failed
  }

  text = if asked.step is some(typed) {
    number = parse_step(typed)
    report.step_text(load_schema(asked.schema), storage.load(asked.record.path()).at(number))
  } else {
    report.text(load_schema(asked.schema), storage.load(asked.record.path()).record)
  }

  io.with_stdout(print => print(text))
}

// ## history

pub data Listing { schema: cli.File, record: cli.File }
pub Listing is cli.Cli { schema as "SCHEMA", record as "RECORD" }

pub fn list_history(asked: Listing) {
  claim never uses files except [files.read]
  claim if succeeds {
    last load_schema(asked.schema) returned schema
      and last storage.load(asked.record.path()) returned history
      and io.printed() == report.history_text(schema, history.steps()).bytes
  }

  claim if fails {
    was_input_refused() or storage.load failed or io.with_stdout failed
  }

  text = report.history_text(load_schema(asked.schema), storage.load(asked.record.path()).steps())
  io.with_stdout(print => print(text))
}

// ## restore

pub data Restoring {
  schema: cli.File,
  record: cli.File,
  step: Text,
  names: List<Text>,
  date: Date?,  // the step's date, if it isn't today
}

pub Restoring is cli.Cli {
  schema as "SCHEMA", record as "RECORD", step as "N", names as "NAMES", date as "--date YYYY-MM-DD"
}

pub fn restore_record(asked: Restoring) {
  claim never uses files except [files.read, storage.restore]
  claim before storage.restore(path, schema, step, names, date) {
    are_as_typed(path, schema, date, asked.record, asked.schema, asked.date)
      and step == parse_step(asked.step)
      and every name: Text { names.has(name) == asked.names.has(name) }
  }

  // What it didn't put back is said once, and nothing is said otherwise.
  claim if succeeds {
    last storage.restore returned tags
      and io.print_error.calls.size == (if tags.is_empty() { 0 } else { 1 })
  }

  claim before io.print_error(line) {
    last load_schema returned schema
      and last storage.restore returned tags
      and line == "fitting: not put back: {report.labels_text(schema, tags)}"
  }

  claim if fails { was_input_refused() or storage.restore failed }

  (step, names) = (parse_step(asked.step), parse_names(asked.names))
  schema = load_schema(asked.schema)
  date = date_or_today(asked.date)
  not_put_back = storage.restore(asked.record.path(), schema, step, names, date)
  if not not_put_back.is_empty() {
    io.print_error("fitting: not put back: {report.labels_text(schema, not_put_back)}")
  }
}

// ## copy

pub data Copying {
  record: cli.File,
  target: cli.File,
  replace: Bool,  // replace a different record at COPY, if it has no history
}

pub Copying is cli.Cli { record as "RECORD", target as "COPY" }

pub fn copy_record(asked: Copying) {
  claim never uses files except [copies.copy_record]
  claim before copies.copy_record(from, to, may_replace) {
    from == asked.record.path() and to == asked.target.path() and may_replace == asked.replace
  }

  claim if succeeds { copies.copy_record returned _ }
  claim if fails { copies.copy_record failed }

  copies.copy_record(asked.record.path(), asked.target.path(), asked.replace)
}

// ## What their claims share

// Storage gets just the file, the schema and the date that were typed.
spec fn are_as_typed(
  path: Path,
  schema: Schema,
  date: Date,
  typed_record: cli.File,
  typed_schema: cli.File,
  typed_date: Date?,
) -> Bool {
  path == typed_record.path()
    and (last load_schema(typed_schema) returned loaded and identical(loaded, schema))
    and (last date_or_today(typed_date) returned day and day == date)
}

// Each command lists what else can make it fail, so none adds a refusal, as for a record's version.
spec fn was_input_refused() -> Bool {
  load_schema failed
    or parse_changes failed
    or date_or_today failed
    or parse_step failed
    or parse_names failed
}
