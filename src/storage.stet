// Keeps each record in a file of its own.
//
// Every write goes through `io.update`. That takes a lock, writes the new record to a hidden file
// in the same folder, syncs it, renames it over the old one and syncs the folder. So a reader needs
// no lock, and there's nothing to recover after a crash.
import io
import time { Date }
import ./engine { Changes }
import ./envelope { Damage }
import ./history as histories { History }
import ./record as records { Record, Tag }
import ./schemas { Schema }
import ./steps { difference }

// Which file is meant: the record, or the one that it's being copied to.
pub type Role = record | target

pub data Damaged { role: Role, damage: Damage }
pub data AlreadyExists {}

pub fn load(path: Path) -> History {
  claim never uses files except [files.read]

  // It's the record that one read of this file found, and never a part of a damaged one.
  claim if succeeds {
    any io.read(from, _) returned file {
      from == path and histories.decode(file) returns found and identical(found, result)
    }
  }

  // A sound file is never refused, whichever version saved it.
  claim io.read called
  claim every io.read(_, _) returned file {
    if records.decode(file) returns _ { succeeds }
  }

  decode(io.read(path), :record)
}

// Every file is decoded here, so that any damage says which file has it.
pub fn decode(file: [u8], role: Role) -> History fails Damaged {
  histories.decode(file) catch damage { fail Damaged { role, damage } }
}

// Saves a new record. It's safe to repeat after a crash, since finding the very same record there
// counts as success, whatever its history.
pub fn create(path: Path, schema: Schema, changes: Changes, date: Date) {
  claim never uses files except [io.update]
  claim io.update.calls.size <= 1
  claim before io.update(target, _, _, _) { target == path }
  claim succeeds == (io.update returned _)

  // What's saved is the engine's edit of an empty record, with one step that gives it.
  claim before created_file(_, saved, file) {
    engine.changed(schema, Record.new(schema.version), changes) returns record
      and saved == record
      and any first: History {
        histories.is_file_of(file, first)
          and first.record == record
          and histories.is_first(first.written, record, date)
      }
  }

  // Nothing but the engine, the disk or a file that's in the way can stop it.
  claim if engine.changed(schema, Record.new(schema.version), changes) returns _ {
    io.update called
  }

  record = engine.changed(schema, Record.new(schema.version), changes)
  file = histories.encode(History(record, date), schema)
  io.update(path, existing => {
    claim if succeeds { result == created_file(existing, record, file) }
    claim if created_file(existing, record, file) returns _ { succeeds }

    created_file(existing, record, file)
  })
}

fn created_file(existing: [u8]?, record: Record, file: [u8]) -> List<u8> {
  claim if existing is none { succeeds and result == file }

  // Whatever is there already, even a damaged file, keeps its bytes.
  claim if existing is some(bytes) {
    succeeds == (histories.decode(bytes) returns found and found.record == record)
      and if succeeds { result == bytes }
  }

  // Nobody is told that a record is there when all that's there is a damaged file.
  claim if fails AlreadyExists(_) { existing is some(bytes) and records.decode(bytes) returns _ }

  bytes = existing else return copy file
  if decode(bytes, :record).record != record { fail AlreadyExists {} }
  copy bytes
}

pub fn update(path: Path, schema: Schema, changes: Changes, date: Date) {
  // The record is read and replaced in one turn, so no other edit can come in between.
  claim never uses files except [io.update]
  claim io.update.calls.size == 1
  claim before io.update(target, _, _, _) { target == path }
  claim succeeds == (io.update returned _)

  io.update(path, existing => {
    // Any sound record can be edited, whichever version saved it. Nothing else is replaced, and
    // only the engine's edit replaces it.
    claim if existing is some(file)
        and histories.decode(file) returns before
        and engine.changed(schema, before.record, changes) returns record {
      succeeds and is_next_file(result, before, record, date)
    } else {
      fails
    }

    history = decode(existing else fail io.error(path, :missing), :record)
    record = engine.changed(schema, history.record, changes)
    next_file(history, record, schema, date)
  })
}

// The values that a restore with no names has left unlike that step's.
pub type NotPutBack = List<Tag>

pub fn restore(path: Path, schema: Schema, step: Int, names: Set<Text>, date: Date) -> NotPutBack {
  // Like an edit, it takes just one turn.
  claim never uses files except [io.update]
  claim io.update.calls.size == 1
  claim before io.update(target, _, _, _) { target == path }
  claim succeeds == (io.update returned _)

  claim if succeeds and last restoration returned done { result == done.not_put_back }

  var not_put_back: NotPutBack = []
  io.update(path, existing => {
    claim if existing is some(file)
        and histories.decode(file) returns before
        and restoration(before, schema, step, names) returns expected {
      succeeds
        and is_next_file(result, before, expected.record, date)
        and not_put_back == expected.not_put_back
    } else {
      fails
    }

    history = decode(existing else fail io.error(path, :missing), :record)
    done = restoration(history, schema, step, names)
    not_put_back = take done.not_put_back
    next_file(history, take done.record, schema, date)
  })

  not_put_back
}

data Restoration { record: Record, not_put_back: NotPutBack }

fn restoration(history: History, schema: Schema, step: Int, names: Set<Text>) -> Restoration {
  // The engine's claims hold of the record as it stands, and of the step that was asked for.
  claim if history.at(step) returns past
      and engine.restored(schema, history.record, past.record, names) returns after {
    succeeds and result.record == after
  } else {
    fails
  }

  claim if succeeds { engine.adds_only_values(history.record, result.record) }

  // With no names, each value is either as that step left it or listed, and never both.
  claim if succeeds and names.is_empty() {
    history.at(step) returns past and every tag: Tag {
      result.not_put_back.has(tag) == (result.record.get(tag) != past.record.get(tag))
    }
  }

  claim if succeeds and not names.is_empty() { result.not_put_back.is_empty() }

  past = history.at(step).record
  record = engine.restored(schema, history.record, past, names)
  not_put_back = if names.is_empty() { difference(past, record).keys() } else { [] }
  Restoration { record, not_put_back }
}

// Returns the file that an edit or a restore leaves.
fn next_file(take history: History, take record: Record, schema: Schema, date: Date) -> List<u8> {
  proved require engine.adds_only_values(history.record, record)

  claim is_next_file(result, old history, old record, date)

  history.advance(record, date)
  histories.encode(history, schema)
}

// The file holds this record, with a step for it if a value has changed. Whatever the record is, no
// step that has been written is changed or lost.
spec fn is_next_file(file: [u8], before: History, record: Record, date: Date) -> Bool {
  any after: History {
    histories.is_file_of(file, after)
      and after.record == record
      and histories.follows(after, before, date)
      and histories.extends(after.written, before.written)
  }
}
