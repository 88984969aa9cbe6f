// Keeps each record in a file of its own.
//
// Every write goes through `io.update`. That takes a lock, writes the new record to a hidden file
// in the same folder, syncs it, renames it over the old one and syncs the folder. So a reader needs
// no lock, and there's nothing to recover after a crash. The exception is a new private copy. It's
// made by `replace_if_unchanged`, which does the same under the same lock, but can be given a mode.
import file_changes { Snapshot }
import file_details
import io
import time { Date }
import ./engine { Changes }
import ./envelope { Damage }
import ./history as histories { History }
import ./record as records { Record, Tag }
import ./schemas { Schema }
import ./steps { difference }

const private_mode = 0o600
const everyone_reads = 0o444

// Which file is meant: the record, or the one that it's being copied to.
pub type Role = record | target

pub data Damaged { role: Role, damage: Damage }
pub data AlreadyExists {}

// Why a copy can't take a file's place.
pub type InTheWay = different | has_history

pub fn load(path: Path) -> History {
  claim never uses files except [files.read]

  // It's the record that one read of this file found, and never a part of a damaged one.
  claim if succeeds {
    any io.read(from, _) returned file {
      from == path and histories.decode(file) returns found and identical(found, result)
    }
  }

  // A sound file is never refused, whichever version saved it.
  claim io.read called
  claim every io.read(_, _) returned file {
    if records.decode(file) returns _ { succeeds }
  }

  decode(io.read(path), :record)
}

// Every file is decoded here, so that any damage says which file has it.
fn decode(file: [u8], role: Role) -> History fails Damaged {
  histories.decode(file) catch damage { fail Damaged { role, damage } }
}

// Saves a new record. It's safe to repeat after a crash, since finding the very same record there
// counts as success, whatever its history.
pub fn create(path: Path, schema: Schema, changes: Changes, date: Date) {
  claim never uses files except [io.update]
  claim io.update.calls.size <= 1
  claim before io.update(target, _, _, _) { target == path }
  claim succeeds == (io.update returned _)

  // What's saved is the engine's edit of an empty record, with one step that gives it.
  claim before created_file(_, saved, file) {
    engine.changed(schema, Record.new(schema.version), changes) returns record
      and saved == record
      and any first: History {
        histories.is_file_of(file, first)
          and first.record == record
          and histories.is_first(first.written, record, date)
      }
  }

  // Nothing but the engine, the disk or a file that's in the way can stop it.
  claim if engine.changed(schema, Record.new(schema.version), changes) returns _ {
    io.update called
  }

  record = engine.changed(schema, Record.new(schema.version), changes)
  file = histories.encode(History(record, date), schema)
  io.update(path, existing => {
    claim if succeeds { result == created_file(existing, record, file) }
    claim if created_file(existing, record, file) returns _ { succeeds }

    created_file(existing, record, file)
  })
}

fn created_file(existing: [u8]?, record: Record, file: [u8]) -> List<u8> {
  claim if existing is none { succeeds and result == file }

  // Whatever is there already, even a damaged file, keeps its bytes.
  claim if existing is some(bytes) {
    succeeds == (histories.decode(bytes) returns found and found.record == record)
      and if succeeds { result == bytes }
  }

  // Nobody is told that a record is there when all that's there is a damaged file.
  claim if fails AlreadyExists(_) { existing is some(bytes) and records.decode(bytes) returns _ }

  bytes = existing else return copy file
  if decode(bytes, :record).record != record { fail AlreadyExists {} }
  copy bytes
}

pub fn update(path: Path, schema: Schema, changes: Changes, date: Date) {
  // The record is read and replaced in one turn, so no other edit can come in between.
  claim never uses files except [io.update]
  claim io.update.calls.size == 1
  claim before io.update(target, _, _, _) { target == path }
  claim succeeds == (io.update returned _)

  io.update(path, existing => {
    // Any sound record can be edited, whichever version saved it. Nothing else is replaced, and
    // only the engine's edit replaces it.
    claim if existing is some(file)
        and histories.decode(file) returns before
        and engine.changed(schema, before.record, changes) returns record {
      succeeds and is_next_file(result, before, record, date)
    } else {
      fails
    }

    history = decode(existing else fail io.error(path, :missing), :record)
    record = engine.changed(schema, history.record, changes)
    next_file(history, record, schema, date)
  })
}

// The values that a restore with no names has left unlike that step's.
pub type NotPutBack = List<Tag>

pub fn restore(path: Path, schema: Schema, step: Int, names: Set<Text>, date: Date) -> NotPutBack {
  // Like an edit, it takes just one turn.
  claim never uses files except [io.update]
  claim io.update.calls.size == 1
  claim before io.update(target, _, _, _) { target == path }
  claim succeeds == (io.update returned _)

  claim if succeeds and last restoration returned done { result == done.not_put_back }

  var not_put_back: NotPutBack = []
  io.update(path, existing => {
    claim if existing is some(file)
        and histories.decode(file) returns before
        and restoration(before, schema, step, names) returns expected {
      succeeds
        and is_next_file(result, before, expected.record, date)
        and not_put_back == expected.not_put_back
    } else {
      fails
    }

    history = decode(existing else fail io.error(path, :missing), :record)
    done = restoration(history, schema, step, names)
    not_put_back = take done.not_put_back
    next_file(history, take done.record, schema, date)
  })

  not_put_back
}

data Restoration { record: Record, not_put_back: NotPutBack }

fn restoration(history: History, schema: Schema, step: Int, names: Set<Text>) -> Restoration {
  // The engine's claims hold of the record as it stands, and of the step that was asked for.
  claim if history.at(step) returns past
      and engine.restored(schema, history.record, past.record, names) returns after {
    succeeds and result.record == after
  } else {
    fails
  }

  claim if succeeds { engine.adds_only_values(history.record, result.record) }

  // With no names, each value is either as that step left it or listed, and never both.
  claim if succeeds and names.is_empty() {
    history.at(step) returns past and every tag: Tag {
      result.not_put_back.has(tag) == (result.record.get(tag) != past.record.get(tag))
    }
  }

  claim if succeeds and not names.is_empty() { result.not_put_back.is_empty() }

  past = history.at(step).record
  record = engine.restored(schema, history.record, past, names)
  not_put_back = if names.is_empty() { difference(past, record).keys() } else { [] }
  Restoration { record, not_put_back }
}

// Returns the file that an edit or a restore leaves.
fn next_file(take history: History, take record: Record, schema: Schema, date: Date) -> List<u8> {
  proved require engine.adds_only_values(history.record, record)

  claim is_next_file(result, old history, old record, date)

  history.advance(record, date)
  histories.encode(history, schema)
}

// The file holds this record, with a step for it if a value has changed. Whatever the record is, no
// step that has been written is changed or lost.
spec fn is_next_file(file: [u8], before: History, record: Record, date: Date) -> Bool {
  any after: History {
    histories.is_file_of(file, after)
      and after.record == record
      and histories.follows(after, before, date)
      and histories.extends(after.written, before.written)
  }
}

// Writes a record as it stands to another file, without its history. An old copy looks just like a
// record that only the older program has written, so neither is replaced without `may_replace`.
pub fn copy_record(from: Path, to: Path, may_replace: Bool) {
  claim never uses files except [files.read, io.update, create_private]
  claim io.update.calls.size <= 1 and create_private.calls.size <= 1
  claim before io.update(target, _, _, _) { target == to and not (create_private returned true) }
  claim before create_private(target, file) {
    target == to and last new_private_copy(from, to) returned some(made) and file == made
  }

  claim succeeds == (io.update returned _ or create_private returned true)

  private_copy = new_private_copy(from, to) catch e {
    // A COPY that can't be reached is reported first, and only taking its turn finds that out.
    return io.update(to, _ => {
      claim fails

      fail e
    })
  }

  if private_copy is some(file) and create_private(to, file) { return }

  // The record is read during the copy's turn. If it were read earlier, its values might replace a
  // later copy's, or undo an edit when both paths lead to one file.
  io.update(to, existing => {
    claim if succeeds {
      any load(path) returned history {
        path == from and result == copied_file(existing, history.record, may_replace)
      }
    }

    claim if fails {
      load failed
        or copied_file failed
        or file_details.metadata failed
        or (existing is none and last readers_of(from) returned readers and readers != :everyone)
    }

    // Whatever is there already keeps its bytes, unless replacing it was asked for.
    claim if succeeds and existing is some(bytes) { may_replace or result == bytes }

    // A new file gets the usual mode only if everyone can read the record.
    claim if succeeds and existing is none { last readers_of(from) returned some(:everyone) }

    file = copied_file(existing, load(from).record, may_replace)

    // Since the look above, COPY may have been removed, or the record made private.
    if existing is none and readers_of(from) != :everyone { fail io.error(to, :changed) }
    file
  })
}

// Returns the copy's bytes, if the record is private and there's nothing at `to`.
fn new_private_copy(from: Path, to: Path) -> List<u8>? {
  claim if succeeds and result is some(file) {
    any load(path) returned history { path == from and records.is_file_of(file, history.record) }
  }

  claim if fails {
    file_details.metadata failed or io.stat failed or load failed
  }

  if readers_of(from) != :only_some or io.stat(to) is not none { return none }
  records.encode(load(from).record)
}

type Readers = everyone | only_some

// Returns none if the file is missing.
fn readers_of(path: Path) -> Readers? {
  mode = (try file_details.metadata(path, follow: true)).mode
  if (mode & everyone_reads) == everyone_reads { :everyone } else { :only_some }
}

// Returns false, and changes nothing, if another command has made the file first.
fn create_private(path: Path, file: [u8]) -> Bool {
  claim never uses files except [Snapshot.replace_if_unchanged]
  claim Snapshot.replace_if_unchanged.calls.size == 1
  claim before Snapshot.replace_if_unchanged(expected, target, bytes, mode) {
    expected.bytes is none and target == path and bytes == file and mode == 0o600
  }

  claim (succeeds and result) == (Snapshot.replace_if_unchanged returned _)
  claim if fails { Snapshot.replace_if_unchanged failed }

  nothing = Snapshot { bytes: none }
  nothing.replace_if_unchanged(path, file, private_mode) catch io.Error { reason: :changed, .. } {
    return false
  }

  true
}

fn copied_file(existing: [u8]?, record: Record, may_replace: Bool) -> List<u8> {
  // It has these values and this version, and nothing more.
  claim if succeeds { records.is_file_of(result, record) }

  // It never replaces a damaged file or a written step, nor a different record unless it may.
  // Nothing else is in its way.
  claim succeeds == match existing {
    none => true
    some(bytes) => histories.decode(bytes) returns found
      and found.written.is_empty()
      and (may_replace or found.record == record)
  }

  claim if succeeds and existing is some(bytes) { may_replace or result == bytes }

  if existing is some(bytes) {
    found = decode(bytes, :target)
    if not found.written.is_empty() { fail InTheWay.has_history }
    proof records.same_values_same_record(records.decode(bytes), record)
    if found.record == record { return copy bytes }
    if not may_replace { fail InTheWay.different }
  }

  records.encode(record)
}

// Nobody can tell from a copy what the record used to hold, or what the copy replaced.
pub proof fn copy_hides_the_past(
  first: History,
  second: History,
  replaced: [u8]?,
  may_replace: Bool,
) {
  require first.record.version == second.record.version
  require every tag: records.Tag { first.record.get(tag) == second.record.get(tag) }

  claim if copied_file(replaced, first.record, may_replace) returns file {
    file == copied_file(none, second.record, may_replace: false)
  }

  records.same_values_same_record(first.record, second.record)
}
