// Writes a record as it stands to another file, without its history.
//
// A copy is written by `io.update`, as a record is, but that gives a new file the usual mode. So a
// private record's new copy is made by `replace_if_unchanged`, which writes in the same way under
// the same lock, and can be given a mode.
import file_changes { Snapshot }
import file_details
import io
import ./history as histories { History }
import ./record as records { Record }
import ./storage { load }

const private_mode = 0o600
const everyone_reads = 0o444

// Why a copy can't take a file's place.
pub type InTheWay = different | has_history

// How to write the copy, as far as a look at both files can tell before its turn.
type Plan =
  | new_private(History)  // The record is private, and there's no copy yet.
  | ordinary
  | failed(io.Error)
  | damaged(storage.Damaged)

// An old copy looks just like a record that only the older program has written, so neither is
// replaced without `may_replace`.
pub fn copy_record(from: Path, to: Path, may_replace: Bool) {
  // A private record's new copy is always private, since only these two write. The first makes its
  // file with mode 600, and the second makes one only if everyone can read the record.
  claim never uses files except [files.read, create_private, write_ordinary]

  claim before create_private(target, record) {
    target == to
      and last plan_copy(from, to) returned :new_private(history)
      and record == history.record
  }

  claim before write_ordinary(source, target, replacing, plan) {
    source == from
      and target == to
      and replacing == may_replace
      and (last plan_copy(from, to) returned planned and identical(planned, plan))
      and not (create_private returned true)
  }

  claim create_private.calls.size <= 1 and write_ordinary.calls.size <= 1
  claim succeeds == (create_private returned true or write_ordinary returned _)

  plan = plan_copy(from, to)
  if plan is :new_private(history) and create_private(to, history.record) { return }
  write_ordinary(from, to, may_replace, plan)
}

// A fault is kept for the copy's turn, since a COPY that can't be reached is reported first. It
// can't just be found again then, since a record that's piped in can only be read once.
fn plan_copy(from: Path, to: Path) -> Plan fails nothing {
  claim if result is :new_private(history) {
    any load(path) returned loaded { path == from and identical(loaded, history) }
  }

  claim (result is :failed(_) | :damaged(_))
    == (file_details.metadata failed or io.stat failed or load failed)

  {
    if is_private(from) and io.stat(to) is none { Plan.new_private(load(from)) } else { :ordinary }
  } catch e {
    match e {
      io.Error(error) => :failed(error)
      storage.Damaged(damaged) => :damaged(damaged)
    }
  }
}

// Returns false, and changes nothing, if another command has made the file first.
fn create_private(path: Path, record: Record) -> Bool {
  claim never uses files except [Snapshot.replace_if_unchanged]
  claim Snapshot.replace_if_unchanged.calls.size == 1
  claim before Snapshot.replace_if_unchanged(expected, target, bytes, mode) {
    expected.bytes is none
      and target == path
      and records.is_file_of(bytes, record)
      and mode == 0o600
  }

  claim (succeeds and result) == (Snapshot.replace_if_unchanged returned _)
  claim if fails { Snapshot.replace_if_unchanged failed }

  file = copied_file(none, record, may_replace: false)
  nothing = Snapshot { bytes: none }
  nothing.replace_if_unchanged(path, file, private_mode) catch io.Error { reason: :changed, .. } {
    return false
  }

  true
}

// A file that's there keeps its mode, and a new one gets the usual mode.
fn write_ordinary(from: Path, to: Path, may_replace: Bool, plan: Plan) {
  claim never uses files except [files.read, io.update]
  claim io.update.calls.size == 1
  claim before io.update(target, _, _, _) { target == to }
  claim succeeds == (io.update returned _)

  io.update(to, existing => {
    // A new file is made only if everyone can read the record.
    claim if succeeds and existing is none { last is_public(from) returned true }

    // Whatever is there already keeps its bytes, unless replacing it was asked for.
    claim if succeeds and existing is some(bytes) { may_replace or result == bytes }

    claim if succeeds {
      any load(path) returned history {
        path == from and result == copied_file(existing, history.record, may_replace)
      }
    }

    claim fails
      == (plan is :failed(_) | :damaged(_)
        or load failed
        or copied_file failed
        or file_details.metadata failed
        or (existing is none and last is_public(from) returned false))

    match plan {
      :failed(error) => fail error
      :damaged(damaged) => fail damaged
      :new_private(_) | :ordinary => {}
    }

    // The record is read during the copy's turn. If it were read earlier, its values might replace
    // a later copy's, or undo an edit when both paths lead to one file.
    file = copied_file(existing, load(from).record, may_replace)

    // Since the plan was made, COPY may have been removed, or the record made private or removed.
    if existing is none and not is_public(from) { fail io.error(to, :changed) }
    file
  })
}

// A missing file is neither private nor public. Before it's read, there's nothing to keep private.
// If it has gone since it was read, there's no telling who could read it.
fn is_private(path: Path) -> Bool { can_everyone_read(path) is some(false) }
fn is_public(path: Path) -> Bool { can_everyone_read(path) is some(true) }

// Returns none if the file is missing.
fn can_everyone_read(path: Path) -> Bool? {
  mode = (try file_details.metadata(path, follow: true)).mode
  (mode & everyone_reads) == everyone_reads
}

fn copied_file(existing: [u8]?, record: Record, may_replace: Bool) -> List<u8> {
  // It has these values and this version, and nothing more.
  claim if succeeds { records.is_file_of(result, record) }

  // It never replaces a damaged file or a written step, nor a different record unless it may.
  // Nothing else is in its way.
  claim succeeds == match existing {
    none => true
    some(bytes) => histories.decode(bytes) returns found
      and found.written.is_empty()
      and (may_replace or found.record == record)
  }

  claim if succeeds and existing is some(bytes) { may_replace or result == bytes }

  if existing is some(bytes) {
    found = storage.decode(bytes, :target)
    if not found.written.is_empty() { fail InTheWay.has_history }
    proof records.same_values_same_record(records.decode(bytes), record)
    if found.record == record { return copy bytes }
    if not may_replace { fail InTheWay.different }
  }

  records.encode(record)
}

// Nobody can tell from a copy what the record used to hold, or what the copy replaced.
pub proof fn copy_hides_the_past(
  first: History,
  second: History,
  replaced: [u8]?,
  may_replace: Bool,
) {
  require first.record.version == second.record.version
  require every tag: records.Tag { first.record.get(tag) == second.record.get(tag) }

  claim if copied_file(replaced, first.record, may_replace) returns file {
    file == copied_file(none, second.record, may_replace: false)
  }

  records.same_values_same_record(first.record, second.record)
}
