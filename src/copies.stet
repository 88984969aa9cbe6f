// Writes a record as it stands to another file, without its history.
//
// A copy is written by `io.update`, as a record is, but that gives a new file the usual mode. So a
// private record's new copy is made by `replace_if_unchanged`, which writes in the same way under
// the same lock, and can be given a mode.
import file_changes { Snapshot }
import file_details
import io
import ./history as histories { History }
import ./record as records { Record }
import ./storage { load }

const private_mode = 0o600
const everyone_reads = 0o444

// Why a copy can't take a file's place.
pub type InTheWay = different | has_history

// An old copy looks just like a record that only the older program has written, so neither is
// replaced without `may_replace`.
pub fn copy_record(from: Path, to: Path, may_replace: Bool) {
  claim never uses files except [files.read, io.update, create_private]
  claim io.update.calls.size <= 1 and create_private.calls.size <= 1
  claim before io.update(target, _, _, _) { target == to and not (create_private returned true) }
  claim before create_private(target, file) {
    target == to and last new_private_copy(from, to) returned some(made) and file == made
  }

  claim succeeds == (io.update returned _ or create_private returned true)

  private_copy = new_private_copy(from, to) catch e {
    // A COPY that can't be reached is reported first, and only taking its turn finds that out.
    return io.update(to, _ => {
      claim fails

      fail e
    })
  }

  if private_copy is some(file) and create_private(to, file) { return }

  // The record is read during the copy's turn. If it were read earlier, its values might replace a
  // later copy's, or undo an edit when both paths lead to one file.
  io.update(to, existing => {
    claim if succeeds {
      any load(path) returned history {
        path == from and result == copied_file(existing, history.record, may_replace)
      }
    }

    claim if fails {
      load failed
        or copied_file failed
        or file_details.metadata failed
        or (existing is none and last readers_of(from) returned readers and readers != :everyone)
    }

    // Whatever is there already keeps its bytes, unless replacing it was asked for.
    claim if succeeds and existing is some(bytes) { may_replace or result == bytes }

    // A new file gets the usual mode only if everyone can read the record.
    claim if succeeds and existing is none { last readers_of(from) returned some(:everyone) }

    file = copied_file(existing, load(from).record, may_replace)

    // Since the look above, COPY may have been removed, or the record made private.
    if existing is none and readers_of(from) != :everyone { fail io.error(to, :changed) }
    file
  })
}

// Returns the copy's bytes, if the record is private and there's nothing at `to`.
fn new_private_copy(from: Path, to: Path) -> List<u8>? {
  claim if succeeds and result is some(file) {
    any load(path) returned history { path == from and records.is_file_of(file, history.record) }
  }

  claim if fails {
    file_details.metadata failed or io.stat failed or load failed
  }

  if readers_of(from) != :only_some or io.stat(to) is not none { return none }
  records.encode(load(from).record)
}

type Readers = everyone | only_some

// Returns none if the file is missing.
fn readers_of(path: Path) -> Readers? {
  mode = (try file_details.metadata(path, follow: true)).mode
  if (mode & everyone_reads) == everyone_reads { :everyone } else { :only_some }
}

// Returns false, and changes nothing, if another command has made the file first.
fn create_private(path: Path, file: [u8]) -> Bool {
  claim never uses files except [Snapshot.replace_if_unchanged]
  claim Snapshot.replace_if_unchanged.calls.size == 1
  claim before Snapshot.replace_if_unchanged(expected, target, bytes, mode) {
    expected.bytes is none and target == path and bytes == file and mode == 0o600
  }

  claim (succeeds and result) == (Snapshot.replace_if_unchanged returned _)
  claim if fails { Snapshot.replace_if_unchanged failed }

  nothing = Snapshot { bytes: none }
  nothing.replace_if_unchanged(path, file, private_mode) catch io.Error { reason: :changed, .. } {
    return false
  }

  true
}

fn copied_file(existing: [u8]?, record: Record, may_replace: Bool) -> List<u8> {
  // It has these values and this version, and nothing more.
  claim if succeeds { records.is_file_of(result, record) }

  // It never replaces a damaged file or a written step, nor a different record unless it may.
  // Nothing else is in its way.
  claim succeeds == match existing {
    none => true
    some(bytes) => histories.decode(bytes) returns found
      and found.written.is_empty()
      and (may_replace or found.record == record)
  }

  claim if succeeds and existing is some(bytes) { may_replace or result == bytes }

  if existing is some(bytes) {
    found = storage.decode(bytes, :target)
    if not found.written.is_empty() { fail InTheWay.has_history }
    proof records.same_values_same_record(records.decode(bytes), record)
    if found.record == record { return copy bytes }
    if not may_replace { fail InTheWay.different }
  }

  records.encode(record)
}

// Nobody can tell from a copy what the record used to hold, or what the copy replaced.
pub proof fn copy_hides_the_past(
  first: History,
  second: History,
  replaced: [u8]?,
  may_replace: Bool,
) {
  require first.record.version == second.record.version
  require every tag: records.Tag { first.record.get(tag) == second.record.get(tag) }

  claim if copied_file(replaced, first.record, may_replace) returns file {
    file == copied_file(none, second.record, may_replace: false)
  }

  records.same_values_same_record(first.record, second.record)
}
