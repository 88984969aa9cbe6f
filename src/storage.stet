// Keeps each record in a file of its own.
//
// Every write goes through `io.update`. That takes a lock, writes the new record to a hidden file
// in the same folder, syncs it, renames it over the old one and syncs the folder. So a reader needs
// no lock, and there's nothing to recover after a crash.
import io
import ./engine { Changes }
import ./record as records { Record }
import ./schemas { Schema }

pub data AlreadyExists {}

pub fn load(path: Path) -> Record {
  claim never uses files except [files.read]

  // It's the record that one read of this file found, and never a part of a damaged one.
  claim if succeeds {
    any io.read(from, _) returned file { from == path and records.is_file_of(file, result) }
  }

  // A sound file is never refused, whichever version saved it.
  claim io.read called
  claim every io.read(_, _) returned file {
    if records.decode(file) returns _ { succeeds }
  }

  records.decode(io.read(path))
}

// Saves a new record. It's safe to repeat after a crash, since finding the very same record there
// counts as success.
pub fn create(path: Path, schema: Schema, changes: Changes) {
  claim never uses files except [io.update]
  claim io.update.calls.size <= 1
  claim before io.update(target, _, _, _) { target == path }
  claim succeeds == (io.update returned _)

  // What's saved is the engine's edit of an empty record.
  claim before created_file(_, file) {
    engine.changed(schema, Record.new(schema.version), changes) returns record
      and records.is_file_of(file, record)
  }

  // Nothing but the engine, the disk or a file that's in the way can stop it.
  claim if engine.changed(schema, Record.new(schema.version), changes) returns _ {
    io.update called
  }

  file = records.encode(engine.changed(schema, Record.new(schema.version), changes))
  io.update(path, existing => {
    claim if succeeds { result == created_file(existing, file) }
    claim if created_file(existing, file) returns _ { succeeds }

    created_file(existing, file)
  })
}

fn created_file(existing: [u8]?, file: [u8]) -> List<u8> {
  // Whatever is there already, even a damaged file, keeps its bytes.
  claim succeeds == (existing is none or existing == file)
  claim if succeeds { result == file }

  // Nobody is told that a record is there when all that's there is a damaged file.
  claim if fails AlreadyExists(_) { existing is some(bytes) and records.decode(bytes) returns _ }

  if existing is some(bytes) and bytes != file {
    _ = records.decode(bytes)  // This fails if the file is damaged.
    fail AlreadyExists {}
  }

  copy file
}

pub fn update(path: Path, schema: Schema, changes: Changes) {
  // The record is read and replaced in one turn, so no other edit can come in between.
  claim never uses files except [io.update]
  claim io.update.calls.size == 1
  claim before io.update(target, _, _, _) { target == path }
  claim succeeds == (io.update returned _)

  io.update(path, existing => {
    claim if succeeds {
      existing is some(file) and result == edited_file(file, schema, changes)
    }

    claim if existing is some(file) and edited_file(file, schema, changes) returns _ { succeeds }

    edited_file(existing else fail io.error(path, :missing), schema, changes)
  })
}

fn edited_file(file: [u8], schema: Schema, changes: Changes) -> List<u8> {
  // Any sound record can be edited, whichever version saved it.
  claim if records.decode(file) returns before
      and engine.changed(schema, before, changes) returns _ {
    succeeds
  }

  // Only a sound record is replaced, and only by the engine's edit of it.
  claim if succeeds {
    records.decode(file) returns before
      and engine.changed(schema, before, changes) returns after
      and records.is_file_of(result, after)
  }

  records.encode(engine.changed(schema, records.decode(file), changes))
}
