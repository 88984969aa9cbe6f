// Keeps each record in a file of its own.
//
// Every write goes through `io.update`. That takes a lock, writes the new record to a hidden file
// in the same folder, syncs it, renames it over the old one and syncs the folder. So a reader needs
// no lock, and there's nothing to recover after a crash.
import io
import ./engine { Changes }
import ./record as records { Record }
import ./schemas { Schema }

pub data AlreadyExists {}

pub fn load(path: Path) -> Record { records.decode(io.read(path)) }

// Saves a new record. It's safe to repeat after a crash, since finding the very same record there
// counts as success.
pub fn create(path: Path, schema: Schema, changes: Changes) {
  file = records.encode(engine.changed(schema, Record.new(schema.version), changes))
  io.update(path, existing => {
    if existing is some(bytes) and bytes != file { fail AlreadyExists {} }
    copy file
  })
}

pub fn update(path: Path, schema: Schema, changes: Changes) {
  io.update(path, existing => {
    edited_file(existing else fail io.error(path, :missing), schema, changes)
  })
}

fn edited_file(file: [u8], schema: Schema, changes: Changes) -> List<u8> {
  // Only a sound record is replaced, and only by the engine's edit of it.
  claim if succeeds {
    records.decode(file) returns before
      and engine.changed(schema, before, changes) returns after
      and records.is_file_of(result, after)
  }

  records.encode(engine.changed(schema, records.decode(file), changes))
}
