// Reads and edits a record as one version of the schema sees it.
import ./kinds { BadValue }
import ./record as records { Record, Tag, Update }
import ./schemas { Field, Schema }
import ./values { Value }

// `unrecognized` means that something is stored under the field's tag, but not of the field's kind.
pub type Reading = not_taken | taken(Value) | unrecognized

// `set` holds the value as it was typed.
pub type Change = set(Text) | clear

// The keys are names of fields.
pub type Changes = Map<Text, Change>

pub type Reason = no_such_field | holds_unrecognized | held_unrecognized | bad_value(BadValue)
pub data Refusal { name: Text, reason: Reason }

pub fn read(record: Record, field: Field) -> Reading {
  claim never panics
  claim (result is :not_taken) == (record.get(field.tag) is none)
  claim if result is :taken(value) { record.get(field.tag) == values.encode(value) }
  claim every value: Value {
    if record.get(field.tag) == values.encode(value) {
      result == if field.kind.accepts(value) { :taken(value) } else { :unrecognized }
    }
  }

  read_value(record.get(field.tag), field)
}

// Reads what is or was stored under a tag, which the schema needn't have.
pub fn read_tag(schema: Schema, tag: Tag, stored: [u8]?) -> Reading {
  if schema.names.get(tag) is some(name) { return read_value(stored, schema.fields[name]) }
  if stored is none { :not_taken } else { :unrecognized }
}

fn read_value(stored: [u8]?, field: Field) -> Reading {
  bytes = stored else return :not_taken
  value = values.decode(bytes) else return :unrecognized
  if field.kind.accepts(value) { :taken(value) } else { :unrecognized }
}

// Makes all of the changes, or fails.
pub fn changed(schema: Schema, before: Record, changes: Changes) -> Record fails Refusal {
  claim succeeds == every name, change in changes { is_allowed(schema, before, name, change) }

  // Whatever the changes are, a value that this schema doesn't recognize keeps its bytes.
  claim if succeeds {
    every tag: Tag {
      recognizes(schema, before, tag) or result.get(tag) == before.get(tag)
    }
  }

  // A field that isn't named keeps its bytes too, or stays not taken.
  claim if succeeds {
    every tag: Tag {
      is_named(schema, changes, tag) or result.get(tag) == before.get(tag)
    }
  }

  // A field that's set reads as what was typed, even zero. One that's cleared isn't taken.
  claim if succeeds {
    every name, change in changes {
      schema.fields.get(name) is some(field) and shows(read(result, field), field, change)
    }
  }

  claim if succeeds {
    result.version == schema.version and adds_only_values(before, result)
  }

  var updates = Map<Tag, Update>()
  for name, change in changes {
    invariant every tag, _ in updates {
      recognizes(schema, before, tag) and is_named(schema, changes, tag)
    }

    invariant every done, asked in changes {
      _rest.has(done)
        or (schema.fields.get(done) is some(known)
          and updates.get(known.tag) is some(update)
          and carries_out(update, known, asked))
    }

    field = schema.fields.get(name) else fail Refusal { name, reason: :no_such_field }
    if read(before, field) is :unrecognized { fail Refusal { name, reason: :holds_unrecognized } }
    match change {
      :clear => updates[field.tag] = :remove
      :set(typed) => {
        value = field.kind.parse(typed) catch bad { fail Refusal { name, reason: :bad_value(bad) } }
        updates[field.tag] = :put(values.encode(value))
      }
    }
  }

  var after = copy before
  after.version = schema.version
  after.apply(updates)
  after
}

// Puts the named fields back as they are in `past`, or fails. With no names, it puts back every
// field that it can.
pub fn restored(schema: Schema, before: Record, past: Record, names: Set<Text>) -> Record
    fails Refusal {
  claim succeeds == every name in names {
    schema.fields.get(name) is some(field) and can_restore(before, past, field)
  }

  // A field gets the very bytes that it had, so it has the same unit, and zero stays zero.
  claim if succeeds {
    every name, field in schema.fields {
      is_put_back = (names.is_empty() or names.has(name)) and can_restore(before, past, field)
      result.get(field.tag) == if is_put_back { past.get(field.tag) } else { before.get(field.tag) }
    }
  }

  // Whatever is asked, a value that this schema doesn't recognize is neither changed nor brought
  // back.
  claim if succeeds {
    every tag: Tag {
      (recognizes(schema, before, tag) and recognizes(schema, result, tag))
        or result.get(tag) == before.get(tag)
    }
  }

  claim if succeeds {
    result.version == schema.version and adds_only_values(before, result)
  }

  for name in names {
    field = schema.fields.get(name) else fail Refusal { name, reason: :no_such_field }
    if obstacle(before, past, field) is some(reason) { fail Refusal { name, reason } }
  }

  var updates = Map<Tag, Update>()
  for name, field in schema.fields {
    invariant every tag, update in updates {
      schema.names.get(tag) is some(known)
        and (names.is_empty() or names.has(known))
        and can_restore(before, past, schema.fields[known])
        and if update is :put(bytes) { past.get(tag) == bytes } else { past.get(tag) is none }
    }

    invariant every done, known in schema.fields {
      if (names.is_empty() or names.has(done)) and can_restore(before, past, known) {
        _rest.has(done) or updates.has(known.tag)
      }
    }

    if (names.is_empty() or names.has(name)) and obstacle(before, past, field) is none {
      updates[field.tag] = if past.get(field.tag) is some(bytes) {
        :put(copy bytes)
      } else {
        :remove
      }
    }
  }

  var after = copy before
  after.version = schema.version
  after.apply(updates)
  after
}

// Returns why this field can't be put back.
fn obstacle(before: Record, past: Record, field: Field) -> Reason? {
  if read(before, field) is :unrecognized { return :holds_unrecognized }
  if read(past, field) is :unrecognized { return :held_unrecognized }
  none
}

spec fn can_restore(before: Record, past: Record, field: Field) -> Bool {
  read(before, field) is not :unrecognized and read(past, field) is not :unrecognized
}

// Whatever is new is a value that this program understands.
pub spec fn adds_only_values(before: Record, after: Record) -> Bool {
  every tag: Tag {
    after.get(tag) == before.get(tag)
      or after.get(tag) is not some(bytes)
      or values.decode(bytes) is not none
  }
}

// No version number comes into this.
spec fn is_allowed(schema: Schema, record: Record, name: Text, change: Change) -> Bool {
  schema.fields.get(name) is some(field)
    and read(record, field) is not :unrecognized
    and (change is not :set(typed) or field.kind.parse(typed) returns _)
}

spec fn recognizes(schema: Schema, record: Record, tag: Tag) -> Bool {
  any _, field in schema.fields {
    field.tag == tag and read(record, field) is not :unrecognized
  }
}

spec fn is_named(schema: Schema, changes: Changes, tag: Tag) -> Bool {
  schema.names.get(tag) is some(name) and changes.has(name)
}

spec fn carries_out(update: Update, field: Field, change: Change) -> Bool {
  match change {
    :clear => update is :remove
    :set(typed) => update is :put(bytes)
      and field.kind.parse(typed) returns value
      and values.encode(value) returns _
      and bytes == values.encode(value)
  }
}

spec fn shows(reading: Reading, field: Field, change: Change) -> Bool {
  match change {
    :clear => reading is :not_taken
    :set(typed) => reading is :taken(value)
      and field.kind.means(typed, value)
      and field.kind.parse(typed) returns parsed
      and value == parsed
  }
}
