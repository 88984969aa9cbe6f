// A record is a set of tagged values. This module knows no schema and never looks inside a value,
// which is why every version can read every record, and write back what it doesn't understand.
//
// A record's file is an envelope with this body. Numbers are big-endian and have a fixed width, and
// entries are in order of tag, so a record has only one encoding.
//
//     schema version (4 bytes) | number of entries (8 bytes) | entries
//     entry: tag (4 bytes) | size of the value (8 bytes) | value
import cursor
import ./envelope { Damage }

pub type Tag = u32
pub type Version = u32

pub data Entry { tag: Tag, value: List<u8> }

// `version` is that of the schema under which it was last saved. Nothing is decided by it.
pub type Record { pub version: Version, pub readonly entries: List<Entry> }
  claim are_in_order(@entries)

pub type Update = put(List<u8>) | remove
pub type Updates = Map<Tag, Update>

pub spec fn are_in_order(entries: [Entry]) -> Bool {
  every i in 0..entries.size {
    every j in i + 1..entries.size { entries[i].tag < entries[j].tag }
  }
}

pub fn Record.new(version: Version) -> Record {
  // In a new record, nothing is taken.
  claim every tag: Tag { result.get(tag) is none }
  claim result.version == version

  Record { version, entries: [] }
}

// Returns none if nothing is stored under this tag.
pub fn Record.get(self, tag: Tag) -> [u8]? {
  claim (result is none) == every entry in @entries { entry.tag != tag }
  claim every entry in @entries {
    if entry.tag == tag { result == entry.value }
  }

  entry = try @entries.get(position(@entries, tag))
  if entry.tag == tag { entry.value } else { none }
}

// Makes all of the updates at once, since making each in place would move the rest of the entries.
pub fn Record.apply(edit self, updates: Updates) {
  claim every tag: Tag {
    match updates.get(tag) {
      some(:put(value)) => @get(tag) == value
      some(:remove) => @get(tag) is none
      none => @get(tag) == (old self).get(tag)
    }
  }

  claim @version == old @version

  @entries.retain(entry => not updates.has(entry.tag))
  for tag, update in updates {
    invariant @entries.all_distinct(entry => entry.tag)
    invariant every entry in @entries {
      not _rest.has(entry.tag) and match updates.get(entry.tag) {
        some(done) => done is :put(value) and value == entry.value
        none => (old self).get(entry.tag) == entry.value
      }
    }

    invariant every entry in old @entries { updates.has(entry.tag) or @entries.has(entry) }
    invariant every other, done in updates {
      _rest.has(other) or done is :remove or any entry in @entries { entry.tag == other }
    }

    if update is :put(value) { @entries.push(Entry { tag, value }) }
  }

  @entries.sort_by_int(entry => entry.tag)
}

// Returns where the entry with this tag is, or where it would go.
fn position(entries: [Entry], tag: Tag) -> Size {
  proved require are_in_order(entries)

  claim result <= entries.size
  claim every i in 0..entries.size { (entries[i].tag < tag) == (i < result) }

  entries.partition_point(entry => entry.tag < tag)
}

// A record is nothing more than its version and its values.
pub proof fn same_values_same_record(first: Record, second: Record) {
  claim if first.version == second.version
      and (every tag: Tag { first.get(tag) == second.get(tag) }) {
    first == second
  }

  if every tag: Tag { first.get(tag) == second.get(tag) } {
    prove every entry in first.entries {
      second.get(entry.tag) == entry.value and second.entries.has(entry)
    }

    prove every entry in second.entries {
      first.get(entry.tag) == entry.value and first.entries.has(entry)
    }

    same_entries_same_order(first.entries, second.entries)
  }
}

proof fn same_entries_same_order(first: [Entry], second: [Entry]) {
  require are_in_order(first), are_in_order(second)
  require every entry in first { second.has(entry) }
  require every entry in second { first.has(entry) }

  claim first == second

  if first.size > 0 { same_entries_same_order(first[1..], second[1..]) }
}

// ## The bytes

spec fn entry_bytes(entry: Entry) -> List<u8> {
  big_endian_bytes(Int(entry.tag), 4) + big_endian_bytes(entry.value.size, 8) + entry.value
}

spec fn header_bytes(version: Version, count: Int) -> List<u8> {
  big_endian_bytes(Int(version), 4) + big_endian_bytes(count, 8)
}

spec fn body_bytes(record: Record) -> List<u8> {
  header_bytes(record.version, record.entries.size) + record.entries.flat_map(entry_bytes)
}

// This file is the record, exactly, with nothing more in it.
pub spec fn is_file_of(file: [u8], record: Record) -> Bool {
  envelope.is_sealed(file) and envelope.body_of(file) == body_bytes(record)
}

pub fn encode(record: Record) -> List<u8> {
  claim is_file_of(result, record)

  var body = List<u8>()
  body.put_be32(record.version)
  body.put_be64(u64(record.entries.size))
  for i, entry in record.entries {
    invariant body
      == header_bytes(record.version, record.entries.size)
        + record.entries[..i].flat_map(entry_bytes)

    put_entry(edit body, entry)
  }

  envelope.seal(body)
}

pub fn decode(file: [u8]) -> Record fails Damage {
  claim never panics

  // It accepts every record's file, and nothing else.
  claim every record: Record {
    if is_file_of(file, record) { succeeds and result == record }
  }

  claim if succeeds { is_file_of(file, result) }

  read_body(envelope.unseal(file)) catch cursor.Error(_) { fail Damage.malformed }
}

fn put_entry(edit body: List<u8>, entry: Entry) {
  claim body == old body + entry_bytes(entry)

  body.put_be32(entry.tag)
  body.put_be64(u64(entry.value.size))
  body.extend(entry.value)
}

fn read_entry(edit input: cursor.Cursor) -> Entry {
  claim every entry: Entry {
    if (old input.rest).starts_with(entry_bytes(entry)) { succeeds and result == entry }
  }

  claim if succeeds { old input.rest == entry_bytes(result) + input.rest }

  tag = input.be32()
  size = Size.of(input.be64()) else fail Damage.malformed
  Entry { tag, value: copy input.bytes(size) }
}

fn read_body(body: [u8]) -> Record {
  claim every record: Record {
    if body == body_bytes(record) { succeeds and result == record }
  }

  claim if succeeds { body == body_bytes(result) }

  var input = cursor.new(body), entries = List<Entry>()
  version = input.be32()
  count = Size.of(input.be64()) else fail Damage.malformed
  for i in 0..count {
    invariant entries.size == i and are_in_order(entries)
    invariant body == header_bytes(version, count) + entries.flat_map(entry_bytes) + input.rest
    invariant every record: Record {
      if body == body_bytes(record) {
        version == record.version
          and count == record.entries.size
          and entries == record.entries[..i]
      }
    }

    entry = read_entry(edit input)
    if entries.last() is some(previous) and previous.tag >= entry.tag { fail Damage.malformed }
    entries.push(entry)
  }

  if not input.is_at_end() { fail Damage.malformed }
  Record { version, entries }
}

pub proof fn reads_back(record: Record) { claim decode(encode(record)) == record }
