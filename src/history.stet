// A record with its history.
//
// The steps are stored as one more value in the record's file. The older program doesn't recognize
// that value, so it keeps it byte for byte. It's known by its bytes and not by its tag, since any
// tag can be a field's, and it moves to a lower tag to make way for one.
//
//     "HISTORY1" | Saved, in Stet's binary format
import bytes { Bytes }
import time { Date }
import ./engine { adds_only_values }
import ./record as records { Record, Tag, Update }
import ./schemas { Schema }
import ./steps { Step, difference, equal_steps_leave_equal_values, lead_to, replay }

const marker: [u8] = "HISTORY1".bytes

// Nobody is likely to choose this for a field, as they might 0 or the highest tag.
const first_tag: Tag = 4_051_113_061

data Saved { steps: List<Step> }
Saved is Bytes { is_saved = true }

// `record` has the values as they stand, and not the stored steps, which were found at `tag`.
// `written` leaves out whatever the older program has changed since the last of them.
pub type History { pub readonly record: Record, pub readonly written: List<Step>, tag: Tag }
  // When the file is read again, no value will be taken for the steps.
  claim every other: Tag {
    if @written.is_empty() or other <= @tag { steps_in(@record.get(other)) is none }
  }

// A record as one of its steps left it.
pub data Past { number: Int, step_count: Size, date: Date?, record: Record }

pub data NoSuchStep { step_count: Size }

// The history of a record that's being saved.
pub fn History.new(take record: Record, date: Date) -> History {
  proved require adds_only_values(Record.new(record.version), record)

  claim result.record == record and is_first(result.written, record, date)

  first = Step { date, updates: difference(Record.new(record.version), record) }
  History { record, written: [first], tag: first_tag }
}

// Returns every step, oldest first.
pub fn History.steps(self) -> List<Step> {
  claim are_steps_of(result, self)

  var all = copy @written
  if @unwritten_step() is some(step) { all.push(step) }
  all
}

// Steps are numbered from 1.
pub fn History.at(self, number: Int) -> Past fails NoSuchStep {
  claim succeeds == (1 <= number <= @steps().size)
  claim if succeeds {
    lead_to(@steps()[..number], result.record)
      and result.number == number
      and result.step_count == @steps().size
      and result.date == @steps()[number - 1].date
  }

  all = @steps()
  if number < 1 or number > all.size { fail NoSuchStep { step_count: all.size } }
  record = replay(all[..number], @record.version)
  Past { number, step_count: all.size, date: all[number - 1].date, record }
}

fn History.unwritten_step(self) -> Step? {
  updates = difference(replay(@written, @record.version), @record)
  if updates.is_empty() and not @written.is_empty() { return none }
  Step { date: none, updates }
}

// Replaces the record with an edit of it, which is a new step if any value differs.
pub fn History.advance(edit self, take after: Record, date: Date) {
  proved require adds_only_values(@record, after)

  claim @record == after and follows(self, old self, date)

  updates = difference(@record, after)
  if not updates.is_empty() {
    if @unwritten_step() is some(step) { @written.push(step) }
    @written.push(Step { date, updates })
  }

  @record = after
}

// The last step is the record as it stands. Whatever the older program has changed comes after the
// written steps, as one with no date.
spec fn are_steps_of(steps: [Step], history: History) -> Bool {
  count = history.written.size
  lead_to(steps, history.record)
    and extends(steps, history.written)
    and if count > 0 and lead_to(history.written, history.record) {
      steps.size == count
    } else {
      steps.size == count + 1 and steps[count].date is none
    }
}

pub spec fn is_first(steps: [Step], record: Record, date: Date) -> Bool {
  steps.size == 1 and steps[0].date == date and lead_to(steps, record)
}

// The same steps come first, with the same dates, and each leaves the same values.
pub spec fn extends(steps: [Step], earlier: [Step]) -> Bool {
  steps.size >= earlier.size and steps[..earlier.size] == earlier
}

// An edit that changes a value adds one step to those that were shown, and any other adds none.
pub spec fn follows(after: History, before: History, date: Date) -> Bool {
  if every tag: Tag { after.record.get(tag) == before.record.get(tag) } {
    after.written == before.written
  } else {
    after.written.last() is some(last)
      and last.date == date
      and are_steps_of(after.written[..after.written.size - 1], before)
      and lead_to(after.written, after.record)
  }
}

// Where the steps are stored makes no difference.
pub spec fn is_same(first: History, second: History) -> Bool {
  first.record == second.record and first.written == second.written
}

// However a history goes on, a written step shows the same date and the very same values.
pub proof fn written_step_stays(before: History, after: History, number: Int, tag: Tag) {
  require extends(after.written, before.written), 1 <= number <= before.written.size

  claim after.at(number).date == before.at(number).date
  claim after.at(number).record.get(tag) == before.at(number).record.get(tag)

  equal_steps_leave_equal_values(after.steps()[..number], before.steps()[..number], tag)
}

pub proof fn last_step_is_the_record(history: History, tag: Tag) {
  claim history.at(history.steps().size).record.get(tag) == history.record.get(tag)
}

// ## In a file

// This file is the history, with its steps under some tag.
pub spec fn is_file_of(file: [u8], history: History) -> Bool {
  any stored: Record, tag: Tag {
    records.is_file_of(file, stored) and stores(stored, history, tag)
  }
}

pub fn decode(file: [u8]) -> History {
  // Every record is accepted, whatever it holds.
  claim succeeds == (records.decode(file) returns _)

  // Nothing is taken out of it but the steps.
  claim if succeeds {
    records.decode(file) returns stored and is_read_from(stored, result)
  }

  // What was stored is what's read.
  claim every history: History {
    if is_file_of(file, history) { succeeds and is_same(result, history) }
  }

  unpack(records.decode(file))
}

pub fn encode(take history: History, schema: Schema) -> List<u8> {
  claim is_file_of(result, old history)

  tag = history.free_tag(schema)
  records.encode(pack(history, tag))
}

// The steps also keep clear of this schema's tags, so that the older program can set its fields.
fn History.free_tag(self, schema: Schema) -> Tag {
  claim result <= @tag and @record.get(result) is none and not schema.names.has(result)

  var tag = @tag
  while @record.get(tag) is not none or schema.names.has(tag) {
    tag = Tag.of(Int(tag) - 1) else panic("the steps begin with billions of tags below them")
  }

  tag
}

fn pack(take history: History, tag: Tag) -> Record {
  proved require tag <= history.tag and history.record.get(tag) is none

  claim stores(result, old history, tag)

  var record = take history.record
  if history.written.is_empty() { return record }
  record.apply(Map.of_pairs([(tag, Update.put(value_for(take history.written)))]))
  record
}

fn unpack(take stored: Record) -> History {
  claim is_read_from(old stored, result)
  claim every history: History, tag: Tag {
    if stores(old stored, history, tag) { is_same(result, history) }
  }

  var record = stored, written = List<Step>(), found_at = first_tag
  if find_steps(record) is some(found) {
    (found_at, written) = take found
    record.apply(Map.of_pairs([(found_at, Update.remove)]))
  }

  prove every history: History, tag: Tag {
    if stores(old stored, history, tag) { record == history.record }
  } by {
    records.same_values_same_record(record, history.record)
  }

  History { record, written, tag: found_at }
}

// The steps only ever move down, so the lowest are the real ones, whatever else a record holds.
fn find_steps(record: Record) -> (Tag, List<Step>)? {
  claim match result {
    none => every tag: Tag { steps_in(record.get(tag)) is none }
    some((tag, steps)) => steps_in(record.get(tag)) is some(found)
      and identical(found, steps)
      and every lower: Tag {
        if lower < tag { steps_in(record.get(lower)) is none }
      }
  }

  claim every tag: Tag, written: List<Step> {
    if is_value_for(record.get(tag), written) {
      result is some((found_at, steps))
        and (found_at < tag or (found_at == tag and steps == written))
    }
  }

  for entry in record.entries {
    if steps_in(entry.value) is some(steps) { return (entry.tag, steps) }
  }

  none
}

fn value_for(take steps: List<Step>) -> List<u8> {
  claim if old steps.size > 0 { is_value_for(result, old steps) }

  marker + bytes.encode(Saved { steps })
}

fn steps_in(value: [u8]?) -> List<Step>? {
  claim if result is some(steps) {
    steps.size > 0 and value is some(stored) and stored.first() == 'H'
  }

  claim every steps: List<Step> {
    if is_value_for(value, steps) { result == steps }
  }

  saved = try bytes.try_decode<Saved>(try (try value).strip_prefix(marker))
  if saved.steps.is_empty() { none } else { saved.steps }
}

spec fn is_value_for(value: [u8]?, steps: [Step]) -> Bool {
  steps.size > 0 and value is some(stored) and stored.starts_with(marker) and any saved: Saved {
    identical(saved.steps, steps) and bytes.spells(stored[marker.size..], saved)
  }
}

// What's stored is the record, with the steps, if any, under this tag.
spec fn stores(stored: Record, history: History, tag: Tag) -> Bool {
  tag <= history.tag
    and is_around(stored, history, tag)
    and (history.written.is_empty() or is_value_for(stored.get(tag), history.written))
}

spec fn is_read_from(stored: Record, history: History) -> Bool {
  is_around(stored, history, history.tag)
    and (history.written.is_empty() or steps_in(stored.get(history.tag)) == history.written)
}

// What's stored is the record, except under the steps' tag, where the record has nothing.
spec fn is_around(stored: Record, history: History, tag: Tag) -> Bool {
  stored.version == history.record.version and every other: Tag {
    is_the_steps = history.written.size > 0 and other == tag
    history.record.get(other) == if is_the_steps { none } else { stored.get(other) }
  }
}

pub proof fn reads_back(history: History, schema: Schema) {
  claim if encode(history, schema) returns file { is_same(decode(file), history) }
}

// A file of just the values, as a copy is, reads back as those values, with one undated step. Only
// a forged file can have a second history among its values.
pub proof fn values_alone_read_back(file: [u8], record: Record) {
  require records.is_file_of(file, record), every tag: Tag { steps_in(record.get(tag)) is none }

  claim decode(file).record == record and decode(file).written.is_empty()
  claim decode(file).steps() is [only] and only.date is none
}

// The older program's edit is the engine's, of all that's stored. It leaves the steps to be found.
pub proof fn older_edit_keeps_steps(
  history: History,
  tag: Tag,
  stored: Record,
  schema: Schema,
  changes: engine.Changes,
) {
  require stores(stored, history, tag), history.written.size > 0

  claim if engine.changed(schema, stored, changes) returns after {
    find_steps(after) is some((_, steps)) and steps == history.written
  }
}
