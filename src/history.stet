// A record with its history.
//
// The steps are stored as one more value in the record's file. The older program doesn't recognize
// that value, so it keeps it byte for byte. It's known by its bytes and not by its tag, since any
// tag can be a field's, and it moves to a lower tag to make way for one.
//
//     "HISTORY1" | Saved, in Stet's binary format
import bytes { Bytes }
import time { Date }
import ./record as records { Record, Tag, Update, Version }
import ./schemas { Schema }
import ./steps { Step, difference, lead_to, replay }

const marker: [u8] = "HISTORY1".bytes

// Nobody is likely to choose this for a field, as they might 0 or the highest tag.
const first_tag: Tag = 4_051_113_061

data Saved { steps: List<Step> }
Saved is Bytes { is_saved = true }

// `record` has the values as they stand, and not the stored steps, which were found at `tag`.
// `written` leaves out whatever the older program has changed since the last of them.
pub type History { pub readonly record: Record, pub readonly written: List<Step>, tag: Tag }

// A record as one of its steps left it.
pub data Past { number: Int, step_count: Size, date: Date?, record: Record }

pub data NoSuchStep { step_count: Size }

// The history of a record that's being saved.
pub fn History.new(take record: Record, date: Date) -> History {
  first = Step { date, updates: difference(Record.new(record.version), record) }
  History { record, written: [first], tag: first_tag }
}

// Returns every step, oldest first.
pub fn History.steps(self) -> List<Step> {
  claim result.size > 0 and lead_to(result, @record)

  var all = copy @written
  if @unwritten_step() is some(step) { all.push(step) }
  all
}

// Steps are numbered from 1.
pub fn History.at(self, number: Int) -> Past fails NoSuchStep {
  claim succeeds == (1 <= number <= @steps().size)
  claim if succeeds {
    lead_to(@steps()[..number], result.record)
      and result.number == number
      and result.step_count == @steps().size
      and result.date == @steps()[number - 1].date
  }

  all = @steps()
  if number < 1 or number > all.size { fail NoSuchStep { step_count: all.size } }
  record = replay(all[..number], @record.version)
  Past { number, step_count: all.size, date: all[number - 1].date, record }
}

fn History.unwritten_step(self) -> Step? {
  updates = difference(replay(@written, @record.version), @record)
  if updates.is_empty() and not @written.is_empty() { return none }
  Step { date: none, updates }
}

// Replaces the record with an edit of it, which is a new step if any value differs.
pub fn History.advance(edit self, take after: Record, date: Date) {
  updates = difference(@record, after)
  if not updates.is_empty() {
    if @unwritten_step() is some(step) { @written.push(step) }
    @written.push(Step { date, updates })
  }

  @record = after
}

// ## In a file

pub fn decode(file: [u8]) -> History {
  var record = records.decode(file)
  (tag, written) = find_steps(record) else return History { record, written: [], tag: first_tag }
  record.apply(Map.of_pairs([(tag, Update.remove)]))
  History { record, written, tag }
}

// The steps also keep clear of this schema's tags, so that the older program can set its fields.
pub fn encode(take history: History, schema: Schema) -> List<u8> {
  var record = take history.record
  if not history.written.is_empty() {
    var tag = history.tag
    while record.get(tag) is not none or schema.names.has(tag) {
      tag = Tag.of(Int(tag) - 1) else panic("no record or schema has billions of tags")
    }

    value = marker + bytes.encode(Saved { steps: take history.written })
    record.apply(Map.of_pairs([(tag, Update.put(value))]))
  }

  records.encode(record)
}

// The steps only ever move down, so the lowest are the real ones, whatever else a record holds.
fn find_steps(record: Record) -> (Tag, List<Step>)? {
  for entry in record.entries {
    if steps_in(entry.value) is some(steps) { return (entry.tag, steps) }
  }

  none
}

fn steps_in(value: [u8]) -> List<Step>? {
  saved = try bytes.try_decode<Saved>(try value.strip_prefix(marker))
  if saved.steps.is_empty() { none } else { saved.steps }
}
