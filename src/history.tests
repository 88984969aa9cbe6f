import codec
import ./helpers { record_of }

const monday = Date { year: 2027, month: 1, day: 4 }
const friday = Date { year: 2027, month: 1, day: 8 }

fn no_fields() -> Schema { schemas.parse("version 1") }

fn holding(value: Str) -> Record { record_of(1, [(1, copy value.bytes)]) }

fn step(date: Date?, value: Str) -> Step {
  Step { date, updates: Map.of_pairs([(Tag(1), Update.put(copy value.bytes))]) }
}

fn reopened(history: History) -> History { decode(encode(history, no_fields())) }

// The older program sees only a record, and edits that.
fn after_older_edit(history: History, value: Str) -> History {
  var record = records.decode(encode(history, no_fields()))
  record.apply(step(none, value).updates)
  decode(records.encode(record))
}

fn stored_tags(file: [u8]) -> List<Tag> { records.decode(file).entries.map(entry => entry.tag) }

test "only an edit that changes a value adds a step" {
  var history = History(holding("a"), friday)
  history.advance(record_of(2, [(1, ['a'])]), friday)
  expect history.steps() == [step(friday, "a")] and history.record.version == 2
  history.advance(holding("b"), monday)
  expect reopened(history).steps() == [step(friday, "a"), step(monday, "b")]
  expect reopened(history).record == holding("b")
}

test "a record that only the older program has written has one step, even if it's empty" {
  expect decode(records.encode(holding("a"))).steps() == [step(none, "a")]
  expect decode(records.encode(Record.new(1))).steps() == [Step { date: none, updates: Map() }]
}

test "the older program's edits are one step, until a new one follows it" {
  saved = History(holding("a"), monday)
  var history = after_older_edit(saved, "b")
  history.advance(holding("b"), friday)
  expect after_older_edit(history, "a").steps() == saved.steps()

  history = after_older_edit(history, "c")
  expect history.steps() == [step(monday, "a"), step(none, "c")]
  history.advance(holding("a"), friday)
  expect after_older_edit(history, "d").steps()
    == [step(monday, "a"), step(none, "c"), step(friday, "a"), step(none, "d")]
}

test "the steps make way for a value and for a schema's field, and don't move back" {
  var history = reopened(History(Record.new(1), monday))
  record = record_of(1, [(first_tag, ['a'])])
  history.advance(record, friday)
  file = encode(history, schemas.parse("version 1\n{first_tag - 1} notes text"))
  expect stored_tags(file) == [first_tag - 2, first_tag]
  expect decode(file).record == record and decode(file).steps() == history.steps()
  expect stored_tags(encode(decode(file), no_fields())) == stored_tags(file)
}

test "a value that only begins as a history does is kept like any other" (rest: List<u8>) {
  whole = bytes.encode(Saved { steps: [step(monday, "a")] })
  ending = each(rest, whole + [0], copy whole[..whole.size - 1], bytes.encode(Saved { steps: [] }))
  record = record_of(1, [(each(Tag(0), first_tag), marker + ending)])
  var history = decode(records.encode(record))
  expect history.record == record and history.written.is_empty()

  var edited = copy record
  edited.apply(step(friday, "a").updates)
  history.advance(edited, friday)
  expect reopened(history).record == edited and reopened(history).written.size == 2
}

// Files are saved in this layout, so it must never change.
test "the layout" {
  var history = decode(records.encode(holding("a")))
  history.advance(Record.new(1), monday)
  value = records.decode(encode(history, no_fields())).entries[0].value
  parts = [
    "81019d",                 // a record with the field `steps`
    "a2022b088310",           // two records with the fields `date` and `updates`
    "e0" + "6201c19cf04161",  // no date, and tag 1 is put as "a"
    "195651" + "6201c06fce",  // 20,822 days after 1970 began, and tag 1 is removed
  ]

  expect value == concat(["HISTORY1", codec.from_hex(parts.join("")) else panic("it's hex")])
}
