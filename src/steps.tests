import ./helpers { record_of }

test "a step holds only what it changed, and an empty value isn't a missing one" {
  before = record_of(1, [(1, ['a']), (2, ['b']), (3, [])])
  after = record_of(2, [(1, ['a']), (2, ['c']), (4, [])])
  expect difference(before, after)
    == Map.of_pairs([(Tag(2), Update.put(['c'])), (3, :remove), (4, :put([]))])

  expect difference(before, before).is_empty()
}

// There are few tags, so that the records share some.
type Values = List<(Bool, Bool, List<u8>)>

test "replaying the steps gives back each record in turn" (fittings: List<Values>) {
  var steps = List<Step>(), seen: List<Record> = [Record.new(1)]
  for values in fittings {
    record = record_of(1, values.map(((high, low, value)) => (tag_of(high, low), value)))
    steps.push(Step { date: none, updates: difference(seen[steps.size], record) })
    seen.push(record)
  }

  for count, record in seen { expect replay(steps[..count], 1) == record }
}

fn tag_of(high: Bool, low: Bool) -> Tag {
  (if high { 2 } else { 0 }) + (if low { 1 } else { 0 })
}
