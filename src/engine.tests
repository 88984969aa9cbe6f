import ./helpers { record_of }

const older = "version 1\n1 waist length cm\n2 sleeve adjustment cm\n3 hem adjustment cm"
const newer = "version 2\n1 girth length in\n2 sleeve adjustment cm\n3 hem text\n4 notes text"

fn after(schema: Str, before: Record, name: Str, change: Change) -> Record {
  var changes = Map<Text, Change>()
  changes[name] = change
  changed(schemas.parse(schema), before, changes)
}

fn reading(schema: Str, record: Record, name: Str) -> Reading {
  read(record, schemas.parse(schema).fields[name])
}

test "zero isn't the same as not taken" {
  blank = Record.new(1)
  expect reading(older, blank, "sleeve") == :not_taken
  checked = after(older, blank, "sleeve", :set("0"))
  expect reading(each(older, newer), checked, "sleeve") == :taken(:adjustment(0, :centimeters))
  expect after(older, checked, "sleeve", :clear) == blank
}

test "a field that's renamed or given another unit keeps its value and its unit" {
  record = after(older, Record.new(1), "waist", :set("82.5"))
  expect reading(newer, record, "girth") == :taken(:length(82.5, :centimeters))
  expect reading(older, after(newer, record, "girth", :set("32")), "waist")
    == :taken(:length(32, :inches))
}

test "any bytes under an unknown tag survive an edit" (bytes: List<u8>) {
  record = record_of(7, [(99, bytes)])
  edited = after(older, record, "waist", each(Change.clear, Change.set("80")))
  expect edited.get(99) == bytes
  expect edited.version == 1
}

test "a value of another kind can't be replaced or cleared" {
  record = after(newer, Record.new(2), "hem", :set("cuffed"))
  expect reading(older, record, "hem") == :unrecognized
  expect after(older, record, "hem", each(Change.clear, Change.set("0"))) fails Refusal {
    reason: :holds_unrecognized,
    ..,
  }
}

test "an unknown name or a bad value is refused" {
  expect after(older, Record.new(1), "notes", :clear) fails Refusal { reason: :no_such_field, .. }
  expect after(older, Record.new(1), "waist", :set("-1")) fails Refusal {
    reason: :bad_value(:negative),
    ..,
  }
}
