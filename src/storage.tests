import system { FakeDisk }
import ./engine { Change }
import ./helpers { record_of }
import ./copies

with Fs, Disk, FileInfo, FileControl = FakeDisk.new()

const day = Date { year: 2027, month: 1, day: 5 }

fn schema() -> Schema { schemas.parse("version 1\n1 waist length cm") }

fn waist(typed: Str) -> Changes {
  var changes = Map<Text, Change>()
  changes["waist"] = :set(typed)
  changes
}

fn record_with_waist(typed: Str) -> Record { engine.changed(schema(), Record.new(1), waist(typed)) }

test "a record is created, loaded and updated" {
  create("ada", schema(), waist("80"), day)
  expect load("ada").record == record_with_waist("80")
  update("ada", schema(), waist("81"), day)
  expect load("ada").record == record_with_waist("81")
}

test "creating can be repeated, but never replaces a record" {
  create("ada", schema(), waist("80"), day)
  create("ada", schema(), waist("80"), day)
  expect create("ada", schema(), waist("81"), day) fails AlreadyExists {}
  expect load("ada").record == record_with_waist("80")
}

test "updating doesn't create a record" {
  expect update("ada", schema(), waist("80"), day) fails io.Error { reason: :missing, .. }
  expect not io.exists("ada")
}

test "a damaged file, even an empty one, is left as it is" {
  damaged = each(List<u8>(), copy records.encode(record_with_waist("80"))[..30])
  Fs.files["ada"] = damaged
  expect load("ada") fails Damaged { role: :record, damage: :not_a_record | :wrong_size }
  expect update("ada", schema(), waist("81"), day) fails Damaged {
    role: :record,
    damage: :not_a_record | :wrong_size,
  }

  expect create("ada", schema(), waist("80"), day) fails Damaged {
    role: :record,
    damage: :not_a_record | :wrong_size,
  }

  expect io.read("ada") == damaged
}

test "a full disk leaves the old record" {
  create("ada", schema(), waist("80"), day)
  Fs.free_bytes = 0
  expect update("ada", schema(), waist("81"), day) fails io.Error { reason: :full, .. }
  expect load("ada").record == record_with_waist("80")
}

test "creating is repeated for the values and the version alone, whatever the history" {
  if each(true, false) {
    Fs.files["ada"] = records.encode(record_with_waist("80"))
  } else {
    create("ada", schema(), waist("79"), day)
    update("ada", schema(), waist("80"), day)
  }

  before = io.read("ada")
  create("ada", schema(), waist("80"), Date { ..day, year: 2028 })
  expect create("ada", schema(), waist("79"), day) fails AlreadyExists {}
  later = schemas.parse("version 2\n1 waist length cm")
  expect create("ada", later, waist("80"), day) fails AlreadyExists {}
  expect io.read("ada") == before
}

test "a copy keeps a value that looks like a history, in part or in whole" {
  create("bo", schema(), waist("80"), day)
  steps = records.decode(io.read("bo")).entries[1]
  value = each(copy steps.value[..steps.value.size - 1], steps.value)
  Fs.files["ada"] = records.encode(record_of(1, [(steps.tag, steps.value), (steps.tag + 1, value)]))
  copies.copy_record("ada", "workshop", may_replace: false)
  expect io.read("workshop") == records.encode(record_of(1, [(steps.tag + 1, value)]))
}
