// A model of a shop whose three computers have different versions of the schema. It's written from
// README.md and NOTES.md, and shares no code with the program.
import server/scenarios { write_file }
import ../main { refuse, shown, succeed, with_tool }

pub type Name = sleeve | hem | cuff | waist | girth | client | customer | ease
pub type Holds = text | length | adjustment
pub data Column { tag: Int, name: Name, holds: Holds, unit: Text }

pub table Computer | version: Int {
  oldest           | 1
  middle           | 2
  newest           | 3
}

// The versions add, drop and reorder fields, rename tags 1 and 4, change the units of 1, 2 and 5,
// change the kind of 9, and give the name "waist" to another tag.
pub fn Computer.columns(self) -> List<Column> {
  match self {
    :oldest => [
      column(7, :sleeve, :adjustment, "cm"),
      column(2, :hem, :adjustment, "cm"),
      column(1, :waist, :length, "cm"),
      column(4, :client, :text, ""),
      column(9, :ease, :adjustment, "mm"),
    ]
    :middle => [
      column(2, :hem, :adjustment, "in"),
      column(5, :cuff, :adjustment, "cm"),
      column(7, :sleeve, :adjustment, "cm"),
      column(9, :ease, :length, "mm"),
      column(1, :girth, :length, "mm"),
      column(4, :client, :text, ""),
    ]
    :newest => [
      column(4, :customer, :text, ""),
      column(5, :cuff, :adjustment, "mm"),
      column(2, :hem, :adjustment, "cm"),
      column(1, :girth, :length, "in"),
      column(8, :waist, :length, "cm"),
      column(9, :ease, :text, ""),
    ]
  }
}

fn column(tag: Int, name: Name, holds: Holds, unit: Str) -> Column {
  Column { tag, name, holds, unit }
}

pub type Digit = Int where 0 <= it <= 9
pub type Places = List<Digit> where it.size <= 4
pub data Number { is_negative: Bool, whole: u32, places: Places }

pub table Phrase | typed: Str        | quoted: Str {
  name           | "Zoë  O = B"      | `"Zoë  O = B"`
  lookalike      | "not taken"       | `"not taken"`
  two_lines      | "\"x\"\nhem 0 cm" | `"\"x\"\nhem 0 cm"`
  too_fine       | "0.00001"         | `"0.00001"`
}

pub type Input = clear | zero | number(Number) | phrase(Phrase)
pub data Request { name: Name, input: Input }
pub type Requests = List<Request> where 1 <= it.size <= 3
pub data Visit { computer: Computer, requests: Requests }

// What's stored under a tag, as the words that every version of that kind has to show for it.
pub data Finding { holds: Holds, words: Text }
pub data Shop { findings: Map<Int, Finding> = Map(), saved_under: Int }
pub data Refused { exit_code: u8 = 1, message: Text }

fn Number.typed(self) -> Text {
  point = if @places.is_empty() { "" } else { "." }
  "{if @is_negative { "-" } else { "" }}{@whole}{point}{@places.map(digit => "{digit}").join("")}"
}

fn Number.words(self, column: Column) -> Text {
  var places = copy @places
  while places.last() == 0 { _ = places.pop() }
  size = Number { is_negative: false, whole: @whole, places }.typed()
  match (column.holds, size == "0", @is_negative) {
    (:text, _, _) => "\"{@typed()}\""
    (:length, false, true) => fail refused(column.name, "a length can't be negative")
    (:length, _, _) => "{size} {column.unit}"
    (:adjustment, true, _) => "0 {column.unit} (checked, no change)"
    (:adjustment, false, true) => "-{size} {column.unit}"
    (:adjustment, false, false) => "+{size} {column.unit}"
  }
}

pub fn refused(name: Name, reason: Str) -> Refused { Refused { message: "{name.name}: {reason}" } }

pub fn Request.argument(self) -> Text {
  match @input {
    :clear => "--clear {@name.name}"
    :zero => "{@name.name}=0"
    :number(number) => "{@name.name}={number.typed()}"
    :phrase(phrase) => "'{@name.name}={phrase.typed}'"
  }
}

fn Shop.apply(edit self, computer: Computer, request: Request) {
  Request { name, input } = request
  column = computer.columns().first_where(known => known.name == name)
    else fail refused(name, "this version of the schema has no such field")
  if @findings.get(column.tag) is some(found) and found.holds != column.holds {
    fail refused(name, "it holds a value that this version doesn't recognize, and must keep")
  }

  words = match input {
    :clear => {
      _ = @findings.swap_remove(column.tag)
      return
    }
    :zero => Number { is_negative: false, whole: 0, places: [] }.words(column)
    :number(number) => number.words(column)
    :phrase(phrase) if column.holds is :text => phrase.quoted
    :phrase(_) =>
      fail refused(name, "expected a number with at most four decimal places, such as 82.5")
  }

  @findings[column.tag] = Finding { holds: column.holds, words }
}

pub fn Shop.after(self, visit: Visit) -> Shop {
  // If several requests are wrong, the message is about a value before it's about a --clear.
  requests = visit.requests.sorted_by(request => request.input is :clear)
  for at, request in requests {
    if requests[..at].any(earlier => earlier.name == request.name) {
      fail Refused { ..refused(request.name, "the field is named twice"), exit_code: 2 }
    }
  }

  var shop = Shop { ..self, saved_under: visit.computer.version }
  for request in requests { shop.apply(visit.computer, request) }
  shop
}

pub fn Shop.report(self, reader: Computer) -> List<Text> {
  kept = "not recognized by this version (kept)"
  columns = reader.columns()
  width = (columns.map(column => column.name.name.size).max() else 0) + 2
  var lines = List<Text>()
  lines.push("Saved under version {@saved_under}, shown under version {reader.version}")
  for column in columns {
    words = match @findings.get(column.tag) {
      none => "not taken"
      some(found) => if found.holds == column.holds { found.words } else { kept }
    }

    lines.push(column.name.name.pad_end(width) + words)
  }

  for tag in @findings.keys().sorted() {
    if columns.all(column => column.tag != tag) { lines.push("#{tag}".pad_end(width) + kept) }
  }

  lines
}

pub fn write_schemas() {
  for computer in Computer.all {
    lines = computer.columns().map(c => "{c.tag} {c.name.name} {c.holds.name} {c.unit}\n")
    write_file("./{computer.name}", "version {computer.version}\n{lines.join("")}")
  }
}

// Makes each visit in the program and in the model, and compares what every computer then sees. The
// first visit that's accepted saves the record, or begins by saving an empty one if it clears.
fn check_visits(visits: [Visit]) {
  write_schemas()
  var shop = Shop { saved_under: 1 }, exists = false
  for visit in visits {
    if not exists and visit.requests.any(request => request.input is :clear) {
      succeed("save oldest ada")
      exists = true
    }

    arguments = visit.requests.map(request => request.argument()).join(" ")
    command = "{if exists { "edit" } else { "save" }} {visit.computer.name} ada {arguments}"
    shop = shop.after(visit) catch refusal {
      refuse(command, refusal.exit_code, refusal.message)
      continue
    }

    succeed(command)
    exists = true
    for reader in Computer.all { expect shown("{reader.name} ada") == shop.report(reader) }
  }
}

test "every computer sees the latest finding, whichever made it" (visits: List<Visit>)
    with scenarios {
  with_tool(() => check_visits(visits))
}

// Generated visits are often refused, so this gives every field each sort of input in turn, on top
// of a record in which another computer, or the same one, has filled in all of its own.
test "every computer can change each field of every other's record" with scenarios {
  (first, second) = (each(Computer.all), each(Computer.all))
  inputs: List<Input> = [
    :number(Number { is_negative: true, whole: 0, places: [0, 0, 5] }),
    :zero,
    :phrase(:lookalike),
    :clear,
    :number(Number { is_negative: false, whole: 1, places: [5, 0] }),
  ]

  var visits = first.columns().map(column => visit_for(first, column, inputs[4]))
  for column in second.columns() {
    for input in inputs { visits.push(visit_for(second, column, input)) }
  }

  with_tool(() => check_visits(visits))
}

fn visit_for(computer: Computer, column: Column, input: Input) -> Visit {
  Visit { computer, requests: [Request { name: column.name, input }] }
}
