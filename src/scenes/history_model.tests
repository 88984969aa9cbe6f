// A model of the history, on top of the shop's. It's written from README.md and NOTES.md, and keeps
// a whole copy of the record for each step.
import server/scenarios { read_file_bytes, write_file }
import ../engine { Change }
import ../main { printed, refuse, restore_all_but, shown, succeed, with_tool, write_as_older }
import ./shop_model {
  Column, Computer, Digit, Finding, Input, Number, Refused, Request, Shop, Visit, refused,
  write_schemas,
}

data Snapshot { date: Text, findings: Map<Int, Finding> }
data Ledger { shop: Shop, written: List<Snapshot> = [] }

fn Ledger.steps(self) -> List<Snapshot> {
  if @written.last() is some(last) and last.findings == @shop.findings { return copy @written }
  @written + [Snapshot { date: "no date", findings: @shop.findings }]
}

fn Ledger.record(edit self, shop: Shop, date: Str) {
  if shop.findings != @shop.findings {
    @written = @steps() + [Snapshot { date, findings: shop.findings }]
  }

  @shop = shop
}

fn Ledger.restored(self, computer: Computer, number: Int, named: [Column]) -> Shop {
  steps = @steps()
  past = steps.get(number - 1)
    else fail Refused { message: "ada has no such step. Its last is step {steps.size}" }
  var shop = Shop { ..@shop, saved_under: computer.version }
  for column in if named.is_empty() { computer.columns() } else { copy named } {
    obstacle = if is_foreign(shop.findings, column) {
      "it holds a value that this version doesn't recognize, and must keep"
    } else if is_foreign(past.findings, column) {
      "at that step it held a value that this version doesn't recognize"
    } else {
      _ = shop.findings.swap_remove(column.tag)
      if past.findings.get(column.tag) is some(found) { shop.findings[column.tag] = found }
      continue
    }

    if not named.is_empty() { fail refused(column.name, obstacle) }
  }

  shop
}

fn is_foreign(findings: Map<Int, Finding>, column: Column) -> Bool {
  findings.get(column.tag) is some(found) and found.holds != column.holds
}

fn words_for(findings: Map<Int, Finding>, tag: Int, reader: Computer) -> Text {
  found = findings.get(tag) else return "not taken"
  is_known = reader.columns().any(column => column.tag == tag and column.holds == found.holds)
  if is_known { found.words } else { "not recognized by this version (kept)" }
}

fn Computer.labels(self) -> Map<Int, Text> {
  var labels = Map.of(@columns(), column => (column.tag, copy column.name.name))
  for tag in 0..10 { _ = labels.get_or_insert(tag, "#{tag}") }
  labels
}

// The labels of the values that aren't as this step left them.
fn Ledger.unlike_step(self, number: Int, reader: Computer) -> List<Text> {
  past = @steps()[number - 1].findings
  reader.labels().filter((tag, _) => past.get(tag) != @shop.findings.get(tag)).values()
}

fn Ledger.report(self, reader: Computer) -> List<Text> {
  labels = reader.labels()
  var lines = List<Text>(), before = Map<Int, Finding>()
  for at, step in @steps() {
    lines.push("Step {at + 1}, {step.date}")
    changed = labels.filter((tag, _) => before.get(tag) != step.findings.get(tag))
    width = (changed.map((_, label) => label.size).max() else 0) + 2
    for tag, label in changed {
      words = "{words_for(before, tag, reader)} -> {words_for(step.findings, tag, reader)}"
      lines.push("  {label.pad_end(width)}{words}")
    }

    before = step.findings
  }

  lines
}

// Fields and inputs come from a few that are accepted, so that steps pile up and values come back.
type Place = Int where 0 <= it <= 4
type Choice = clear | zero | one
type Action = update(Choice) | older_update(Choice) | restore(step: Digit, is_named: Bool)
data Call { computer: Computer, places: (Place, Place), action: Action }
type Calls = List<Call> where it.size <= 20

// The first place is tag 9, in which no version recognizes another's value.
fn Call.columns(self) -> List<Column> {
  columns = @computer.columns().sorted_by(column => column.tag).last_items(5).reversed()
  Set.of([@places.0, @places.1]).keys().map(place => copy columns[place])
}

fn Call.visit(self, choice: Choice) -> Visit {
  input: Input = match choice {
    :clear => :clear
    :zero => :zero
    :one => :number(Number { is_negative: false, whole: 1, places: [] })
  }

  Visit { computer: @computer, requests: @columns().map(c => Request { name: c.name, input }) }
}

// Makes the call in the program and in the model.
fn Ledger.make(edit self, call: Call, date: Str) {
  common = "{call.computer.name} ada --date {date}"
  match call.action {
    :update(choice) => {
      visit = call.visit(choice)
      command = "edit {common} {visit.requests.map(request => request.argument()).join(" ")}"
      shop = @shop.after(visit) catch no { return refuse(command, no.exit_code, no.message) }
      succeed(command)
      @record(shop, date)
    }
    :older_update(choice) => {
      change: Change = match choice {
        :clear => :clear
        :zero => :set("0")
        :one => :set("1")
      }

      @shop = @shop.after(call.visit(choice)) catch _ { return }
      write_as_older(call.computer.name, Map.of(call.columns(), c => (copy c.name.name, change)))
    }
    :restore(step, is_named) => {
      named = if is_named { call.columns() } else { [] }
      command = "restore {common} {step} {named.map(column => column.name.name).join(" ")}"
      shop = @restored(call.computer, step, named) catch no {
        return refuse(command, no.exit_code, no.message)
      }

      @record(shop, date)
      unlike = @unlike_step(step, call.computer)
      if is_named or unlike.is_empty() { return succeed(command) }
      restore_all_but(unlike.join(", "), command)
    }
  }
}

fn Ledger.compare(self, reader: Computer) {
  expect shown("{reader.name} ada") == @shop.report(reader)
  expect printed("history {reader.name} ada") == @report(reader)
  steps = @steps()
  for at, step in steps {
    var lines = Shop { ..@shop, findings: step.findings }.report(reader)
    lines[0] = "Step {at + 1} of {steps.size}, {step.date}, shown under version {reader.version}"
    expect shown("{reader.name} ada --step {at + 1}") == lines
  }
}

test "every computer sees every step, whichever made it" (calls: Calls, is_older: Bool)
    with scenarios {
  with_tool(() => {
    write_schemas()
    var ledger = Ledger { shop: Shop { saved_under: 1 } }
    if is_older {
      write_as_older("oldest", Map())
    } else {
      succeed("save oldest ada --date 2027-02-01")
      ledger.written.push(Snapshot { date: "2027-02-01", findings: Map() })
    }

    for at, call in calls {
      ledger.make(call, "2027-01-{(31 - at).zero_pad(2)}")
      expect printed("history {call.computer.name} ada") == ledger.report(call.computer)
    }

    for reader in Computer.all { ledger.compare(reader) }

    // Its copy is the same record, with no step written.
    succeed("copy ada workshop")
    write_file("ada", read_file_bytes("workshop") else panic("it was just copied"))
    for reader in Computer.all { Ledger { shop: ledger.shop }.compare(reader) }
  })
}

// Generated restores often name a step that isn't there, so this goes back to each one in turn.
test "whoever restores a step, each value is either put back or listed" with scenarios {
  (writer, restorer, count) = (each(Computer.all), each(Computer.all), each(1..=4))
  with_tool(() => {
    write_schemas()
    write_as_older("oldest", Map())
    var ledger = Ledger { shop: Shop { saved_under: 1 } }
    changes = [
      Call { computer: writer, places: (0, 1), action: :update(:one) },
      Call { computer: writer, places: (2, 3), action: :update(:zero) },
      Call { computer: writer, places: (0, 1), action: :older_update(:zero) },
      Call { computer: writer, places: (0, 2), action: :update(:clear) },
    ]

    for change in changes[..count] { ledger.make(change, "2027-01-05") }
    for step in 1..=count + 1 {
      going_back = Call { computer: restorer, places: (0, 0), action: :restore(step, false) }
      ledger.make(going_back, "2027-01-06")
    }

    ledger.compare(writer)
  })
}
