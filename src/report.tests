import time { Date }
import ./helpers { record_of }
import ./record as records { Update, Updates }
import ./values

test "each reading has its own words" {
  expect describe(:not_taken) == "not taken"
  expect describe(:taken(:adjustment(0, :centimeters))) == "0 cm (checked, no change)"
  expect describe(:taken(:adjustment(0.0001, :millimeters))) == "+0.0001 mm"
  expect describe(:taken(:adjustment(-0.125, :inches))) == "-0.125 in"
  expect describe(:taken(:length(100, :centimeters))) == "100 cm"
  expect describe(:taken(:length(0, :centimeters))) == "0 cm"
  expect describe(:taken(:text("not taken"))) == `"not taken"`
}

test "zero and the smallest adjustments are shown in their own units" {
  (unit, symbol) = each((Unit.millimeters, "mm"), (Unit.centimeters, "cm"), (Unit.inches, "in"))
  expect describe(:taken(:adjustment(0, unit))) == "0 {symbol} (checked, no change)"
  expect describe(:taken(:adjustment(-0.005, unit))) == "-0.005 {symbol}"
  expect describe(:taken(:adjustment(-0.0001, unit))) == "-0.0001 {symbol}"
}

test "the largest amounts are shown in full" {
  expect describe_adjustment(922337203685477.5807, :inches) == "+922337203685477.5807 in"
  expect describe_adjustment(-922337203685477.5808, :inches) == "-922337203685477.5808 in"
}

test "a number is written as the standard library writes it" (amount: Amount) {
  expect quantity(if amount < 0 { "-" } else { "" }, amount, :inches)
    == "{amount.text().without_trailing_zeros()} in"
}

test "fields come in the schema's order, and then the unknown tags" {
  client = values.encode(:text("Ada\nhem 0 cm\u{1b}[2J\u{9b}"))
  record = record_of(5, [(1, client), (2, [0xff]), (3, [])])
  schema = schemas.parse("version 1\n4 hem adjustment cm\n3 hip length cm\n1 client text")
  expect text(schema, record).lines() == [
    "Saved under version 5, shown under version 1",
    "hem     not taken",
    "hip     not recognized by this version (kept)",
    "client  \"Ada\\nhem 0 cm\\u001b[2J\\u009b\"",
    "#2      not recognized by this version (kept)",
  ]
}

test "a step's rows are in show's order and words, and are lined up within that step" {
  schema = schemas.parse("version 1\n9 hem adjustment cm\n3 hip length cm\n5 client text")
  client = Update.put(values.encode(:text("Ada\u{202e}\n")))
  zero = Update.put(values.encode(:adjustment(0, :inches)))
  first: Updates = Map.of_pairs([(10, zero), (2, zero), (3, zero), (5, client), (9, zero)])
  second: Updates = Map.of_pairs([(2, client), (9, :remove), (10, :remove)])
  steps = [
    Step { date: Date { year: 999, month: 1, day: 5 }, updates: Map() },
    Step { date: none, updates: first },
    Step { date: none, updates: second },
  ]

  kept = "not recognized by this version (kept)"
  expect history_text(schema, steps).lines() == [
    "Step 1, 0999-01-05",
    "Step 2, no date",
    "  hem     not taken -> 0 in (checked, no change)",
    "  hip     not taken -> {kept}",
    "  client  not taken -> \"Ada\\u202e\\n\"",
    "  #2      not taken -> {kept}",
    "  #10     not taken -> {kept}",
    "Step 3, no date",
    "  hem  0 in (checked, no change) -> not taken",
    "  #2   {kept} -> {kept}",
    "  #10  {kept} -> not taken",
  ]
}

test "a list of labels is in a step's order" {
  schema = schemas.parse("version 1\n9 hem adjustment cm\n3 hip length cm\n5 client text")
  expect labels_text(schema, [10, 3, 2, 9]) == "hem, hip, #2, #10"
}

// Reads a text back from the report, as a program that was given only the report would.
fn shown_text(saved: Str) -> Text? {
  record = record_of(1, [(1, values.encode(:text(saved)))])
  [_, line] = text(schemas.parse("version 1\n1 notes text"), record).lines() else return none
  expect not line.chars.any(char => char.is_unsafe_to_print())
  json.unquote(try line.strip_prefix("notes  "))
}

test "any text can be read back from the report" (saved: Text) { expect shown_text(saved) == saved }

test "a character that isn't safe to print is neither dropped nor replaced" {
  unsafe = each("\u{200e}", "\u{200f}", "\u{61c}", "\u{202e}", "\u{7f}", "\u{2028}", "\u{10fe80}")
  saved = each(unsafe, "שרה{unsafe} \\{unsafe}\"  ")
  expect shown_text(saved) == saved
}
