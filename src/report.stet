// Lays out a record, or its history, for a person to read.
import json
import time { Date }
import unicode
import ./engine { Reading }
import ./history { Past }
import ./kinds
import ./record as records { Record, Tag }
import ./schemas { Schema }
import ./steps { Revision, Step, revisions }
import ./values { Amount, Unit }

const units_per_whole = 10_000
const printable_ascii = ascii_set_where(byte => byte is ' '..='~')

data Row { label: Text, words: Text }

pub fn text(schema: Schema, record: Record) -> Text {
  claim any lay_out(rows) returned lines {
    lists(rows, schema, record)
      and result
        == "Saved under version {record.version}, shown under version {schema.version}\n{lines}"
  }

  "Saved under version {record.version}, shown under version {schema.version}\n"
    + lay_out(rows_of(schema, record))
}

pub fn step_text(schema: Schema, past: Past) -> Text {
  claim any lay_out(rows) returned lines {
    lists(rows, schema, past.record) and result == step_heading(schema, past) + lines
  }

  step_heading(schema, past) + lay_out(rows_of(schema, past.record))
}

fn step_heading(schema: Schema, past: Past) -> Text {
  "Step {past.number} of {past.step_count}, {date_words(past.date)}, "
    + "shown under version {schema.version}\n"
}

fn rows_of(schema: Schema, record: Record) -> List<Row> {
  claim lists(result, schema, record)

  var rows = List<Row>()
  for name, field in schema.fields {
    rows.push(Row { label: name, words: describe(engine.read(record, field)) })
  }

  for entry in record.entries {
    if not schema.names.has(entry.tag) {
      rows.push(Row { label: "#{entry.tag}", words: describe(:unrecognized) })
    }
  }

  rows
}

pub fn history_text(schema: Schema, steps: [Step]) -> Text {
  var lines = ""
  for at, revised in revisions(steps) {
    // A step's rows are sorted, since going through every field for each step would be slow.
    rows = revised
      .sorted_by(revision => rank(schema, revision.tag))
      .map(revision => revision_row(schema, revision))
    lines.add("Step {at + 1}, {date_words(steps[at].date)}\n{lay_out(rows)}")
  }

  lines
}

fn revision_row(schema: Schema, revision: Revision) -> Row {
  before = describe(engine.read_tag(schema, revision.tag, revision.before))
  after = describe(engine.read_tag(schema, revision.tag, revision.after))
  Row { label: "  {label_of(schema, revision.tag)}", words: "{before} -> {after}" }
}

// Lists these tags on one line, with the history's labels and in its order.
pub fn labels_text(schema: Schema, tags: [Tag]) -> Text {
  tags.sorted_by(tag => rank(schema, tag)).map(tag => label_of(schema, tag)).join(", ")
}

// The schema's fields come first, in its order, and then the other tags.
fn rank(schema: Schema, tag: Tag) -> (Int, Tag) {
  (schema.names.position(tag) else schema.names.size, tag)
}

fn label_of(schema: Schema, tag: Tag) -> Text {
  if schema.names.get(tag) is some(name) { copy name } else { "#{tag}" }
}

fn date_words(date: Date?) -> Text {
  if date is some(day) { "{day}" } else { "no date" }
}

fn lay_out(take rows: List<Row>) -> Text {
  var cells = List<List<Text>>()
  for row in take rows {
    Row { label, words } = take row
    cells.push([label, escape_unprintable(words)])
  }

  unicode.format_table(cells, [])
}

// JSON's quoting leaves some characters that aren't safe to print, and the table would drop or
// replace them. Only a quoted text can have any, so JSON's escapes fit.
fn escape_unprintable(take words: Text) -> Text {
  if words.bytes.skip(0, printable_ascii) == words.size { return words }
  var escaped = ""
  for char in words.chars {
    if char.is_unsafe_to_print() {
      for code_unit in "{char}".to_utf16() { escaped.add("\\u{Int(code_unit).hex(4)}") }
    } else {
      escaped.push_char(char)
    }
  }

  escaped
}

fn describe(reading: Reading) -> Text {
  claim (result == "not taken") == (reading is :not_taken)
  claim says(result, reading)

  match reading {
    :not_taken => "not taken"
    :unrecognized => "not recognized by this version (kept)"

    // The quotes keep a text from passing for any of the others.
    :taken(:text(words)) => json.quote(words)
    :taken(:length(length, unit)) => quantity("", length, unit)
    :taken(:adjustment(amount, unit)) => describe_adjustment(amount, unit)
  }
}

fn describe_adjustment(amount: Amount, unit: Unit) -> Text {
  claim says_adjustment(result, amount, unit)

  if amount == 0 { return "0 {unit.symbol} (checked, no change)" }
  quantity(if amount > 0 { "+" } else { "-" }, amount, unit)
}

// Writes the sign, the amount without a sign of its own or trailing zeros, and the unit.
fn quantity(sign: Str, amount: Amount, unit: Unit) -> Text {
  proved require if amount < 0 { sign == "-" } else { sign == "+" or sign == "" }

  claim says_quantity(result, amount, unit)
  claim if sign == "" { '0' <= result[0] <= '9' } else { result[0] == sign[0] }

  whole = "{(amount.units / units_per_whole).abs()}"
  places = (amount.units % units_per_whole).abs().zero_pad(Amount.places)
  fraction = places.trim_end_chars("0")
  number = if fraction.is_empty() { "{sign}{whole}" } else { "{sign}{whole}.{fraction}" }
  proof number_reads_back((amount.units % units_per_whole).abs(), 4)
  prove places.bytes == fraction.bytes + repeated_byte('0', 4 - fraction.size)
  proof kinds.padding_scales(fraction, 4 - fraction.size)
  proof kinds.parts_spell(sign, whole, fraction, amount.units)
  "{number} {unit.symbol}"
}

// ## What the report has to say

// Each field of the schema has a row, in order, with its own reading beside its name. The other
// rows are the stored tags that the schema doesn't have.
spec fn lists(rows: [Row], schema: Schema, record: Record) -> Bool {
  fields = schema.fields.entry_list()
  unknown = record.entries.filter(entry => not schema.names.has(entry.tag))
  rows.size == fields.size + unknown.size
    and (every i, field in fields {
      rows[i].label == field.key and says(rows[i].words, engine.read(record, field.value))
    })
    and every i, entry in unknown {
      row = rows[fields.size + i]
      row.label == "#{entry.tag}" and says(row.words, :unrecognized)
    }
}

// These words tell a person this reading.
spec fn says(words: [u8], reading: Reading) -> Bool {
  match reading {
    :not_taken => words == "not taken"
    :unrecognized => words == "not recognized by this version (kept)"
    :taken(:text(saved)) =>
      json.is_one_quoted_string(words) and json.text_at(words, 0) == saved.bytes
    :taken(:length(length, unit)) => says_quantity(words, length, unit) and '0' <= words[0] <= '9'
    :taken(:adjustment(amount, unit)) => says_adjustment(words, amount, unit)
  }
}

spec fn says_adjustment(words: [u8], amount: Amount, unit: Unit) -> Bool {
  if amount.units == 0 { return words == "0 " + unit.symbol + " (checked, no change)" }
  says_quantity(words, amount, unit) and words[0] == if amount.units > 0 { '+' } else { '-' }
}

// The words are a number that's exactly this amount, a space and this unit.
spec fn says_quantity(words: [u8], amount: Amount, unit: Unit) -> Bool {
  number_size = words.size - 1 - unit.symbol.size
  number_size > 0
    and words[number_size..] == " " + unit.symbol
    and kinds.spells(words[..number_size], amount.units)
}

// Whatever the wording is, nobody can mistake one reading for another: not a small adjustment for
// none, one unit for another, or a text for a measurement.
pub proof fn readings_never_share_words(first: Reading, second: Reading) {
  claim if describe(first) == describe(second) { first == second }
}
