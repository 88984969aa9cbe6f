// Lays out a record for a person to read.
import json
import unicode
import ./engine { Reading }
import ./record as records { Record }
import ./schemas { Schema }
import ./values { Amount, Unit }

// Lists every field of the schema, and then each stored tag that the schema doesn't have.
pub fn text(schema: Schema, record: Record) -> Text {
  var rows = List<List<Text>>()
  for name, field in schema.fields { rows.push([name, describe(engine.read(record, field))]) }
  for entry in record.entries {
    if not schema.names.has(entry.tag) { rows.push(["#{entry.tag}", describe(:unrecognized)]) }
  }

  "Saved under version {record.version}, shown under version {schema.version}\n"
    + unicode.format_table(rows, [])
}

fn describe(reading: Reading) -> Text {
  claim (result == "not taken") == (reading is :not_taken)

  match reading {
    :not_taken => "not taken"
    :unrecognized => "not recognized by this version (kept)"

    // The quotes keep a text from passing for any of the others.
    :taken(:text(words)) => json.quote(words)
    :taken(:length(length, unit)) => quantity(length, unit)
    :taken(:adjustment(amount, unit)) => describe_adjustment(amount, unit)
  }
}

fn describe_adjustment(amount: Amount, unit: Unit) -> Text {
  if amount == 0 { return "0 {unit.symbol} (checked, no change)" }
  sign = if amount > 0 { "+" } else { "" }
  "{sign}{quantity(amount, unit)}"
}

fn quantity(amount: Amount, unit: Unit) -> Text {
  "{amount.text().without_trailing_zeros()} {unit.symbol}"
}
