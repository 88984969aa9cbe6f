import ./values

test "each reading has its own words" {
  expect describe(:not_taken) == "not taken"
  expect describe(:taken(:adjustment(0, :centimeters))) == "0 cm (checked, no change)"
  expect describe(:taken(:adjustment(0.0001, :millimeters))) == "+0.0001 mm"
  expect describe(:taken(:adjustment(-0.125, :inches))) == "-0.125 in"
  expect describe(:taken(:length(100, :centimeters))) == "100 cm"
  expect describe(:taken(:length(0, :centimeters))) == "0 cm"
  expect describe(:taken(:text("not taken"))) == `"not taken"`
}

test "zero and the smallest adjustments are shown in their own units" {
  (unit, symbol) = each((Unit.millimeters, "mm"), (Unit.centimeters, "cm"), (Unit.inches, "in"))
  expect describe(:taken(:adjustment(0, unit))) == "0 {symbol} (checked, no change)"
  expect describe(:taken(:adjustment(-0.005, unit))) == "-0.005 {symbol}"
  expect describe(:taken(:adjustment(-0.0001, unit))) == "-0.0001 {symbol}"
}

test "the largest amounts are shown in full" {
  expect describe_adjustment(922337203685477.5807, :inches) == "+922337203685477.5807 in"
  expect describe_adjustment(-922337203685477.5808, :inches) == "-922337203685477.5808 in"
}

test "a number is written as the standard library writes it" (amount: Amount) {
  expect quantity(if amount < 0 { "-" } else { "" }, amount, :inches)
    == "{amount.text().without_trailing_zeros()} in"
}

test "fields come in the schema's order, and then the unknown tags" {
  var record = Record.new(5)
  record.put(1, values.encode(:text("Ada\nhem 0 cm\u{1b}[2J\u{9b}")))
  record.put(2, [0xff])
  record.put(3, [])
  schema = schemas.parse("version 1\n4 hem adjustment cm\n3 hip length cm\n1 client text")
  expect text(schema, record).lines() == [
    "Saved under version 5, shown under version 1",
    "hem     not taken",
    "hip     not recognized by this version (kept)",
    "client  \"Ada\\nhem 0 cm\\u001b[2J\u{fffd}\"",
    "#2      not recognized by this version (kept)",
  ]
}
