const hem = Kind.adjustment(:inches)
const waist = Kind.length(:centimeters)

test "numbers are read exactly" {
  expect hem.parse(each("0", "-0", "+0", "0.0000", ".0")) == :adjustment(0, :inches)
  expect hem.parse("-0.0625") == :adjustment(-0.0625, :inches)
  expect hem.parse("+.5") == :adjustment(0.5, :inches)
  expect waist.parse("82.5") == :length(82.5, :centimeters)
}

test "every amount can be typed" (amount: Amount) {
  expect hem.parse(amount.text()) == :adjustment(amount, :inches)
}

test "a number takes its field's unit" {
  unit = each(Unit.all)
  expect Kind.length(unit).parse("825") == :length(825, unit)
  expect Kind.adjustment(unit).parse("-0.005") == :adjustment(-0.005, unit)
}

test "every spelling of a number has the value that the standard library gives it" {
  sign = each("", "+", "-")
  whole = each("0", "7", "0070", "0000000000000000000000001")
  typed = "{sign}{whole}{each("", ".", ".5", ".05", ".500", ".0001", ".9999")}"
  expect hem.parse(typed) is :adjustment(amount, _) and Amount.read(typed) == amount
}

test "what isn't plainly a number is refused" {
  typed = each("-", ".", " ", "1,5", "1/2", "8e2", "--1", "-+1", "1.2.3", "5cm", " 5", "0.00001")
  expect hem.parse(typed) fails :not_a_number
}

test "a number out of range is refused" {
  expect waist.parse("-0.0001") fails :negative
  expect hem.parse("922337203685477.5807") == :adjustment(922337203685477.5807, :inches)
  expect hem.parse("-922337203685477.5808") == :adjustment(-922337203685477.5808, :inches)
  expect hem.parse(each("922337203685477.5808", "-922337203685477.5809")) fails :too_large
}

test "a blank is neither zero nor not taken" {
  expect each(hem, waist, Kind.text).parse("") fails :empty
}

test "text is kept as typed, if it's UTF-8" {
  expect Kind.text.parse(" Zoë\n") == :text(" Zoë\n")
  expect Kind.text.parse(system.decode_file_name([0xff])) fails :not_utf8
}
