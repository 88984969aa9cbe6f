// What a field holds, and how what a person types becomes a value of that kind.
must not panic

import system
import ./values { Amount, Length, Unit, Value }

// The unit is the one that new values are typed in. A stored value keeps its own.
pub type Kind = text | length(Unit) | adjustment(Unit)

pub table BadValue | message: Str {
  empty            | "the value is empty. To mark a field as not taken, use edit with --clear"
  not_utf8         | "the text isn't UTF-8"
  not_a_number     | "expected a number with at most four decimal places, such as 82.5"
  too_large        | "the number is too large"
  negative         | "a length can't be negative"
}

pub fn Kind.accepts(self, value: Value) -> Bool {
  // The engine's claims rest on this: the kinds have to agree, and the units needn't.
  claim result
    == ((self is :text) == (value is :text(_)) and (self is :length(_)) == (value is :length(_, _)))

  match self {
    :text => value is :text(_)
    :length(_) => value is :length(_, _)
    :adjustment(_) => value is :adjustment(_, _)
  }
}

pub fn Kind.parse(self, typed: Str) -> Value fails BadValue {
  claim if succeeds { @accepts(result) }

  // A blank could mean zero or not taken, so it's never guessed at.
  claim if typed.is_empty() { fails }

  // A number gets the field's unit, and exactly the amount that was typed.
  claim if succeeds { @means(typed, result) }

  // Nothing is refused that the field could hold.
  claim every value: Value {
    if @means(typed, value) { succeeds }
  }

  if typed.is_empty() { fail BadValue.empty }
  match self {
    :text => :text(system.raw_name_bytes(typed).into_text() else fail BadValue.not_utf8)
    :length(unit) => :length(Length.of(parse_amount(typed)) else fail BadValue.negative, unit)
    :adjustment(unit) => :adjustment(parse_amount(typed), unit)
  }
}

// Nothing is rounded, since that could turn a small adjustment into "no change".
fn parse_amount(typed: Str) -> Amount fails BadValue {
  claim if succeeds { spells(typed, result.units) }
  claim every amount: Amount {
    if spells(typed, amount.units) { succeeds }
  }

  // There's no exponent, since here 8e2 is far likelier to be a slip than 800.
  unsigned = typed.strip_prefix("-") else typed.trim_prefix("+")
  (whole, after_point) = unsigned.cut('.')
  fraction = after_point else ""
  is_plain = whole.size + fraction.size > 0 and is_digits(whole) and is_digits(fraction)
  if not is_plain or fraction.size > Amount.places { fail BadValue.not_a_number }

  // With all four places and no point, it's a count of ten-thousandths.
  sign = if typed.starts_with("-") { "-" } else { "+" }
  padded = fraction.pad_end(Amount.places, '0')
  proof digits_join(whole, padded)
  proof padding_scales(fraction, 4 - fraction.size)
  count = "{sign}{whole}{padded}"
  prove count.bytes[1..] == whole.bytes + padded.bytes
  Amount.units(count.to_int() else fail BadValue.too_large)
}

fn is_digits(text: Str) -> Bool { text.bytes.all(byte => byte.is_digit()) }

// ## What a typed value means

// Typing this into a field of this kind stands for this value.
pub spec fn Kind.means(self, typed: Str, value: Value) -> Bool {
  match value {
    :text(text) => self is :text and typed.size > 0 and text.bytes == system.raw_name_bytes(typed)
    :length(length, unit) => self == :length(unit) and spells(typed, length.units)
    :adjustment(amount, unit) => self == :adjustment(unit) and spells(typed, amount.units)
  }
}

// The text is a plain number, with at most four decimal places, of this many ten-thousandths.
pub spec fn spells(text: [u8], ten_thousandths: Int) -> Bool {
  unsigned = if text.starts_with("-") or text.starts_with("+") { text[1..] } else { text }
  (whole, after_point) = unsigned.cut('.')
  fraction = after_point else []
  magnitude =
    value_of_digits(whole, 10) * 10_000 + value_of_digits(fraction, 10) * pow10(4 - fraction.size)

  whole.size + fraction.size > 0
    and fraction.size <= 4
    and (every byte in whole { '0' <= byte <= '9' })
    and (every byte in fraction { '0' <= byte <= '9' })
    and ten_thousandths == if text.starts_with("-") { -magnitude } else { magnitude }
}

proof fn digits_join(high: [u8], low: [u8]) {
  claim value_of_digits(high + low, 10)
    == value_of_digits(high, 10) * pow10(low.size) + value_of_digits(low, 10)
}

pub proof fn padding_scales(digits: [u8], zeros: Int) {
  require zeros >= 0

  claim value_of_digits(digits + repeated_byte('0', zeros), 10)
    == value_of_digits(digits, 10) * pow10(zeros)
}

// A number that's written from these parts has the value that they give it.
pub proof fn parts_spell(sign: [u8], whole: [u8], fraction: [u8], ten_thousandths: Int) {
  require sign == "" or sign == "+" or sign == "-"
  require whole.size > 0, every byte in whole { '0' <= byte <= '9' }
  require fraction.size <= 4, every byte in fraction { '0' <= byte <= '9' }
  require (if sign == "-" { -ten_thousandths } else { ten_thousandths })
    == value_of_digits(whole, 10) * 10_000
      + value_of_digits(fraction, 10) * pow10(4 - fraction.size)

  claim spells(sign + whole + "." + fraction, ten_thousandths)
  claim if fraction.size == 0 { spells(sign + whole, ten_thousandths) }
}
