// What a field holds, and how what a person types becomes a value of that kind.
must not panic

import system
import ./values { Amount, Length, Unit, Value }

// The unit is the one that new values are typed in. A stored value keeps its own.
pub type Kind = text | length(Unit) | adjustment(Unit)

pub table BadValue | message: Str {
  empty            | "the value is empty. To mark a field as not taken, use edit with --clear"
  not_utf8         | "the text isn't UTF-8"
  not_a_number     | "expected a number with at most four decimal places, such as 82.5"
  too_large        | "the number is too large"
  negative         | "a length can't be negative"
}

pub fn Kind.accepts(self, value: Value) -> Bool {
  // The engine's claims rest on this: the kinds have to agree, and the units needn't.
  claim result
    == ((self is :text) == (value is :text(_)) and (self is :length(_)) == (value is :length(_, _)))

  match self {
    :text => value is :text(_)
    :length(_) => value is :length(_, _)
    :adjustment(_) => value is :adjustment(_, _)
  }
}

pub fn Kind.parse(self, typed: Str) -> Value fails BadValue {
  claim if succeeds { @accepts(result) }

  // A blank could mean zero or not taken, so it's never guessed at.
  claim if typed.is_empty() { fails }

  if typed.is_empty() { fail BadValue.empty }
  match self {
    :text => :text(system.raw_name_bytes(typed).into_text() else fail BadValue.not_utf8)
    :length(unit) => :length(Length.of(parse_amount(typed)) else fail BadValue.negative, unit)
    :adjustment(unit) => :adjustment(parse_amount(typed), unit)
  }
}

// Nothing is rounded, since that could turn a small adjustment into "no change".
fn parse_amount(typed: Str) -> Amount fails BadValue {
  // Amount.read also takes an exponent, but here 8e2 is far likelier to be a slip than 800.
  unsigned = typed.strip_prefix("-") else typed.trim_prefix("+")
  (whole, after_point) = unsigned.cut('.')
  fraction = after_point else ""
  is_plain = whole.size + fraction.size > 0 and is_digits(whole) and is_digits(fraction)
  if not is_plain or fraction.size > Amount.places { fail BadValue.not_a_number }
  Amount.read(typed) else fail BadValue.too_large
}

fn is_digits(text: Str) -> Bool { text.bytes.all(byte => byte.is_digit()) }
