// The values that this program understands, and the bytes that stand for each. A value says what
// kind it is and what unit it's in, so no schema can make it mean something else.
//
//     text:       'T' | UTF-8
//     length:     'L' | unit | ten-thousandths of that unit (8 bytes, signed, big-endian)
//     adjustment: 'A' | the same
must not panic

// Four places are enough to hold a sixteenth of an inch exactly.
pub type Amount = Decimal(4)
pub type Length = Amount where it >= 0

pub table Unit | symbol: Str | code: u8 {
  millimeters  | "mm"        | 'm'
  centimeters  | "cm"        | 'c'
  inches       | "in"        | 'i'
}

// There's no case for "not taken". A measurement that nobody took has no value at all.
pub type Value = text(Text) | length(Length, Unit) | adjustment(Amount, Unit)

const quantity_size = 10

pub fn encode(value: Value) -> List<u8> {
  match value {
    :text(text) => concat(["T", text])
    :length(length, unit) => encode_quantity('L', length, unit)
    :adjustment(amount, unit) => encode_quantity('A', amount, unit)
  }
}

// Returns none for bytes that this program doesn't understand, such as a later one might write.
pub fn decode(bytes: [u8]) -> Value? {
  claim if result is some(value) { encode(value) == bytes }

  match try bytes.first() {
    'T' => :text(copy try bytes[1..].utf8())
    'L' => {
      (amount, unit) = try decode_quantity(bytes)
      :length(try Length.of(amount), unit)
    }
    'A' => {
      (amount, unit) = try decode_quantity(bytes)
      :adjustment(amount, unit)
    }
    else => none
  }
}

fn encode_quantity(kind: u8, amount: Amount, unit: Unit) -> List<u8> {
  var bytes: List<u8> = [kind, unit.code]
  bytes.put_be64(u64.wrap(amount.units))
  bytes
}

fn decode_quantity(bytes: [u8]) -> (Amount, Unit)? {
  if bytes.size != quantity_size { return none }
  unit = try Unit.all.first_where(each => each.code == bytes[1])
  (Amount.units(Int.wrap(try bytes.be64(2))), unit)
}

pub proof fn reads_back(value: Value) { claim decode(encode(value)) == value }
