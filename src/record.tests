import ./helpers { record_of }

fn sample() -> Record { record_of(3, [(258, ['h', 'i']), (1, [])]) }

const header: List<u8> = [0, 0, 0, 3, 0, 0, 0, 0, 0, 0, 0, 2]
const first: List<u8> = [0, 0, 0, 1, 0, 0, 0, 0, 0, 0, 0, 0]
const second: List<u8> = [0, 0, 1, 2, 0, 0, 0, 0, 0, 0, 0, 2, 'h', 'i']

// Files are already saved in this layout, so it must never change.
test "the layout, worked by hand" {
  file = envelope.seal(concat([header, first, second]))
  expect encode(sample()) == file
  expect decode(file) == sample()
}

test "an empty value isn't a missing one" {
  expect sample().get(1) is some([])
  expect sample().get(2) is none
}

test "a sound envelope with a bad body is refused" {
  huge: List<u8> = [0xff, 0xff, 0xff, 0xff, 0xff, 0xff, 0xff, 0xff]
  body = each(
    List<u8>(),
    concat([header, first]),
    concat([header, first, first]),
    concat([header, second, first]),
    concat([header, first, second, "x"]),
    concat([header, first, second[..13]]),
    concat([header, first, second[..4], huge]),
    concat([header[..4], huge, first]),
  )

  expect decode(envelope.seal(body)) fails :malformed
}

test "a file that's cut short anywhere, or has any bit flipped, is refused" {
  file = encode(sample())
  for at in 0..file.size {
    expect decode(file[..at]) fails :not_a_record | :wrong_size
    for bit in 0..8 {
      var damaged = copy file
      damaged[at] ^= u8(1 << bit)
      expect decode(damaged) fails :not_a_record | :wrong_size | :wrong_checksum
    }
  }
}
