test "the layout, with the check value that CRC-32's definition gives" {
  expect seal("123456789")
    == concat(["FIT1", [0, 0, 0, 0, 0, 0, 0, 9], [0xcb, 0xf4, 0x39, 0x26], "123456789"])
}

test "each kind of damage is named" {
  file = seal("body")
  expect unseal(file) == "body".bytes
  expect unseal("") fails :not_a_record
  expect unseal([u8(0); 20]) fails :not_a_record
  expect unseal(file[..each(4..20)]) fails :wrong_size
  expect unseal(concat([file, "\n"])) fails :wrong_size
  expect unseal(concat([file[..16], "bdoy"])) fails :wrong_checksum
}
