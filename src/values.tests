// Files are already saved in this layout, so it must never change.
test "the layout, worked by hand" {
  expect encode(:text("é")) == ['T', 0xc3, 0xa9]
  expect encode(:length(82.5, :centimeters)) == ['L', 'c', 0, 0, 0, 0, 0, 0x0c, 0x96, 0xa8]
  expect encode(:adjustment(0, :millimeters)) == ['A', 'm', 0, 0, 0, 0, 0, 0, 0, 0]
  expect encode(:adjustment(-0.0625, :inches))
    == ['A', 'i', 0xff, 0xff, 0xff, 0xff, 0xff, 0xff, 0xfd, 0x8f]
}

test "bytes that aren't understood are never taken for a value" {
  expect decode([]) is none
  expect decode(['?', 'c', 0, 0, 0, 0, 0, 0, 0, 0]) is none
  expect decode(['A', '?', 0, 0, 0, 0, 0, 0, 0, 0]) is none
  expect decode(['A', 'c']) is none
  expect decode(['A', 'c', 0, 0, 0, 0, 0, 0, 0, 0, 0]) is none
  expect decode(['L', 'c', 0xff, 0, 0, 0, 0, 0, 0, 0]) is none
  expect decode(['T', 0xff]) is none
}
