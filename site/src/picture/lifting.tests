import ../rules/helpers { at, ladder }

test "pointing at an opening where it's held gives its size" {
  // The sweet is drawn about 29 mm further back than the oil that it came from.
  expect measure(ladder(), at(-2, -19)) == "1.00 cm², too small: under 8 mm across"
  expect measure(ladder(), at(1, -19)) is none
  expect measure(ladder(), at(20, -19)) == "4.00 cm², holds syrup"
  expect measure(ladder(), at(50, -19)) == "8.00 cm², too wide"
  expect measure(ladder(), at(50, 10)) is none
}
