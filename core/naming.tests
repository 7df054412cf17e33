// The claims share `is_separator` with the code, so this checks it against a list.
test "of all the characters, only white space, hyphens, dashes and underscores part two words" {
  var expected = List<Int>()
  for (low, high) in [
    (0x9, 0xd),
    (0x20, 0x20),
    (0x2d, 0x2d),
    (0x5f, 0x5f),
    (0x85, 0x85),
    (0xa0, 0xa0),
    (0x1680, 0x1680),
    (0x2000, 0x200a),
    (0x2010, 0x2015),
    (0x2028, 0x2029),
    (0x202f, 0x202f),
    (0x205f, 0x205f),
    (0x3000, 0x3000),
  ] {
    for code in low..=high { expected.push(code) }
  }

  var found = List<Int>()
  for code in 0..=0x10_ffff {
    if Char.of(u32(code)) is some(c) and is_separator(c) { found.push(code) }
  }

  expect found == expected
}
