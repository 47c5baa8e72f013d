fn units_of(script: [u8], piece_size: Int) -> List<Unit> {
  var decoder = Decoder.new(has_byte_order_mark: script.starts_with("\u{feff}"))
  var units = List<Unit>()
  for piece in script.chunks(piece_size) {
    decoder.feed(piece)
    while decoder.next() is some(unit) { units.push(unit) }
  }

  decoder.end()
  while decoder.next() is some(unit) { units.push(unit) }
  units
}

test "each character and each invalid byte has its position, however the script is cut" {
  script = concat(["\u{feff}é🐉", [0xe9, 0xad], "\n", [0x80], "a", [0xf0, 0x9f, 0x90]])
  units = units_of(script, each(1..=script.size))
  expect units.map(unit => (unit.character, unit.line, unit.column, unit.offset)) == [
    ('\u{feff}', 1, 1, 0),
    ('é', 1, 1, 3),
    ('🐉', 1, 2, 5),
    (none, 1, 3, 9),
    (none, 1, 3, 10),
    ('\n', 1, 4, 11),
    (none, 2, 1, 12),
    ('a', 2, 1, 13),
    (none, 2, 2, 14),
    (none, 2, 2, 15),
    (none, 2, 2, 16),
  ]
}

test "an invalid byte doesn't hold back the line break after it" {
  var decoder = Decoder.new(has_byte_order_mark: false)
  decoder.feed([0xf0, '\n'])
  expect decoder.next()?.offset == 0
  expect decoder.next()?.character == '\n'
}
