import ./model

// The bytes at the edges of UTF-8's rules.
const edges: List<u8> = [0, '\n', 0x80, 0x8f, 0x90, 0x9f, 0xa0, 0xc1, 0xc2, 0xe0, 0xed, 0xf0, 0xf4]

test "every script of four edge bytes has the model's flaw, wherever it's cut" {
  set_time_limit(120s)
  for number in 0..edges.size.pow(4) {
    script = List.filled_by(4, at => edges[number / edges.size.pow(at) % edges.size])
    expected = model.first_flaw(script).map(((line, offset)) => Flaw { line, offset })
    for cut in 0..script.size {
      var checker = Checker.new()
      checker.feed(script[..cut])
      checker.feed(script[cut..])
      expect checker.first_flaw() == expected
    }
  }
}

test "a long script isn't kept in memory, whether or not it has a flaw" {
  var checker = Checker.new()
  checker.feed(each("a", "\u{0}"))
  for _ in 0..100 { checker.feed("0123456789") }
  expect checker.rest.size <= 11
}
