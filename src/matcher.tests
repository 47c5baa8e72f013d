import system { FakeDisk }
import ./arena
import ./fixtures { create_with, location }
import ./model { Palette, Phrase }

with Fs, Disk, FileInfo, FileControl = FakeDisk.new()

fn Matcher.endings(self) -> List<(Int, Text)> {
  var found = List<(Int, Text)>()
  @each_ending((length, terms) => {
    for term in terms.value { found.push((length, term)) }
    true
  })

  found
}

test "after each character, a matcher has the terms that end there, however little it remembers" (
  palette: Palette,
  phrases: List<Phrase>,
  others: List<Phrase>,
  capacity: u8,
) {
  is_loose = each(false, true)
  keeps_to_words = each(false, true)
  terms = Set.of(phrases.map(phrase => palette.spell(phrase))).keys().sorted()
  create_with(terms)
  var nodes = arena.open_to_read(location())
  var matcher = Matcher.new(is_loose, keeps_to_words, capacity), script = "", starts = List<Int>()
  for character in (others + phrases).map(phrase => palette.spell(phrase)).join("").chars {
    starts.push(script.size)
    script.push_char(character)
    matcher.advance(edit nodes, character)

    var expected = List<(Int, Text)>()
    for length in reverse 1..=min(starts.size, 5) {
      from = starts[starts.size - length]
      if keeps_to_words and model.splits_word(script, from) { continue }
      for term in terms {
        if model.end_of_match(term, script, from, is_loose) == script.size {
          expected.push((length, term))
        }
      }
    }

    expect matcher.endings() == expected
  }
}

test "what a matcher remembers doesn't grow with the script" {
  create_with(["ab", "AB"])
  var nodes = arena.open_to_read(location())
  var matcher = Matcher.new(is_loose: true, keeps_to_words: false, capacity: 20)
  for code in 0x4e00..0x5000 {
    for character in ['a', 'b', Char.of(u32(code)) else panic("it's a Han character")] {
      matcher.advance(edit nodes, character)
      expect matcher.later_steps.size <= matcher.step_count <= 22
      expect matcher.states.size <= 3 and matcher.spellings.size <= 5
    }
  }
}

test "a term that's longer than the capacity is found, and its states are kept" {
  term = "a".repeat(500) + "b"
  create_with([term])
  var nodes = arena.open_to_read(location())
  var matcher = Matcher.new(is_loose: true, keeps_to_words: false, capacity: 4)
  for _ in 0..2000 { matcher.advance(edit nodes, 'A') }
  expect matcher.reach() == 500 and matcher.step_count < matcher.capacity <= 1002

  matcher.advance(edit nodes, 'B')
  expect matcher.endings() == [(501, term)]
}
