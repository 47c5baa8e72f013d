// A slow and obvious glossary, written from the spec's words, and small inputs to compare it on.

// With so few letters, terms often begin and end with each other. The last has two bytes.
pub table Letter | text: Str {
  a              | "a"
  b              | "b"
  c              | "c"
  e_acute        | "é"
}

pub data Word { first: Letter, rest: List<Letter> } where rest.size <= 5

pub fn Word.text(self) -> Text { @first.text + @rest.map(letter => letter.text).join("") }

// Every string that begins some term. Those are the nodes that the terms need.
pub fn beginnings(terms: Set<Text>) -> Set<List<u8>> {
  var found = Set<List<u8>>()
  found.add([])
  for term in terms {
    for size in 1..=term.size { found.add(copy term.bytes[..size]) }
  }

  found
}

// The longest ending of a string, other than all of it, that passes a test.
pub fn longest_ending(string: [u8], is_valid: fn([u8]) -> Bool) -> List<u8>? {
  for start in 1..=string.size {
    if is_valid(string[start..]) { return copy string[start..] }
  }

  none
}
