// Checking that a script is plain: valid UTF-8, with no NUL. It arrives in pieces of any size.

const max_character_bytes = 4

// Where a script stops being plain. Lines count from 1, and the offset counts bytes from 0.
pub data Flaw { line: Int, offset: Int }

pub type Checker {
  // The script is plain up to here.
  line: Int = 1,
  offset: Int = 0,

  // The bytes from there on. They begin with a flaw, unless the next piece completes a character.
  rest: List<u8> = [],
}

pub fn Checker.new() -> Checker { Checker {} }

pub fn Checker.feed(edit self, piece: [u8]) {
  // No later byte can mend this flaw, so there's no need to keep them.
  if @rest.size >= max_character_bytes { return }

  @rest.extend(piece)
  size = plain_size(@rest)
  @line += @rest[..size].count(byte => byte == '\n')
  @offset += size
  @rest.remove_range(0, size)
}

// The script's first flaw, once all of it has been fed.
pub fn Checker.first_flaw(self) -> Flaw? {
  if @rest.is_empty() { none } else { Flaw { line: @line, offset: @offset } }
}

// How many bytes come before the first NUL, or the first byte that's no part of a valid character.
fn plain_size(bytes: [u8]) -> Int {
  valid = bytes.find_invalid_utf8() else bytes.size
  bytes[..valid].find_or_end(0)
}
