// Checking that a script is plain UTF-8, as it arrives in pieces of any size.
import ./script_bytes { max_character_bytes }

// Where a script stops being plain. Lines count from 1, and the offset counts bytes from 0.
pub data Flaw { line: Int, offset: Int }

pub spec fn is_plain(bytes: [u8]) -> Bool { is_utf8(bytes) and not bytes.has(0) }

// The bytes are plain up to `end`, where they stop, or have a NUL or no valid character.
pub spec fn is_plain_until(bytes: [u8], end: Int) -> Bool {
  0 <= end <= bytes.size
    and is_plain(bytes[..end])
    and (end == bytes.size or bytes[end] == 0 or not utf8_whole(bytes, end))
}

pub type Checker {
  // The script is plain up to here.
  line: Int = 1,
  offset: Int = 0,

  // The bytes from there on. They begin with a flaw, unless the next piece completes a character.
  rest: List<u8> = [],

  pub readonly script: ProofOnly<List<u8>> = proof_only([]),  // all that it has been fed
}
  claim is_plain_until(@script, @offset)
  claim @line == 1 + @script[..@offset].count(byte => byte == '\n')
  claim @rest.size >= max_character_bytes or @rest == @script[@offset..]
  claim @offset + @rest.size <= @script.size

pub fn Checker.new() -> Checker {
  claim result.script.is_empty()

  Checker {}
}

pub fn Checker.feed(edit self, piece: [u8]) {
  claim @script == old @script + piece

  @script = proof_only(@script + piece)

  // No later byte can mend this flaw, so there's no need to keep them.
  if @rest.size >= max_character_bytes { return }

  @rest.extend(piece)
  size = plain_size(@rest)
  proof utf8_join(@script[..@offset], @rest[..size])
  @line += @rest[..size].count(byte => byte == '\n')
  @offset += size
  @rest.remove_range(0, size)
}

// The script's first flaw, once all of it has been fed.
pub fn Checker.first_flaw(self) -> Flaw? {
  claim (result is none) == is_plain(@script)
  claim if result is some(flaw) {
    is_plain_until(@script, flaw.offset)
      and flaw.line == 1 + @script[..flaw.offset].count(byte => byte == '\n')
  }

  proof if is_utf8(@script) and @offset < @script.size { character_follows(@script, @offset) }
  if @rest.is_empty() { none } else { Flaw { line: @line, offset: @offset } }
}

// How many bytes come before the first NUL, or the first byte that's no part of a valid character.
fn plain_size(bytes: [u8]) -> Int {
  claim is_plain_until(bytes, result)

  valid = bytes.find_invalid_utf8() else bytes.size
  bytes[..valid].find_or_end(0)
}

// In valid UTF-8, what follows a valid beginning is a whole character.
proof fn character_follows(bytes: [u8], at: Int) {
  require 0 <= at < bytes.size, is_utf8(bytes), is_utf8(bytes[..at])
  claim utf8_whole(bytes, at)

  if at > 0 {
    width = utf8_width(bytes[0])
    character_follows(bytes[width..], at - width)
  }
}
