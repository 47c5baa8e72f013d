// Splitting a script into characters, as it arrives in pieces of any size.

const max_character_bytes = 4

// A character of the script, or none for one byte that isn't part of any. Its position is counted
// as a hit's is.
pub data Unit { character: Char?, line: Int, column: Int, offset: Int }

pub type Decoder {
  buffer: List<u8> = [],
  used: Size = 0,  // how much of the buffer has been handed out
  has_ended: Bool = false,
  offset: Int = 0,
  line: Int = 1,
  column: Int,  // of the latest character
}

// A byte-order mark is a character like any other, but editors don't give it a column.
pub fn Decoder.new(has_byte_order_mark: Bool) -> Decoder {
  Decoder { column: if has_byte_order_mark { -1 } else { 0 } }
}

pub fn Decoder.feed(edit self, piece: [u8]) {
  require not @has_ended

  @buffer.remove_range(0, @used)
  @used = 0
  @buffer.extend(piece)
}

// After this, the bytes of a character that's cut off are handed out as invalid ones.
pub fn Decoder.end(edit self) { @has_ended = true }

// Returns none once the next unit, if there is one, depends on bytes that haven't arrived.
pub fn Decoder.next(edit self) -> Unit? {
  rest = @buffer[@used..]
  first = try rest.first()
  decoded = rest.decode_char(0)
  if decoded is none and not @has_ended and may_be_cut_off(rest) { return none }

  @column += Int(not continues_character(first))
  unit = Unit { character: decoded?.0, line: @line, column: max(@column, 1), offset: @offset }
  size = decoded?.1 else 1
  @used += size
  @offset += size
  if first == '\n' {
    @line += 1
    @column = 0
  }

  unit
}

fn continues_character(byte: u8) -> Bool { (byte & 0xc0) == 0x80 }

fn may_be_cut_off(bytes: [u8]) -> Bool {
  bytes.size < max_character_bytes and bytes[1..].all(continues_character)
}
