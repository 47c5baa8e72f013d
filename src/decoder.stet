// Splitting a script into characters, as it arrives in pieces of any size.
import ./script_bytes { Columns, max_character_bytes, starts_character }

// A character of the script, or none for one byte that isn't part of any. Its position is counted
// as a hit's is.
pub data Unit { character: Char?, line: Int, column: Int, offset: Int }

pub type Decoder {
  buffer: List<u8> = [],
  used: Size = 0,  // how much of the buffer has been handed out
  pub readonly has_ended: Bool = false,
  pub readonly offset: Int = 0,  // of the next unit
  line: Int = 1,
  columns: Columns,

  pub readonly script: ProofOnly<List<u8>> = proof_only([]),  // all that it has been fed
}
  claim @used <= @buffer.size and 0 <= @offset <= @script.size
  claim @buffer[@used..] == @script[@offset..]
  claim @line == 1 + @script[..@offset].count(byte => byte == '\n')

pub fn Decoder.new(has_byte_order_mark: Bool) -> Decoder {
  claim result.script.is_empty() and not result.has_ended

  Decoder { columns: Columns.new(has_byte_order_mark) }
}

pub fn Decoder.feed(edit self, piece: [u8]) {
  require not @has_ended
  claim @script == old @script + piece and @offset == old @offset

  @script = proof_only(@script + piece)
  @buffer.remove_range(0, @used)
  @used = 0
  @buffer.extend(piece)
}

// After this, the bytes of a character that's cut off are handed out as invalid ones.
pub fn Decoder.end(edit self) { @has_ended = true }

// Returns none once the next unit, if there is one, depends on bytes that haven't arrived.
pub fn Decoder.next(edit self) -> Unit? {
  claim @script == old @script
  claim if result is none {
    @offset == old @offset and @script.size - @offset < if @has_ended { 1 } else { 4 }
  }

  // Whatever bytes are still to come, the unit is the whole script's next one.
  claim if result is some(unit) {
    unit.offset == old @offset
      and unit.offset < @script.size
      and unit.line == 1 + @script[..unit.offset].count(byte => byte == '\n')
      and @offset
        == unit.offset + (if unit.character is none { 1 } else { utf8_width(@script[unit.offset]) })
      and every more: List<u8> {
        if more.is_empty() or not @has_ended {
          (unit.character is not none) == utf8_whole(@script + more, unit.offset)
        }
      }
  }

  rest = @buffer[@used..]
  first = try rest.first()
  decoded = rest.decode_char(0)
  if decoded is none and not @has_ended and may_be_cut_off(rest) { return none }

  @columns.add(first)
  column = @columns.start_of_last(1)
  unit = Unit { character: decoded?.0, line: @line, column, offset: @offset }
  size = decoded?.1 else 1
  @used += size
  @offset += size
  if first == '\n' {
    @line += 1
    @columns.start_line()
  }

  unit
}

fn may_be_cut_off(bytes: [u8]) -> Bool {
  bytes.size < max_character_bytes and not bytes[1..].any(starts_character)
}
