// Finding every term in one pass over a script, which arrives in pieces of any size.
import ./arena { Arena }
import ./links
import ./node { root }
import ./page { Damaged }
import ./tree { Entry }

// One occurrence, by where it starts. Lines and columns count from 1, and columns count characters.
// The offset counts bytes from 0.
pub data Hit { term: [u8], line: Int, column: Int, offset: Int }

pub type Scanner {
  state: Entry,           // the longest ending of the script so far that begins some term
  recent: List<u8> = [],  // the state's string, so that a term can be reported across two pieces
  offset: Int = 0,
  line: Int = 1,
  column: Int,  // of the latest character
}

// A byte-order mark is scanned like any other bytes, but editors don't give it a column.
pub fn Scanner.new(edit arena: Arena, has_byte_order_mark: Bool = false) -> Scanner {
  Scanner { state: tree.entry(edit arena, root), column: if has_byte_order_mark { -1 } else { 0 } }
}

fn starts_character(byte: u8) -> Bool { (byte & 0xc0) != 0x80 }

// Reports the occurrences that end in this piece: in the order that they end, and longest first.
pub fn Scanner.feed<E>(edit self, edit arena: Arena, piece: [u8], report: fn(Hit) fails E) {
  carried = @recent.size
  @recent.extend(piece)
  for index, byte in piece {
    @count(byte)
    @state = links.advance(edit arena, @state, byte)
    end = carried + index + 1
    if @state.node.depth > end {
      fail Damaged { problem: "node {@state.id} has the wrong depth" }
    }

    if @state.node.is_term { report(@hit(end, @state)) }
    var at = @state
    while at.node.shorter_term is some(shorter) {
      at = links.ending(edit arena, at, shorter)
      report(@hit(end, at))
    }
  }

  @recent.remove_range(0, @recent.size - @state.node.depth)
}

fn Scanner.count(edit self, byte: u8) {
  @offset += 1
  @column += Int(starts_character(byte))
  if byte == '\n' {
    @line += 1
    @column = 0
  }
}

// No term has a line break, so it starts on the line where it ends.
fn Scanner.hit(self, end: Int, found: Entry) -> Hit {
  from self

  term = @recent[end - found.node.depth..end]

  // A term may begin with the script's byte-order mark, which comes before the first column.
  column = max(@column - term.count(starts_character) + 1, 1)
  Hit { term, line: @line, column, offset: @offset - term.size }
}
