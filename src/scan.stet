// Finding every term in one pass over a script, which arrives in pieces of any size.
import ./arena { Arena }
import ./links
import ./node { root }
import ./page { Damaged }
import ./proofs/endings
import ./proofs/searches { is_search_down_to }
import ./rules { Occurrence, ends_with, is_longest_ending, is_search }
import ./script_bytes { Columns, starts_character }
import ./tree { Entry, is_current }

// One occurrence, by where it starts. Lines and columns count from 1, and columns count characters.
// The offset counts bytes from 0.
pub data Hit { term: [u8], line: Int, column: Int, offset: Int }

pub type Scanner {
  state: Entry,           // the longest ending of the script so far that begins some term
  recent: List<u8> = [],  // the state's string, so that a term can be reported across two pieces
  offset: Int = 0,
  line: Int = 1,
  columns: Columns,

  pub readonly script: ProofOnly<List<u8>> = proof_only([]),  // all that it has been fed
  pub readonly reported: ProofOnly<List<Occurrence>> = proof_only([]),
}

// It has reported exactly the occurrences in the script so far, and is ready for more.
pub spec fn Scanner.is_exact(self, arena: Arena) -> Bool {
  is_search(arena.shape(), arena.marks, @script, @reported) and @has_reached(arena, @recent.size)
}

// It stands at the end of the script so far, which is at `end` in `recent`.
spec fn Scanner.has_reached(self, arena: Arena, end: Int) -> Bool {
  is_current(arena, @state)
    and is_longest_ending(arena.shape(), @script, @state.id)
    and @offset == @script.size
    and 0 <= end <= @recent.size
    and ends_with(@script, @recent[..end])
}

pub fn Scanner.new(edit arena: Arena, has_byte_order_mark: Bool = false) -> Scanner {
  claim arena.has_only_read(old arena)
  claim if succeeds { result.script.is_empty() }
  claim if succeeds and arena.reads_agree and arena.is_machine() { result.is_exact(arena) }

  proof if arena.is_machine() { searches.empty_script(arena.shape(), arena.marks) }
  Scanner { state: tree.entry(edit arena, root), columns: Columns.new(has_byte_order_mark) }
}

// Reports the occurrences that end in this piece: in the order that they end, and longest first.
pub fn Scanner.feed<E>(edit self, edit arena: Arena, piece: [u8], report: fn(Hit) fails E) {
  spec shape = (old arena).shape()
  spec given = (old arena).is_machine() and (old self).is_exact(old arena)
  claim arena.has_only_read(old arena)
  claim if succeeds { @script == old @script + piece }
  claim if succeeds and arena.reads_agree and given { @is_exact(arena) }

  carried = @recent.size
  @recent.extend(piece)
  for index, byte in piece {
    invariant @script == old @script + piece[..index] and @recent == old @recent + piece
    invariant if arena.reads_agree and given {
      is_search(shape, arena.marks, @script, @reported) and @has_reached(arena, carried + index)
    }

    spec before = self
    @count(byte)
    @state = links.advance(edit arena, @state, byte)
    end = carried + index + 1
    if @state.node.depth > end {
      fail Damaged { problem: "node {@state.id} has the wrong depth" }
    }

    proof if arena.reads_agree and given {
      endings.longest_ending_grows(shape, before.script, before.state.id, byte, @state.id)
      searches.next_byte(shape, arena.marks, before.script, @reported, byte)
      endings.one_more_letter(before.script, byte, @recent[..end - 1], byte)
    }

    @report_endings(edit arena, end, report)
  }

  @recent.remove_range(0, @recent.size - @state.node.depth)
}

// Reports the terms that the script so far ends with. It ends at `end` in `recent`.
inline fn Scanner.report_endings<E>(
  edit self,
  edit arena: Arena,
  end: Int,
  report: fn(Hit) fails E,
) {
  spec shape = (old arena).shape()
  spec given = (old arena).is_machine()
    and (old self).has_reached(old arena, end)
    and is_search_down_to(shape, old arena.marks, old @script, old @reported, 1 << 32)
  claim arena.has_only_read(old arena)
  claim identical(self, Scanner { ..old self, reported: @reported })
  claim if succeeds and arena.reads_agree and given {
    is_search(shape, arena.marks, @script, @reported)
  }

  var at = @state
  proof if given {
    searches.longest_first(shape, arena.marks, @script, @reported, at.id)
  }

  if at.node.is_term { @pass_on(end, at, report) }
  while at.node.shorter_term is some(shorter) {
    invariant if arena.reads_agree and given {
      is_current(arena, at)
        and ends_with(@script, shape.string(at.id))
        and is_search_down_to(shape, arena.marks, @script, @reported, at.node.depth)
    }

    proof if arena.reads_agree and given {
      searches.shorter_next(shape, arena.marks, @script, @reported, at.id)
    }

    at = links.ending(edit arena, at, shorter)
    @pass_on(end, at, report)
  }

  proof if arena.reads_agree and given {
    searches.shorter_next(shape, arena.marks, @script, @reported, at.id)
  }
}

// This is the only caller of `report`, and the only place where `reported` grows.
inline fn Scanner.pass_on<E>(edit self, end: Int, found: Entry, report: fn(Hit) fails E) {
  claim identical(self, Scanner { ..old self, reported: @reported })
  claim if succeeds
      and @offset == @script.size
      and 0 <= end <= @recent.size
      and ends_with(@script, @recent[..end]) {
    found.node.depth <= @script.size
      and @reported == old @reported + [searches.last_bytes(@script, found.node.depth)]
  }

  hit = @hit(end, found)
  spec occurrence = Occurrence { offset: hit.offset, term: hit.term }
  report(hit)
  @reported = proof_only(@reported + [occurrence])
}

fn Scanner.count(edit self, byte: u8) {
  @script = proof_only(@script + [byte])
  @offset += 1
  @columns.add(byte)
  if byte == '\n' {
    @line += 1
    @columns.start_line()
  }
}

// No term has a line break, so it starts on the line where it ends.
fn Scanner.hit(self, end: Int, found: Entry) -> Hit {
  from self

  term = @recent[end - found.node.depth..end]
  column = @columns.start_of_last(term.count(starts_character))
  Hit { term, line: @line, column, offset: @offset - term.size }
}
