// What the tests of several modules share. Their glossary is in the folder g, on a fake disk.
import ./arena { Arena }
import ./edits { Term }
import ./page { page_size, payload_size, seal }
import ./pager { CacheSize, Location }
import ./scan { Hit, Scanner }

// So few pages that an edit has to spill some.
pub type SmallCache = Int where 1 <= it <= 4

// How many bytes of a script arrive at a time.
pub type PieceSize = Int where 1 <= it <= 40

pub fn location(cache_pages: CacheSize = 2) -> Location { Location { folder: "g", cache_pages } }

pub fn create_with(terms: [Text], cache_pages: CacheSize = 2) {
  arena.create("g")
  arena.transact(
    location(cache_pages),
    (edit nodes) => _ = edits.add(edit nodes, terms.map(term => Term(term))),
  )
}

// A hit as the model gives it. Only a loose scan's lines have the script's spelling.
pub fn line_for(hit: Hit, spelling: Str? = none) -> Text {
  last_field = if spelling is some(text) { "\t{text}" } else { "" }
  "{hit.line}:{hit.column}\t{hit.offset}\t{hit.term.utf8_lossy()}{last_field}\n"
}

// The lines for all that a plain scan finds.
pub fn scanned(edit nodes: Arena, script: [u8], piece_size: Int) -> Text {
  var scanner = Scanner.new(edit nodes), lines = ""
  for piece in script.chunks(piece_size) {
    scanner.feed(edit nodes, piece, hit => lines.add(line_for(hit)))
  }

  lines
}

// The journals that earlier releases wrote, by how many fields their end marks had. The first two
// fields are counts, and the third is the page file's version.
pub table OlderJournal | field_count: Int {
  without_version      | 2
  without_flag         | 3
}

// Rewrites one of today's journals. It spells out the layout, so that it notices if that changes.
pub fn OlderJournal.forged_from(self, take journal: List<u8>) -> List<u8> {
  edit mark = journal[journal.size - page_size..]
  mark[4 * @field_count..payload_size].fill(0)
  seal(edit mark, 0xffff_ffff)
  journal
}
