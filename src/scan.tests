import system { FakeDisk }
import ./arena
import ./edits { Term }
import ./model { ScriptPart, Word }
import ./pager { Location }

with Fs, Disk, FileInfo, FileControl = FakeDisk.new()

type PieceSize = Int where 1 <= it <= 40

test "a scan finds what a search for each term does, however the script is cut up" (
  words: List<Word>,
  parts: List<ScriptPart>,
  piece_size: PieceSize,
) {
  terms = words.map(word => word.text())
  script = terms.join("") + model.script_of(parts)
  arena.create("g")
  arena.transact(Location { folder: "g", cache_pages: 2 }, (edit nodes) => {
    _ = edits.add(edit nodes, terms.map(term => Term(term)))

    var scanner = Scanner.new(edit nodes), report = ""
    for piece in script.bytes.chunks(piece_size) {
      scanner.feed(edit nodes, piece, hit => {
        report.add("{hit.line}:{hit.column}\t{hit.offset}\t{hit.term.utf8_lossy()}\n")
      })
    }

    expect report == model.search(Set.of(terms), script)
  })
}
