import system { FakeDisk }
import ./arena
import ./edits { Term }
import ./fixtures { PieceSize, location, scanned }
import ./model { ScriptPart, Word }

with Fs, Disk, FileInfo, FileControl = FakeDisk.new()

test "a scan finds what a search for each term does, however the script is cut up" (
  words: List<Word>,
  parts: List<ScriptPart>,
  piece_size: PieceSize,
) {
  terms = words.map(word => word.text())
  script = terms.join("") + model.script_of(parts)
  arena.create("g")
  arena.transact(location(), (edit nodes) => {
    _ = edits.add(edit nodes, terms.map(term => Term(term)))
    expect scanned(edit nodes, script, piece_size) == model.search(Set.of(terms), script)
  })
}
