import system { FakeDisk }
import ./matcher { with_terms }
import ./model { Flags, Palette, Passage, Phrase }

with Fs, Disk, FileInfo, FileControl = FakeDisk.new()

type PieceSize = Int where 1 <= it <= 40

fn lines_for(
  edit nodes: Arena,
  flags: Flags,
  script: [u8],
  piece_size: PieceSize,
  capacity: Size,
) -> Text {
  reading = Reading { loose: flags.loose, words: flags.words, longest: flags.longest }
  var found = Finder.new(reading, script.starts_with("\u{feff}"), capacity), lines = ""
  for piece in script.chunks(piece_size).map(piece => some(piece)) + [none] {
    found.feed(edit nodes, piece, (hit, spelling) => {
      lines.add("{hit.line}:{hit.column}\t{hit.offset}\t{hit.term.utf8_lossy()}")
      lines.add(if flags.loose { "\t{spelling}\n" } else { "\n" })
    })
  }

  lines
}

test "a finder reports what trying each term at each place would, however the script is cut" (
  palette: Palette,
  phrases: List<Phrase>,
  passages: List<Passage>,
  piece_size: PieceSize,
  capacity: u8,
) {
  terms = phrases.map(phrase => palette.spell(phrase))
  script = palette.script(passages, terms)
  with_terms(
    terms,
    (edit nodes) => for flags in model.all_flags() {
      expect lines_for(edit nodes, flags, script, piece_size, capacity)
        == model.search_with(flags, Set.of(terms), script)
    },
  )
}

test "a finder keeps only what the longest term could need, though the script is one line" {
  with_terms(["a a", "a", "a a b"], (edit nodes) => {
    var found = Finder.new(Reading { loose: true, words: true, longest: true }, false), lines = 0
    for _ in 0..1000 {
      found.feed(edit nodes, "A ".bytes, (_, _) => lines += 1)
      expect found.recent.size <= 5
    }

    expect lines == 998
  })
}
