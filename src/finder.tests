import system { FakeDisk }
import ./arena
import ./fixtures { PieceSize, create_with, line_for, location }
import ./model { Flags, Palette, Passage, Phrase }

with Fs, Disk, FileInfo, FileControl = FakeDisk.new()

fn lines_for(
  edit nodes: Arena,
  flags: Flags,
  script: [u8],
  piece_size: PieceSize,
  capacity: Size,
) -> Text {
  options = ScanOptions { loose: flags.loose, words: flags.words, longest: flags.longest }
  var found = Finder.new(options, script.starts_with("\u{feff}"), capacity), lines = ""
  for piece in script.chunks(piece_size).map(piece => some(piece)) + [none] {
    found.feed(edit nodes, piece, (hit, spelling) => {
      lines.add(line_for(hit, if flags.loose { spelling } else { none }))
    })
  }

  lines
}

test "a finder reports what trying each term at each place would, however the script is cut" (
  palette: Palette,
  phrases: List<Phrase>,
  passages: List<Passage>,
  piece_size: PieceSize,
  capacity: u8,
) {
  terms = phrases.map(phrase => palette.spell(phrase))
  script = palette.script(passages, terms)
  create_with(terms)
  var nodes = arena.open_to_read(location())
  for flags in model.all_flags() {
    expect lines_for(edit nodes, flags, script, piece_size, capacity)
      == model.search_with(flags, Set.of(terms), script)
  }
}

test "a finder keeps only what the longest term could need, though the script is one line" {
  create_with(["a a", "a", "a a b"])
  var nodes = arena.open_to_read(location())
  var found = Finder.new(ScanOptions { loose: true, words: true, longest: true }, false), lines = 0
  for _ in 0..1000 {
    found.feed(edit nodes, "A ".bytes, (_, _) => lines += 1)
    expect found.recent.size <= 5
  }

  expect lines == 998
}
