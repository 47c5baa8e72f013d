// The scan command, which reads a script and prints a line for each occurrence.
import io
import ./arena { Arena }
import ./command_line { BadInput }
import ./encoding
import ./finder { Finder, ScanOptions }
import ./pager { Location }
import ./scan { Hit, Scanner }
import ./script_bytes { byte_order_mark, utf16_byte_order_marks }

// A scan with no option has to go through the Scanner, since that's the one that's proved exact.
type Search = plain(Scanner) | with_options(Finder)

fn Search.new(edit nodes: Arena, options: ScanOptions, has_byte_order_mark: Bool) -> Search {
  claim if succeeds {
    (result is :plain(_)) == not (options.loose or options.words or options.longest)
  }

  if options == ScanOptions {} { return :plain(Scanner.new(edit nodes, has_byte_order_mark)) }
  :with_options(Finder.new(options, has_byte_order_mark))
}

// Takes the script's next piece, or none at its end. Only a Finder gives the script's spelling.
fn Search.feed<E>(edit self, edit nodes: Arena, piece: [u8]?, report: fn(Hit, Str?) fails E) {
  match edit self {
    :plain(scanner) => if piece is some(bytes) {
      scanner.feed(edit nodes, bytes, hit => report(hit, none))
    }
    :with_options(found) => found.feed(edit nodes, piece, (hit, spelling) => report(hit, spelling))
  }
}

inline fn fill_line(edit line: List<u8>, hit: Hit, spelling: Str?) {
  line.clear()
  line.extend("{hit.line}:{hit.column}\t{hit.offset}\t")
  line.extend(hit.term)
  if spelling is some(text) { line.extend("\t{text}") }
  line.push('\n')
}

// Reads no further than the first byte that differs, since the writer may be waiting for an answer.
fn begins_with(edit input: io.Reader, mark: [u8]) -> Bool {
  for at, byte in mark {
    _ = input.fill(at + 1)
    if input.buffered().get(at) != byte { return false }
  }

  true
}

pub fn run(location: Location, script: Path?, options: ScanOptions) {
  var input = io.reader_or_stdin(script)

  // No term would be found in it, and the script would seem to have passed.
  if utf16_byte_order_marks.any(mark => begins_with(edit input, mark)) {
    fail BadInput { problem: "the script is in UTF-16, so convert it to UTF-8" }
  }

  has_byte_order_mark = begins_with(edit input, byte_order_mark)
  var nodes = arena.open_to_read(location), checker = encoding.Checker.new()
  var search = Search.new(edit nodes, options, has_byte_order_mark), line = List<u8>()
  io.with_stdout(
    print => loop {
      piece = input.next()
      if piece is some(bytes) { checker.feed(bytes) }
      search.feed(edit nodes, piece, (hit, spelling) => {
        fill_line(edit line, hit, if options.loose { spelling } else { none })
        print(line)
      })

      if piece is none { break }
    }
  )

  // This comes last, so that every occurrence is printed and any other failure is the one reported.
  if checker.first_flaw() is some(flaw) {
    fail BadInput {
      problem: "line {flaw.line}, offset {flaw.offset}: the script isn't plain UTF-8, so terms may have been missed",
    }
  }
}
