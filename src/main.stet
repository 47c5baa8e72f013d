// The command that drives the engine.
import cli
import io
import system
import ./arena { Arena }
import ./audit
import ./command_line { BadInput, Options, TermFile }
import ./edits
import ./encoding
import ./finder { Finder, ScanOptions }
import ./journal
import ./pager { Location }
import ./scan { Hit, Scanner }
import ./script_bytes { byte_order_mark, utf16_byte_order_marks }
import ./term_input
import ./term_text
import ./tree

// Nothing writes to a file in place but the journal, whose claims say in what order it does.
claim never uses io.File.write_at except [
  journal.Journal.write,
  journal.Journal.commit,
  journal.checkpoint,
]

// A path may come to name another glossary at any moment. So paths only serve to find the folder
// and the input, and a glossary's files are all reached through its open folder.
claim never uses files except [
  io.reader_or_stdin,
  io.Reader.each_line,
  io.Reader.fill,
  io.Reader.next,
  io.stat,
  io.Folder.open_or_create,
  io.Folder.open_to_edit,
  io.Folder.open_to_read,
  io.Folder.create_new,
  io.Folder.exists,
  io.Folder.lock,
  io.Folder.open,
  io.Folder.open_to_write,
  io.Folder.remove,
  io.Folder.rename,
  io.Folder.save_new,
  io.Folder.stat,
  io.Folder.sync,
  io.File.close,
  io.File.read_at,
  io.File.resize,
  io.File.size,
  io.File.sync,
  io.File.write_at,
]

// If a lock's wait has no limit, the library soon tells the user to end the command that has it.
claim before io.Folder.lock(_, wait, _) { wait != forever }

// Unlike Console.print, this fails if the line can't be written.
fn print_line(line: Str) { io.with_stdout(print => print("{line}\n")) }

// The two edits, and the words in which their summaries differ.
table Edit | done: Str | not_done: Str   | done_to_nodes: Str {
  add      | "added"   | "already there" | "made"
  remove   | "removed" | "not there"     | "freed"
}

fn Edit.reason_to_refuse(self, term: Str) -> Str? {
  match self {
    :add => term_text.reason_not_to_add(term)
    :remove => none
  }
}

// It reads all the terms before it locks the glossary, so they can be piped from another command on
// it.
fn Edit.run(self, location: Location, named: [Text], more: TermFile) {
  terms = term_input.gather(named, more, term => @reason_to_refuse(term))
  var tally = edits.Tally {}
  arena.transact(location, (edit nodes) => tally = match self {
    :add => edits.add(edit nodes, terms)
    :remove => edits.remove(edit nodes, terms)
  })

  of_terms = "terms {@done} {tally.terms}, {@not_done} {terms.size - tally.terms}"
  of_nodes = "nodes {@done_to_nodes} {tally.nodes}, links redirected {tally.redirected}"
  print_line("{of_terms}, {of_nodes}")
}

// Fills a row with the fields that every scan prints.
inline fn start_row(edit row: List<u8>, hit: Hit) {
  row.clear()
  row.extend("{hit.line}:{hit.column}\t{hit.offset}\t")
  row.extend(hit.term)
}

fn print_exact(
  edit nodes: Arena,
  edit input: io.Reader,
  edit checker: encoding.Checker,
  has_byte_order_mark: Bool,
) {
  var scanner = Scanner.new(edit nodes, has_byte_order_mark), row = List<u8>()
  io.with_stdout(
    print => while input.next() is some(piece) {
      checker.feed(piece)
      scanner.feed(edit nodes, piece, hit => {
        start_row(edit row, hit)
        row.push('\n')
        print(row)
      })
    }
  )
}

fn print_by_options(
  edit nodes: Arena,
  edit input: io.Reader,
  edit checker: encoding.Checker,
  has_byte_order_mark: Bool,
  options: ScanOptions,
) {
  var found = Finder.new(options, has_byte_order_mark), row = List<u8>()
  io.with_stdout(
    print => loop {
      piece = input.next()
      if piece is some(bytes) { checker.feed(bytes) }
      found.feed(edit nodes, piece, (hit, spelling) => {
        start_row(edit row, hit)
        if options.loose { row.extend("\t{spelling}") }
        row.push('\n')
        print(row)
      })

      if piece is none { break }
    }
  )
}

// Reads no further than the first byte that differs, since the writer may be waiting for an answer.
fn begins_with(edit input: io.Reader, mark: [u8]) -> Bool {
  for at, byte in mark {
    _ = input.fill(at + 1)
    if input.buffered().get(at) != byte { return false }
  }

  true
}

fn scan_script(location: Location, script: Path?, options: ScanOptions) {
  var input = io.reader_or_stdin(script)

  // No term would be found in it, and the script would seem to have passed.
  if utf16_byte_order_marks.any(mark => begins_with(edit input, mark)) {
    fail BadInput { problem: "the script is in UTF-16, so convert it to UTF-8" }
  }

  has_byte_order_mark = begins_with(edit input, byte_order_mark)
  var nodes = arena.open_to_read(location), checker = encoding.Checker.new()
  if options == ScanOptions {} {
    print_exact(edit nodes, edit input, edit checker, has_byte_order_mark)
  } else {
    print_by_options(edit nodes, edit input, edit checker, has_byte_order_mark, options)
  }

  // This comes last, so that every occurrence is printed and any other failure is the one reported.
  if checker.first_flaw() is some(flaw) {
    fail BadInput {
      problem: "line {flaw.line}, offset {flaw.offset}: the script isn't plain UTF-8, so terms may have been missed",
    }
  }
}

fn list_terms(location: Location) {
  var nodes = arena.open_to_read(location)
  io.with_stdout(print => tree.each_term(edit nodes, term => {
    print(term)
    print("\n")
  }))
}

fn check(location: Location) {
  var nodes = arena.open_to_read(location)
  audit.verify(edit nodes)
  print_line("ok")
}

fn print_stats(location: Location) {
  opened = arena.open_to_read(location)
  header = opened.header
  print_line("terms {header.term_count}")
  print_line("nodes {header.node_count}")
  print_line("free slots {header.slot_count - header.node_count}")
  print_line("pages {opened.page_count()}")
}

fn run(options: Options) {
  location = Location { folder: options.folder.path(), cache_pages: options.cache_pages }
  match options.command {
    :create => arena.create(location.folder)
    :add(terms, more) => Edit.add.run(location, terms, more)
    :remove(terms, more) => Edit.remove.run(location, terms, more)
    :scan(script, wanted) => scan_script(location, script?.path(), wanted)
    :list => list_terms(location)
    :check => check(location)
    :stats => print_stats(location)
  }
}

pub fn main() -> u8 {
  options = command_line.read() catch e { return cli.report(e) }
  run(options) catch e {
    return match e {
      BadInput(bad) => io.report(2, "glossary: {system.unquoted_line(bad.problem)}")
      else => io.report(1, "glossary: {e}")
    }
  }

  0
}
