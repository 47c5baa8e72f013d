// The command that drives the engine.
import cli
import io
import system
import ./arena { Arena }
import ./audit
import ./command_line { BadInput, Options, TermFile }
import ./edits { Term }
import ./encoding
import ./finder { Finder, ScanOptions }
import ./journal
import ./pager { Location }
import ./scan { Hit, Scanner }
import ./script_bytes { byte_order_mark, utf16_byte_order_marks }
import ./term_text
import ./tree

// Nothing writes to a file in place but the journal, whose claims say in what order it does.
claim never uses io.File.write_at except [
  journal.Journal.write,
  journal.Journal.commit,
  journal.checkpoint,
]

// A path may come to name another glossary at any moment. So paths only serve to find the folder
// and the input, and a glossary's files are all reached through its open folder.
claim never uses files except [
  io.reader_or_stdin,
  io.Reader.each_line,
  io.Reader.fill,
  io.Reader.next,
  io.stat,
  io.Folder.open_or_create,
  io.Folder.open_to_edit,
  io.Folder.open_to_read,
  io.Folder.create_new,
  io.Folder.exists,
  io.Folder.lock,
  io.Folder.open,
  io.Folder.open_to_write,
  io.Folder.remove,
  io.Folder.rename,
  io.Folder.save_new,
  io.Folder.stat,
  io.Folder.sync,
  io.File.close,
  io.File.read_at,
  io.File.resize,
  io.File.size,
  io.File.sync,
  io.File.write_at,
]

// If a lock's wait has no limit, the library soon tells the user to end the command that has it.
claim before io.Folder.lock(_, wait, _) { wait != forever }

// An argument arrives with any bytes that aren't UTF-8 escaped, so this undoes that.
fn as_typed(named: [Text], reason_to_refuse: fn(Str) -> Str?) -> List<Term> {
  var terms = List<Term>()
  for index, argument in named {
    text = system.raw_name_bytes(argument).into_text()
      else fail BadInput { problem: "term {index + 1} isn't UTF-8" }
    term = Term.of(text)
      else fail BadInput { problem: "term {index + 1} can't be empty or have a line break" }
    if reason_to_refuse(term) is some(reason) {
      fail BadInput { problem: "term {index + 1} {reason}" }
    }

    terms.push(term)
  }

  terms
}

// Reads all the terms before the glossary is locked, so they can be piped from another command on
// it.
fn gather_terms(named: [Text], more: TermFile, reason_to_refuse: fn(Str) -> Str?) -> List<Term> {
  var terms = as_typed(named, reason_to_refuse)
  file = more.file else {
    if terms.is_empty() {
      fail BadInput { problem: "name some terms, or a file with --from" }
    }

    return terms
  }

  var line_number = 0
  io.reader_or_stdin(file.path()).each_line(line => {
    line_number += 1
    whole = line.utf8() else fail BadInput { problem: "line {line_number} isn't UTF-8" }
    if term_text.has_stray_return(whole) {
      fail BadInput { problem: "line {line_number} has a carriage return inside it" }
    }

    if term_text.is_misquoted(whole) {
      fail BadInput {
        problem: "line {line_number} has a quoted cell that can't be read as it stands",
      }
    }

    text = term_text.in_line(whole) else return
    term = Term(text)
    if reason_to_refuse(term) is some(reason) {
      fail BadInput { problem: "line {line_number} {reason}" }
    }

    terms.push(term)
  })

  terms
}

// Unlike Console.print, this fails if the line can't be written.
fn print_line(line: Str) { io.with_stdout(print => print("{line}\n")) }

fn add_terms(location: Location, terms: [Term]) {
  var tally = edits.Tally {}
  arena.transact(location, (edit nodes) => tally = edits.add(edit nodes, terms))
  print_line(
    "terms added {tally.terms}, already there {terms.size - tally.terms}, nodes made {tally.nodes}, links redirected {tally.redirected}"
  )
}

fn remove_terms(location: Location, terms: [Term]) {
  var tally = edits.Tally {}
  arena.transact(location, (edit nodes) => tally = edits.remove(edit nodes, terms))
  print_line(
    "terms removed {tally.terms}, not there {terms.size - tally.terms}, nodes freed {tally.nodes}, links redirected {tally.redirected}"
  )
}

// Fills a row with the fields that every scan prints.
inline fn start_row(edit row: List<u8>, hit: Hit) {
  row.clear()
  row.extend("{hit.line}:{hit.column}\t{hit.offset}\t")
  row.extend(hit.term)
}

fn print_exact(
  edit nodes: Arena,
  edit input: io.Reader,
  edit checker: encoding.Checker,
  has_byte_order_mark: Bool,
) {
  var scanner = Scanner.new(edit nodes, has_byte_order_mark), row = List<u8>()
  io.with_stdout(
    print => while input.next() is some(piece) {
      checker.feed(piece)
      scanner.feed(edit nodes, piece, hit => {
        start_row(edit row, hit)
        row.push('\n')
        print(row)
      })
    }
  )
}

fn print_by_options(
  edit nodes: Arena,
  edit input: io.Reader,
  edit checker: encoding.Checker,
  has_byte_order_mark: Bool,
  options: ScanOptions,
) {
  var found = Finder.new(options, has_byte_order_mark), row = List<u8>()
  io.with_stdout(
    print => loop {
      piece = input.next()
      if piece is some(bytes) { checker.feed(bytes) }
      found.feed(edit nodes, piece, (hit, spelling) => {
        start_row(edit row, hit)
        if options.loose { row.extend("\t{spelling}") }
        row.push('\n')
        print(row)
      })

      if piece is none { break }
    }
  )
}

// Reads no further than the first byte that differs, since the writer may be waiting for an answer.
fn begins_with(edit input: io.Reader, mark: [u8]) -> Bool {
  for at, byte in mark {
    _ = input.fill(at + 1)
    if input.buffered().get(at) != byte { return false }
  }

  true
}

fn scan_script(location: Location, script: Path?, options: ScanOptions) {
  var input = io.reader_or_stdin(script)

  // No term would be found in it, and the script would seem to have passed.
  if utf16_byte_order_marks.any(mark => begins_with(edit input, mark)) {
    fail BadInput { problem: "the script is in UTF-16, so convert it to UTF-8" }
  }

  has_byte_order_mark = begins_with(edit input, byte_order_mark)
  var nodes = arena.open_to_read(location), checker = encoding.Checker.new()
  if options == ScanOptions {} {
    print_exact(edit nodes, edit input, edit checker, has_byte_order_mark)
  } else {
    print_by_options(edit nodes, edit input, edit checker, has_byte_order_mark, options)
  }

  // This comes last, so that every occurrence is printed and any other failure is the one reported.
  if checker.first_flaw() is some(flaw) {
    fail BadInput {
      problem: "line {flaw.line}, offset {flaw.offset}: the script isn't plain UTF-8, so terms may have been missed",
    }
  }
}

fn list_terms(location: Location) {
  var nodes = arena.open_to_read(location)
  io.with_stdout(print => tree.each_term(edit nodes, term => {
    print(term)
    print("\n")
  }))
}

fn check(location: Location) {
  var nodes = arena.open_to_read(location)
  audit.verify(edit nodes)
  print_line("ok")
}

fn print_stats(location: Location) {
  opened = arena.open_to_read(location)
  header = opened.header
  print_line("terms {header.term_count}")
  print_line("nodes {header.node_count}")
  print_line("free slots {header.slot_count - header.node_count}")
  print_line("pages {opened.page_count()}")
}

fn run(options: Options) {
  location = Location { folder: options.folder.path(), cache_pages: options.cache_pages }
  match options.command {
    :create => arena.create(location.folder)
    :add(terms, more) => add_terms(location, gather_terms(terms, more, term_text.reason_not_to_add))
    :remove(terms, more) => remove_terms(location, gather_terms(terms, more, _ => none))
    :scan(script, wanted) => scan_script(location, script?.path(), wanted)
    :list => list_terms(location)
    :check => check(location)
    :stats => print_stats(location)
  }
}

pub fn main() -> u8 {
  options = command_line.read() catch e { return cli.report(e) }
  run(options) catch e {
    return match e {
      BadInput(bad) => io.report(2, "glossary: {system.unquoted_line(bad.problem)}")
      else => io.report(1, "glossary: {e}")
    }
  }

  0
}
