// The command that drives the engine.
import cli
import io
import system
import ./arena { Arena }
import ./audit
import ./command_line { BadInput, Options, TermFile }
import ./edits
import ./journal
import ./pager { Location }
import ./scan_command
import ./term_input
import ./term_text
import ./tree

// Nothing writes to a file in place but the journal, whose claims say in what order it does.
claim never uses io.File.write_at except [
  journal.Journal.write,
  journal.Journal.commit,
  journal.checkpoint,
]

// A path may come to name another glossary at any moment. So paths only serve to find the folder
// and the input, and a glossary's files are all reached through its open folder.
claim never uses files except [
  io.reader_or_stdin,
  io.Reader.each_line,
  io.Reader.fill,
  io.Reader.next,
  io.stat,
  io.Folder.open_or_create,
  io.Folder.open_to_edit,
  io.Folder.open_to_read,
  io.Folder.create_new,
  io.Folder.exists,
  io.Folder.lock,
  io.Folder.open,
  io.Folder.open_to_write,
  io.Folder.remove,
  io.Folder.rename,
  io.Folder.save_new,
  io.Folder.stat,
  io.Folder.sync,
  io.File.close,
  io.File.read_at,
  io.File.resize,
  io.File.size,
  io.File.sync,
  io.File.write_at,
]

// If a lock's wait has no limit, the library soon tells the user to end the command that has it.
claim before io.Folder.lock(_, wait, _) { wait != forever }

// Unlike Console.print, this fails if the line can't be written.
fn print_line(line: Str) { io.with_stdout(print => print("{line}\n")) }

// The two edits, and the words in which their summaries differ.
table Edit | done: Str | not_done: Str   | done_to_nodes: Str {
  add      | "added"   | "already there" | "made"
  remove   | "removed" | "not there"     | "freed"
}

fn Edit.reason_to_refuse(self, term: Str) -> Str? {
  match self {
    :add => term_text.reason_not_to_add(term)
    :remove => none
  }
}

// It reads all the terms before it locks the glossary, so they can be piped from another command on
// it.
fn Edit.run(self, location: Location, named: [Text], more: TermFile) {
  terms = term_input.gather(named, more, term => @reason_to_refuse(term))
  var tally = edits.Tally {}
  arena.transact(location, (edit nodes) => tally = match self {
    :add => edits.add(edit nodes, terms)
    :remove => edits.remove(edit nodes, terms)
  })

  of_terms = "terms {@done} {tally.terms}, {@not_done} {terms.size - tally.terms}"
  of_nodes = "nodes {@done_to_nodes} {tally.nodes}, links redirected {tally.redirected}"
  print_line("{of_terms}, {of_nodes}")
}

fn list_terms(location: Location) {
  var nodes = arena.open_to_read(location)
  io.with_stdout(print => tree.each_term(edit nodes, term => {
    print(term)
    print("\n")
  }))
}

fn check(location: Location) {
  var nodes = arena.open_to_read(location)
  audit.verify(edit nodes)
  print_line("ok")
}

fn print_stats(location: Location) {
  opened = arena.open_to_read(location)
  header = opened.header
  print_line("terms {header.term_count}")
  print_line("nodes {header.node_count}")
  print_line("free slots {header.slot_count - header.node_count}")
  print_line("pages {opened.page_count()}")
}

fn run(options: Options) {
  location = Location { folder: options.folder.path(), cache_pages: options.cache_pages }
  match options.command {
    :create => arena.create(location.folder)
    :add(terms, more) => Edit.add.run(location, terms, more)
    :remove(terms, more) => Edit.remove.run(location, terms, more)
    :scan(script, wanted) => scan_command.run(location, script?.path(), wanted)
    :list => list_terms(location)
    :check => check(location)
    :stats => print_stats(location)
  }
}

pub fn main() -> u8 {
  options = command_line.read() catch e { return cli.report(e) }
  run(options) catch e {
    return match e {
      BadInput(bad) => io.report(2, "glossary: {system.unquoted_line(bad.problem)}")
      else => io.report(1, "glossary: {e}")
    }
  }

  0
}
