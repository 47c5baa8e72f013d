// The command that drives the engine.
import cli
import io
import ./arena
import ./pager { CacheSize, Location }

// Keeps a glossary in a folder, and finds its terms in scripts.
data Options {
  folder: cli.File,
  cache_pages: CacheSize = 65536,  // how many 4 KiB pages to keep in memory
  command: Command,
}

type Command =
  | create  // make an empty glossary
  | stats   // print the glossary's size

Options is cli.Cli {
  folder as "FOLDER", cache_pages as "--cache-pages N", command as "COMMAND"
}

fn print_stats(location: Location) {
  opened = arena.open_to_read(location)
  header = opened.header
  Console.print("terms {header.term_count}")
  Console.print("nodes {header.node_count}")
  Console.print("free slots {header.slot_count - header.node_count}")
  Console.print("pages {opened.page_count()}")
}

fn run(options: Options) {
  location = Location { folder: options.folder.path(), cache_pages: options.cache_pages }
  match options.command {
    :create => arena.create(location.folder)
    :stats => print_stats(location)
  }
}

fn main() -> u8 {
  options = cli.read<Options>("glossary") catch e { return cli.report(e) }
  run(options) catch e { return io.report(1, "glossary: {e}") }
  0
}
