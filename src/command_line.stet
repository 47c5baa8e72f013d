// What the command line may say. The comments on its types are the text of --help.
import cli
import system
import ./edits { Term }
import ./finder { ScanOptions }
import ./pager { CacheSize }

// Keeps a glossary in a folder, and finds its terms in scripts.
pub data Options {
  folder: cli.File,
  cache_pages: CacheSize = 262144,  // how many 4 KiB pages to keep in memory
  command: Command,
}

pub type Command =
  | create                                      // make an empty glossary
  | add(terms: List<Text>, TermFile)            // add terms, in one commit
  | remove(terms: List<Term>, TermFile)         // remove terms, in one commit
  | scan(script: cli.FileOrDash?, ScanOptions)  // print each term in a script, or in standard input
  | list                                        // print every term
  | check                                       // verify every page and every link
  | stats                                       // print the glossary's size

pub data TermFile {
  // also take a term from each line of this file, up to its first tab
  file: cli.FileOrDash?,
}

Options is cli.Cli {
  folder as "FOLDER", cache_pages as "--cache-pages N", command as "COMMAND"
}

TermFile is cli.Cli { file as "--from FILE" }

// The command line or its input is wrong, so nothing was changed.
pub data BadInput { problem: Text }

// Whatever the command, an option that's given twice is refused.
pub fn read() -> Options {
  options = cli.read<Options>("glossary", reject_repeats: true)
  if repeated_flag() is some(flag) {
    fail cli.invalid("glossary", "{system.unquoted_line(flag)} was given twice")
  }

  options
}

// `reject_repeats` only covers options that have a value. This can't take its place, since the
// library names such a repeat ahead of any later mistake, and this only runs if there's none.
fn repeated_flag() -> Text? {
  var flags = Set<Text>()
  for argument in Env.args() {
    if argument == "--" { break }
    if argument.starts_with("--") and not flags.add("{argument}") { return "{argument}" }
  }

  none
}
