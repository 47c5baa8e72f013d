// What the tests that run the real main on a simulated machine share.
import io
import server/scenarios { CommandResult, run_command, start_command, wait, write_file }
import /src/arena
import /src/edits { Term }
import /src/fixtures { PieceSize, location }
import /src/main
import /src/model { Flags }

// Runs a test's commands on a machine that has an empty glossary in the folder g.
pub fn with_glossary(scene: fn()) {
  scenarios.run(main.main, autostart: false, other_programs: run_other_program, () => {
    expect run_command("g create") == CommandResult {}
    scene()
  })
}

// These show all of the glossary's state. `check` covers its fallback links.
pub const reads: List<Text> = ["g check", "g list", "g scan script", "g stats"]

// The glossary's nodes fill more than one page, and nearly two.
pub fn with_full_pages(scene: fn()) {
  with_glossary(() => {
    expect run_command("g add she hers {"x".repeat(200)}he").exit_code == 0
    write_file("script", "ushers heroically")
    scene()
  })
}

// What else a test can run on that machine, by its name.
pub type OtherProgram =
  | holder     // keeps g to itself, as a long edit does, until its input ends
  | swapper    // swaps the folders g and other
  | older_add  // adds its input to g as one term, even one that `add` no longer takes

fn run_other_program(name: Str) -> u8 {
  program = OtherProgram.from_name(name) else panic("no program is called {name}")
  program.run() catch _ { return 1 }
  0
}

fn OtherProgram.run(self) {
  match self {
    :holder => {
      _lock = io.lock("g/")
      _ = io.read_stdin()
    }
    :swapper => _ = io.swap("g", "other")
    :older_add => {
      term = Term(io.read_stdin().utf8_lossy())
      arena.transact(location(16), (edit nodes) => _ = edits.add(edit nodes, [term]))
    }
  }
}

pub fn add_as_before(term: Str) {
  expect run_command("", input: term, program: OtherProgram.older_add.name).exit_code == 0
}

pub fn prints(stdout: Str) -> CommandResult { CommandResult { stdout } }

pub fn prints_lines(lines: [Str]) -> CommandResult {
  prints(lines.map(line => "{line}\n").join(""))
}

pub fn refused(exit_code: u8, message: Str) -> CommandResult {
  CommandResult { exit_code, stderr: "glossary: {message}\n" }
}

// A scan that prints its occurrences, and then fails for the byte at this position.
pub fn not_plain(stdout: Str, line: Int, offset: Int) -> CommandResult {
  problem = "the script isn't plain UTF-8, so terms may have been missed"
  CommandResult { ..refused(2, "line {line}, offset {offset}: {problem}"), stdout }
}

pub fn arguments_for(flags: Flags) -> Text {
  named = [(flags.loose, "--loose"), (flags.words, "--words"), (flags.longest, "--longest")]
  named.filter(((is_given, _)) => is_given).map(((_, name)) => name).join(" ")
}

// These tests are slow and get few runs, so nearly every run has to cut its script.
pub type SmallPiece = PieceSize where it <= 9

// What the model says that a scan does.
pub fn expected_scan(terms: Set<Text>, script: [u8], flags: Flags? = none) -> CommandResult {
  if script.starts_with([0xff, 0xfe]) or script.starts_with([0xfe, 0xff]) {
    return refused(2, "the script is in UTF-16, so convert it to UTF-8")
  }

  found = if flags is some(given) {
    model.search_with(given, terms, script)
  } else {
    model.search(terms, script)
  }

  (line, offset) = model.first_flaw(script) else return prints(found)
  not_plain(found, line, offset)
}

// The program gets each piece in a read of its own. Before the next, it has to have printed the
// occurrences of each line that has ended.
pub fn expect_scan_in_pieces(
  terms: Set<Text>,
  script: [u8],
  piece_size: Int,
  flags: Flags? = none,
) {
  expected = expected_scan(terms, script, flags)
  scan = start_command("g scan {flags.map(arguments_for) else ""}")
  var ended_lines = 0
  for piece in script.chunks(piece_size) {
    scan.type_bytes(piece)
    wait(1s)
    ended_lines += piece.count(byte => byte == '\n')
    due = expected.stdout.lines()
      .count(row => row.cut(':').0.to_int() is some(line) and line <= ended_lines)
    expect scan.stdout().count("\n") >= due
  }

  scan.close_input()
  exit_code = scan.wait_for_exit(1m) else panic("its input has ended")
  expect CommandResult { exit_code, stdout: scan.stdout(), stderr: scan.stderr() } == expected
}
