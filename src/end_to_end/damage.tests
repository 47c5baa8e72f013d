// Damaged pages, and journals that don't belong with their page file.
import server/scenarios { CommandResult, read_file_bytes, run_command, write_file }
import /src/fixtures { OlderJournal }
import /src/model
import ./harness { arguments_for, expected_scan, prints, prints_lines, refused, with_glossary }

fn page_file() -> List<u8> {
  read_file_bytes("g/glossary.pages") else panic("it was just created")
}

test "a scan that meets a damaged page prints no line that the whole scan wouldn't" with scenarios {
  set_time_limit(120s)
  flags = each(model.all_flags())
  page = each(2, 3)

  // Each of the last two pages is first needed while shorter terms inside this one await their
  // fate.
  long = "Mana Ash {"x".repeat(220)}"
  script = "Ash\n{long} Ash"
  with_glossary(() => {
    expect run_command("g add Ash Mana '{long}'").exit_code == 0
    whole = run_command("g scan {arguments_for(flags)}", input: script)
    expect whole == expected_scan(Set.of(["Ash", "Mana", long]), script, flags)

    var bytes = page_file()
    bytes[page * 4096] ^= 1
    write_file("g/glossary.pages", bytes)
    stopped = run_command("g scan {arguments_for(flags)}", input: script)
    damaged = refused(1, "the glossary is damaged: page {page} fails its checksum")
    before_it = prints_lines(whole.stdout.lines()[..if flags.longest { 1 } else { 3 }])
    expect stopped == CommandResult { ..damaged, stdout: before_it.stdout }
  })
}

test "a damaged page stops each command that needs it" (position: u16, bit: u8) with scenarios {
  with_glossary(() => {
    expect run_command("g add he she").exit_code == 0
    expect run_command("g check") == prints("ok\n")

    var bytes = page_file()
    at = Int(position) % bytes.size
    bytes[at] ^= 1 << (bit % 8)
    write_file("g/glossary.pages", bytes)
    for command in ["g check", "g list", "g scan", "g add his", "g remove he"] {
      expect run_command(command, input: "she")
        == refused(1, "the glossary is damaged: page {at / 4096} fails its checksum")
    }

    expect read_file_bytes("g/glossary.pages") == bytes
  })
}

// Runs an edit whose checkpoint fails, and returns the journal that it leaves.
fn journal_left_by(folder: Str, edit_command: Str) -> List<u8> {
  failure = "error(Disk.resize, 1, failed(full))"
  expect simulate(replay: failure, () => run_command("{folder} {edit_command}")).exit_code == 0
  read_file_bytes("{folder}/glossary.journal") else panic("the checkpoint failed")
}

// With these files in g, each command that opens it reports this damage, and changes neither.
fn expect_every_command_stops(pages: [u8], journal_bytes: [u8], problem: Str) {
  write_file("g/glossary.pages", pages)
  write_file("g/glossary.journal", journal_bytes)
  for command in ["scan", "scan --loose", "list", "check", "stats", "add his", "remove he"] {
    expect run_command("g {command}", input: "she")
      == refused(1, "the glossary is damaged: {problem}")
    expect read_file_bytes("g/glossary.pages") == pages
    expect read_file_bytes("g/glossary.journal") == journal_bytes
  }
}

test "another glossary's journal stops every command, even if page 0 is damaged" with scenarios {
  with_glossary(() => {
    expect run_command("g add he she").exit_code == 0
    expect run_command("other create").exit_code == 0
    var pages = page_file()
    pages[100] ^= 1
    expect_every_command_stops(
      pages,
      journal_left_by("other", "add Ash"),
      "page 0 fails its checksum, and doesn't show that glossary.journal was written for it",
    )
  })
}

test "a journal that records no version stops every command, which says what to do" with scenarios {
  with_glossary(() => {
    older = OlderJournal.without_version.forged_from(journal_left_by("g", "add he she"))
    expect_every_command_stops(
      page_file(),
      older,
      "glossary.journal doesn't record which page file it's for. Finish its edit with the version of this program that began it, or remove the journal if you restored a backup",
    )
  })
}
