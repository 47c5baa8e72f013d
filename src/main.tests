// These tests run the real main on a simulated machine.
import server/scenarios {
  CommandResult, HostProcess, check_all_or_nothing, check_concurrent, power_loss, read_file_bytes,
  run_command, start_command, wait, write_file,
}
import shlex
import ./end_to_end/harness {
  OtherProgram, SmallPiece, add_as_before, arguments_for, expect_scan_in_pieces, expected_scan,
  not_plain, prints, prints_lines, reads, refused, with_full_pages, with_glossary,
}
import ./fixtures { OlderJournal }
import ./model { Flags, OddLetter, OddWord, Palette, Passage, Phrase, WideWord, Word }

test "a glossary is created once, and begins empty" with scenarios {
  with_glossary(() => {
    expect run_command("g stats") == prints("terms 0\nnodes 1\nfree slots 0\npages 2\n")
    expect run_command("g create") == refused(1, "that folder already has a glossary")
    expect run_command("other stats")
      == refused(1, "there's no glossary in that folder, so create one first")
    expect run_command("g stats --cache-pages 0").exit_code == 2
    expect run_command("--help").stdout.contains("usage")
  })
}

test "each command sees the edits before it, even with a cache of one page" with scenarios {
  with_glossary(() => {
    expect run_command("g add --cache-pages 1 -- she hers his he he --words")
      == prints("terms added 5, already there 1, nodes made 16, links redirected 2\n")
    expect run_command("g create") == refused(1, "that folder already has a glossary")
    expect run_command("g scan - --cache-pages 1", input: "ushers\r\nthis --words")
      == prints("1:2\t1\tshe\n1:3\t2\the\n1:3\t2\thers\n2:2\t9\this\n2:6\t13\t--words\n")
    expect run_command("g scan --words --loose --words", input: "he\n")
      == refused(2, "--words was given twice (see --help)")
    expect run_command("g remove hers he her")
      == prints("terms removed 2, not there 1, nodes freed 3, links redirected 1\n")
    expect run_command("g stats") == prints("terms 3\nnodes 14\nfree slots 3\npages 2\n")
    expect run_command("g check") == prints("ok\n")
  })
}

test "whatever fails, a glossary is created whole or not at all" with scenarios {
  with_glossary(() => check_all_or_nothing("new create", reads: ["new stats"]))
}

test "terms come from the command line, a file or standard input" with scenarios {
  with_glossary(() => {
    expect run_command("g add she he he").stdout
      .starts_with("terms added 2, already there 1, nodes made 5")

    write_file("terms", "\u{feff}hers\r\n\r\n  \nMana Potion\n魔法")
    expect run_command("g add his --from terms").stdout
      .starts_with("terms added 4, already there 0")
    expect run_command("g add --from -", input: "he\n-ish \n").exit_code == 0
    expect run_command("g list") == prints("-ish \nMana Potion\nhe\nhers\nhis\nshe\n魔法\n")
  })
}

test "joined files of terms hide no term behind a byte-order mark" with scenarios {
  with_glossary(() => {
    write_file("joined.txt", "\u{feff}Elixir\r\n\u{feff}\u{feff}Potion\r\n\u{feff}\r\n")
    expect run_command("g add --from joined.txt")
      == prints("terms added 2, already there 0, nodes made 12, links redirected 0\n")
    expect run_command("g scan", input: "Elixir, Potion")
      == prints("1:1\t0\tElixir\n1:9\t8\tPotion\n")
    expect run_command("g remove ' ' --from -", input: "\u{feff}Elixir\n\u{feff}Potion\n")
      == prints("terms removed 2, not there 1, nodes freed 12, links redirected 0\n")
  })
}

// A line as an editor may save it. One with no word is blank.
type Few = Int where 0 <= it <= 3
data SavedLine { marks: Few, spaces: Few, word: Word?, has_cr: Bool }

test "a file names the terms that a person sees in it, however its lines were saved" (
  lines: List<SavedLine>,
) with scenarios {
  var file = "", terms = Set<Text>()
  for line in lines {
    seen = " ".repeat(line.spaces) + (line.word?.text() else "")
    file.add("\u{feff}".repeat(line.marks) + seen + if line.has_cr { "\r\n" } else { "\n" })
    if line.word is not none { terms.add(seen) }
  }

  with_glossary(() => {
    expect run_command("g add --from -", input: file).exit_code == 0
    expect run_command("g list") == prints_lines(terms.keys().sorted())
    expect run_command("g remove --from -", input: file).exit_code == 0
    expect run_command("g list") == prints("")
  })
}

test "a spreadsheet's export gives the terms in its first column" with scenarios {
  with_glossary(() => {
    write_file(
      "export.tsv",
      "\u{feff}Mana Potion\tPotion de mana\titem\r\nElixir\tÉlixir\r\n\t\t\r\n \tsee above\r\nHP\r\nElixir\tPanacée\r\n",
    )
    expect run_command("g add --from export.tsv")
      == prints("terms added 3, already there 1, nodes made 19, links redirected 0\n")
    expect run_command("g add --from -", input: "Ether \tx\u{0}\u{feff}\n\"Ash\"\t\n")
      == prints("terms added 2, already there 0, nodes made 10, links redirected 0\n")
    expect run_command("g add --from -", input: "Tonic\tTonique\n\tnote\rRune\tRune\n")
      == refused(2, "line 2 has a carriage return inside it")
    expect run_command("g add --from -", input: "Rune\tRune\n\tnote\nRe\u{0}lic\tRelique\n")
      == refused(2, "line 3 has a NUL byte")
    expect run_command("g list") == prints("\"Ash\"\nElixir\nEther \nHP\nMana Potion\n")

    expect run_command(
      "g remove --from -",
      input: "Elixir\tanything\nPotion de mana\tMana Potion\n",
    ) == prints("terms removed 1, not there 1, nodes freed 5, links redirected 0\n")
    expect run_command("g scan", input: "Elixir, Mana Potion\n") == prints("1:9\t8\tMana Potion\n")
  })
}

fn quoted_cell(line: Int) -> CommandResult {
  refused(2, "line {line} has a quoted cell that can't be read as it stands")
}

test "a cell that a spreadsheet quoted changes no terms" with scenarios {
  with_glossary(() => {
    expect run_command("g add HP X").exit_code == 0
    write_file("export.tsv", "X\tIx\nElixir\t\"Restores:\nHP\nand MP\"\n")
    expect run_command("g remove --from export.tsv") == quoted_cell(2)
    expect run_command("g add --from export.tsv") == quoted_cell(2)

    doubled = "Rune\tRune\r\n\r\n\u{feff}\"The \"\"Ash\"\" King\"\tLe Roi\r\n"
    expect run_command("g add --from -", input: doubled) == quoted_cell(3)
    blank_first = "Rune\tRune\n\tnote\t\"say \"\"hi\"\"\nRe\u{0}lic\n"
    expect run_command("g add --from -", input: blank_first) == quoted_cell(2)
    expect run_command("g list") == prints("HP\nX\n")
  })
}

test "all other quotes are ordinary characters" with scenarios {
  lines = [
    "12\" Blade\t\"Lame de 12\"\"\"",
    "\"Ash\"\t5\" x",
    "\"Lucky\" Jack\t \"a",
    `"Open`,
    `"a ""b"""`,
  ]

  with_glossary(() => {
    expect run_command("g add HP X").exit_code == 0
    expect run_command("g add --from -", input: lines.join("\r\n") + "\r\n")
      == prints("terms added 5, already there 0, nodes made 37, links redirected 1\n")
    expect run_command("g list")
      == prints_lines([`"Ash"`, `"Lucky" Jack`, `"Open`, `"a ""b"""`, `12" Blade`, "HP", "X"])
    expect run_command("g scan --words", input: "X\nHP, Rune, 12\" Blade\n")
      == prints("1:1\t0\tX\n2:1\t2\tHP\n2:11\t12\t12\" Blade\n")
  })
}

test "any mix of quotes, tabs and marks is refused just when the model says" with scenarios {
  set_time_limit(120s)
  letters: List<OddLetter> = [:a, :quote, :tab, :byte_order_mark]
  var lines: List<List<OddLetter>> = [[each(letters)]]
  with_glossary(
    () => for _ in 0..5 {
      lines = lines.flat_map(line => letters.map(letter => line + [letter]))
      for line in lines {
        outcome = run_command("g remove --from -", input: line.map(letter => letter.text).join(""))
        expect if model.is_misquoted(line) {
          outcome == quoted_cell(1)
        } else {
          outcome.exit_code == 0
        }
      }
    }
  )
}

table CellPart | text: Str {
  a            | "a"
  b            | "b"
  quote        | "\""
  tab          | "\t"
  line_break   | "\n"
}

type Cell = List<CellPart> where it.size <= 4

// README.md gives a first cell that spans lines as a limit.
data SheetRow { first: Cell, second: Cell, more: Cell? } where not first.has(:line_break)
type Sheet = List<SheetRow> where it.size <= 4

fn text_of(cell: Cell) -> Text { cell.map(part => part.text).join("") }

// A spreadsheet quotes a cell that has a quote, a tab or a line break, and doubles its quotes.
fn as_exported(cell: Cell) -> Text {
  text = text_of(cell)
  if cell.all(part => part is :a | :b) { text } else { `"` + text.replace(`"`, `""`) + `"` }
}

test "whatever a spreadsheet quotes, its export is refused or gives just its first cells" (
  sheet: Sheet,
) with scenarios {
  var export = "", terms = Set<Text>(), first_bad_line: Int? = none
  for index, row in sheet {
    cells: List<Cell> = [row.first, row.second] + (row.more.map(cell => [cell]) else [])
    export.add(cells.map(as_exported).join("\t") + "\n")
    if not row.first.is_empty() { terms.add(text_of(row.first)) }
    is_bad = row.first.has(:quote) or cells.any(cell => cell.has(:tab) or cell.has(:line_break))
    if is_bad and first_bad_line is none { first_bad_line = index + 1 }
  }

  with_glossary(() => {
    added = run_command("g add --from -", input: export)
    if first_bad_line is some(line) {
      expect added == quoted_cell(line) and run_command("g list") == prints("")
      expect run_command("g remove --from -", input: export) == added
    } else {
      expect added.exit_code == 0
      expect run_command("g list") == prints_lines(terms.keys().sorted())
    }
  })
}

data Row { first: SavedLine, cells: List<OddWord> } where cells.size <= 3
type Rows = List<Row> where it.size <= 10

// The rows as an export that isn't refused, and as a file of its first column alone.
fn save_both_ways(rows: [Row]) -> (Text, Text) {
  var export = "", column = ""
  for row in rows {
    line = row.first
    start = "\u{feff}".repeat(line.marks) + " ".repeat(line.spaces) + (line.word?.text() else "")
    rest = row.cells.map(cell => "\t" + cell.text().replace("\r", "").replace(`"`, ` "`)).join("")
    ending = if line.has_cr { "\r\n" } else { "\n" }
    export.add(start + rest + ending)
    column.add(start + ending)
  }

  (export, column)
}

test "an export makes the same edit, with the same summary, as its first column alone" (
  rows: Rows,
  others: Rows,
) with scenarios {
  edits = [("add", rows), ("remove", others + rows[..rows.size / 2]), ("add", rows + others)]
  with_glossary(() => {
    expect run_command("plain create").exit_code == 0
    for (command, given) in edits {
      (export, column) = save_both_ways(given)
      expected = run_command("plain {command} --from -", input: column)
      expect expected.exit_code == 0
      expect run_command("g {command} --from -", input: export) == expected
      expect run_command("g list") == run_command("plain list")
    }
  })
}

test "any short line is skipped, refused or taken, as the model says" with scenarios {
  set_time_limit(120s)
  letters: List<OddLetter> = [:a, :space, :tab, :carriage_return, :byte_order_mark, :nul, :quote]
  word = OddWord { letters: List.filled_by(each(1..=3), _ => each(letters)) }
  file = "\t\n{word.text()}\n"
  with_glossary(() => {
    added = run_command("g add --from -", input: file)
    listed = run_command("g list")
    removed = run_command("g remove --from -", input: file)
    match word.meaning() {
      :skipped => {
        expect added.stdout.starts_with("terms added 0, already there 0,")
        expect removed.stdout.starts_with("terms removed 0, not there 0,")
      }
      :stray_return => {
        expect added == refused(2, "line 2 has a carriage return inside it")
        expect removed == added
      }
      :misquoted => expect added == quoted_cell(2) and removed == added
      :term(term) if term.can_be_added() => {
        expect listed == prints("{term.text()}\n")
        expect removed.stdout.starts_with("terms removed 1, not there 0,")
      }
      :term(term) => {
        flaw = if term.letters.has(:nul) { "a NUL byte" } else { "a byte-order mark" }
        expect added == refused(2, "line 2 has {flaw}")
        expect removed.stdout.starts_with("terms removed 0, not there 1,")
      }
    }

    expect run_command("g list") == prints("")
  })
}

test "a carriage return or an invalid byte refuses an export, whichever column it's in"
    with scenarios {
  command = "g {each("add", "remove")} --from -"
  with_glossary(() => {
    expect run_command("g add Ash").exit_code == 0
    for row in ["a\r\tb", "a\tb\rc", "a\tb\r\r", "\r\tb", "\t\r\t", "a\u{0}\t\rb"] {
      expect run_command(command, input: "Ash\tFrêne\nHP\tPV\n\t\n{row}\n")
        == refused(2, "line 4 has a carriage return inside it")
    }

    for start in ["a\t", "\t", " \tb\t"] {
      expect run_command(command, input: concat(["Ash\tFrêne\nHP\tPV\n\t\n", start, [0xe9]]))
        == refused(2, "line 4 isn't UTF-8")
    }

    expect run_command("g list") == prints("Ash\n")
  })
}

test "a blank line with no tab is skipped, even if it has a carriage return" with scenarios {
  with_glossary(() => {
    expect run_command("g add --from -", input: "Ash\n\r\r\n\u{feff} \r \n\r")
      == prints("terms added 1, already there 0, nodes made 3, links redirected 0\n")
  })
}

test "one bad term refuses the whole edit" with scenarios {
  with_glossary(() => {
    expect run_command("g add") == refused(2, "name some terms, or a file with --from")
    expect run_command("g add ok ''").exit_code == 2
    expect run_command("g add ok 'two\nlines'").exit_code == 2
    expect run_command("g add --from -", input: concat(["ok\n", [0xff]]))
      == refused(2, "line 2 isn't UTF-8")
    expect run_command("g add --from -", input: "ok\na\rb\n")
      == refused(2, "line 2 has a carriage return inside it")
    expect run_command("g add ok --from missing").exit_code == 1
    expect run_command("g list") == prints("")
  })
}

test "add refuses a term that nobody meant, and names the first" with scenarios {
  with_glossary(() => {
    expect run_command("g add Ether ' '") == refused(2, "term 2 is blank")
    expect run_command("g add Ether \u{3000}\u{200b}") == refused(2, "term 2 is blank")
    expect run_command("g add \u{feff}Ether") == refused(2, "term 1 has a byte-order mark")
    expect run_command("g add --from -", input: "Ether\n\nMana\u{feff}Ash\n")
      == refused(2, "line 3 has a byte-order mark")
    expect run_command("g add --from -", input: "A\u{0}s\u{0}h\u{0}\n\u{0}")
      == refused(2, "line 1 has a NUL byte")

    expect run_command("g add Ether ''") == refused(2, "term 2 can't be empty or have a line break")
    expect run_command("g add ' ' '' --from -", input: "\u{0}") == refused(2, "term 1 is blank")
    expect run_command("g list") == prints("")
  })
}

test "add refuses a term with a tab, which no line of a file could name" with scenarios {
  with_glossary(() => {
    expect run_command("g add Ether 'Mana\tPotion'") == refused(2, "term 2 has a tab")
    expect run_command("g add 'Ether\t'") == refused(2, "term 1 has a tab")
    expect run_command("g add '\t'") == refused(2, "term 1 is blank")
    expect run_command("g list") == prints("")
  })
}

// The outcome is of adding "ok" and the word, if there is one. A refusal calls the word by `name`.
fn expect_add(outcome: CommandResult, word: OddWord?, name: Str) {
  if word is some(given) and not given.can_be_added() {
    expect outcome.exit_code == 2 and outcome.stderr.starts_with("glossary: {name} ")
    expect run_command("g list") == prints("")
    return
  }

  expect outcome.exit_code == 0
  added = word.map(given => "{given.text()}\n") else ""
  listed = run_command("g list")
  expect listed == prints(["ok\n", added].sorted().join(""))

  // The list names just those terms, whichever of its lines comes first.
  lines = listed.stdout.lines()
  for file in [listed.stdout, lines.reversed().join("\n")] {
    expect run_command("g add --from -", input: file).stdout
      .starts_with("terms added 0, already there {lines.size},")
  }

  expect run_command("g remove --from -", input: listed.stdout).exit_code == 0
  expect run_command("g list") == prints("")
}

test "add takes just the terms that it should, and each reads back from the list" (word: OddWord)
    with scenarios {
  with_glossary(() => {
    // No command line can hold a NUL.
    if not word.letters.has(:nul) {
      expect_add(run_command("g add ok {shlex.quote(word.text())}"), word, "term 2")
    }

    in_line: OddWord? = match word.meaning() {
      :skipped => none
      :stray_return | :misquoted => word
      :term(term) => term
    }

    expect_add(run_command("g add --from -", input: "ok\n{word.text()}\n"), in_line, "line 2")
  })
}

test "an older glossary's odd terms are still found, and can be removed" with scenarios {
  with_glossary(() => {
    for term in [" ", "\u{feff}Potion", "Mana\u{feff}Ash", "A\u{0}", "Potion"] {
      add_as_before(term)
    }

    expect run_command("g check") == prints("ok\n")
    expect run_command("g scan", input: "Mana\u{feff}Ash \u{feff}Potion")
      == prints("1:1\t0\tMana\u{feff}Ash\n1:9\t10\t \n1:10\t11\t\u{feff}Potion\n1:11\t14\tPotion\n")
    expect run_command("g scan", input: "A\u{0}") == not_plain("1:1\t0\tA\u{0}\n", 1, 1)

    expect run_command(
      "g remove ' ' \u{feff}Potion --from -",
      input: "Mana\u{feff}Ash\nA\u{0}\n",
    ).stdout.starts_with("terms removed 4, not there 0")
    expect run_command("g list") == prints("Potion\n")
  })
}

test "a row that an older glossary took whole is still found, and can be removed" with scenarios {
  with_glossary(() => {
    add_as_before("HP\tPV")
    expect run_command("g add HP").exit_code == 0
    expect run_command("g scan", input: "HP\tPV") == prints("1:1\t0\tHP\n1:1\t0\tHP\tPV\n")

    expect run_command("g remove --from -", input: "HP\tPV\n").exit_code == 0
    expect run_command("g list") == prints("HP\tPV\n")
    expect run_command("g remove 'HP\tPV'").exit_code == 0
    expect run_command("g list") == prints("")
  })
}

test "a second file of terms never takes the place of the first" with scenarios {
  with_glossary(() => {
    write_file("a", "he")
    write_file("b", "she")
    expect run_command("g {each("add", "remove")} --from a --from b")
      == refused(2, "--from was given twice (see --help)")
    expect run_command("g list") == prints("")
  })
}

test "a scan gives each term's position, overlaps included" with scenarios {
  with_glossary(() => {
    expect run_command("g scan", input: "ushers") == prints("")
    expect run_command("g add he she his hers aa 魔法").exit_code == 0

    write_file("script", "ushers\r\n黒魔法 aaa")
    expect run_command("g scan script")
      == prints("1:2\t1\tshe\n1:3\t2\the\n1:3\t2\thers\n2:2\t11\t魔法\n2:5\t18\taa\n2:6\t19\taa\n")
    expect run_command("g scan -", input: "He h\ne") == prints("")
    expect run_command("g scan", input: "") == prints("")
    expect run_command("g scan missing") == refused(1, `"missing": no such file or folder`)
  })
}

test "a script's encoding" with scenarios {
  with_glossary(() => {
    expect run_command("g add he").exit_code == 0
    expect run_command("g scan", input: "\u{feff}he") == prints("1:1\t3\the\n")
    expect run_command("g scan", input: ['a', 0xff, 0, 'h', 'e']) == not_plain("1:4\t3\the\n", 1, 1)
    expect run_command("g scan", input: [0xff, 0xfe, 'h', 0, 'e', 0])
      == refused(2, "the script is in UTF-16, so convert it to UTF-8")

    add_as_before("\u{feff}h")
    expect run_command("g scan", input: "\u{feff}he") == prints("1:1\t0\t\u{feff}h\n1:1\t3\the\n")
  })
}

test "a script in another encoding fails the scan, which still prints what it finds"
    with scenarios {
  with_glossary(() => {
    expect run_command("g add Ash café 魔法 Elixir Potion").exit_code == 0

    windows_1252 = concat(["Ash\ncaf", [0xe9], " Ash\n"])
    expect run_command("g scan", input: windows_1252)
      == not_plain("1:1\t0\tAsh\n2:6\t9\tAsh\n", 2, 7)

    shift_jis: List<u8> = [0x96, 0x82, 0x96, 0x40]
    expect run_command("g scan", input: shift_jis) == not_plain("", 1, 0)

    utf16: List<u8> = [0x54, 0x9b, 0xd5, 0x6c]
    expect run_command("g scan", input: utf16) == not_plain("", 1, 1)

    cut_off = concat(["Ash\n", "魔".bytes[..2]])
    expect run_command("g scan", input: cut_off) == not_plain("1:1\t0\tAsh\n", 2, 4)

    expect run_command("g scan", input: "Elixir\né\u{0} Potion\n\u{0}")
      == not_plain("1:1\t0\tElixir\n2:4\t11\tPotion\n", 2, 9)
    expect run_command("g scan", input: "\u{feff}Ether, Elixir, Potion \u{fffd}😀\n")
      == prints("1:8\t10\tElixir\n1:16\t18\tPotion\n")

    expect run_command("other scan", input: shift_jis)
      == refused(1, "there's no glossary in that folder, so create one first")
  })
}

test "a removed term is no longer found, and its slots are used again" with scenarios {
  with_glossary(() => {
    expect run_command("g add he she hers")
      == prints("terms added 3, already there 0, nodes made 7, links redirected 0\n")
    expect run_command("g remove hers he nobody")
      == prints("terms removed 2, not there 1, nodes freed 4, links redirected 2\n")
    expect run_command("g scan", input: "ushers") == prints("1:2\t1\tshe\n")
    expect run_command("g stats") == prints("terms 1\nnodes 4\nfree slots 4\npages 2\n")

    expect run_command("g add us").exit_code == 0
    expect run_command("g stats") == prints("terms 2\nnodes 6\nfree slots 2\npages 2\n")
  })
}

// Each number picks one of the terms that were ever added, which may have been removed since.
type Change = add(WideWord) | remove(pick: u8)
type Changes = List<Change> where it.size <= 12
type Piece = term(pick: u8) | half_of_term(pick: u8) | word(WideWord) | lf | cr_lf | cr | byte(u8)

fn script_from(pieces: [Piece], known: [Text]) -> List<u8> {
  pieces.flat_map(piece => match piece {
    :term(pick) => concat([known[pick % known.size]])
    :half_of_term(pick) => {
      term = known[pick % known.size]
      copy term.bytes[..term.size / 2]
    }
    :word(word) => concat([word.text()])
    :lf => concat(["\n"])
    :cr_lf => concat(["\r\n"])
    :cr => concat(["\r"])
    :byte(byte) => [byte]
  })
}

test "after any edits, a scan of any bytes prints what a search for each term would" (
  first: WideWord,
  changes: Changes,
  pieces: List<Piece>,
  has_byte_order_mark: Bool,
) with scenarios {
  set_time_limit(120s)
  with_glossary(() => {
    var known: List<Text> = [], terms = Set<Text>()
    for change in [Change.add(first)] + changes {
      match change {
        :add(word) => {
          if word.text().contains("\u{feff}") {
            add_as_before(word.text())
          } else {
            expect run_command("g add {word.text()}").exit_code == 0
          }

          known.push(word.text())
          terms.add(word.text())
        }
        :remove(pick) => {
          term = known[pick % known.size]
          expect run_command("g remove {term}").exit_code == 0
          _ = terms.swap_remove(term)
        }
      }

      start = if has_byte_order_mark { "\u{feff}" } else { "" }
      script = concat([start, script_from(pieces, known), known.join("")])
      expect run_command("g scan", input: script) == expected_scan(terms, script)
    }
  })
}

// Each is wrong in its own way, at least until more bytes follow.
const flaws: List<List<u8>> = [
  [0],
  [0x80],                    // it could only continue a character
  [0xc3],                    // cut off
  [0xe9, 0xad],              // cut off
  [0xf0, 0x9f, 0x90],        // cut off
  [0xc0, 0x80],              // longer than it need be
  [0xf0, 0x8f, 0xbf, 0xbf],  // longer than it need be
  [0xed, 0xa0, 0x80],        // a surrogate
  [0xf4, 0x90, 0x80, 0x80],  // above U+10FFFF
  [0xfe, 0xff],
]

type Fragment = word(WideWord) | character(Char) | lf | flaw(pick: u8) | byte(u8)

test "a scan succeeds just when its script is plain UTF-8, however that arrives" (
  opening: List<WideWord>,
  fragments: List<Fragment>,
  piece_size: SmallPiece,
) with scenarios {
  set_time_limit(120s)
  plain = opening.map(word => word.text()).join("\n")
  rest = fragments.flat_map(fragment => match fragment {
    :word(word) => concat([word.text()])
    :character(character) => concat(["{character}"])
    :lf => concat(["\n"])
    :flaw(pick) => flaws[pick % flaws.size]
    :byte(byte) => [byte]
  })

  with_glossary(() => {
    expect run_command("g add a é魔 🐉").exit_code == 0
    for script in [concat([plain]), concat([plain, rest])] {
      expect_scan_in_pieces(Set.of(["a", "é魔", "🐉"]), script, piece_size)
    }
  })
}

fn with_game_terms(scene: fn()) {
  with_glossary(() => {
    terms = `Ash Mana mana "Mana Potion" Potion "Potion Belt" "King's Road" 魔法 HP +5 Straße cafe`
    expect run_command("g add {terms}")
      == prints("terms added 12, already there 0, nodes made 61, links redirected 6\n")
    scene()
  })
}

test "--loose ignores case and kinds of apostrophe and space, and gives both spellings"
    with scenarios {
  with_game_terms(() => {
    script = "MANA\u{a0}potion\nSTRASSE STRAẞE king’s road\nflash café\n"
    expect run_command("g scan --loose", input: script) == prints_lines([
      "1:1\t0\tMana\tMANA",
      "1:1\t0\tmana\tMANA",
      "1:1\t0\tMana Potion\tMANA\u{a0}potion",
      "1:6\t6\tPotion\tpotion",
      "2:9\t21\tStraße\tSTRAẞE",
      "2:16\t30\tKing's Road\tking’s road",
      "3:3\t46\tAsh\tash",
    ])

    expect run_command("g scan --loose", input: "HP") == prints("1:1\t0\tHP\tHP\n")
    expect run_command("g scan --loose", input: "") == prints("")
  })
}

test "--words drops what starts or ends inside a word" with scenarios {
  with_game_terms(() => {
    script = "Ashley, Ash's ASH Ash2 x_Ash éAsh\n魔法使いのHPが HP를 ユーザーHP\nx+5 +50 cafe\u{301} ⚔\u{fe0f}cafe"
    expect run_command("g scan --words", input: script) == prints_lines([
      "1:9\t8\tAsh",
      "1:26\t25\tAsh",
      "2:1\t35\t魔法",
      "2:6\t50\tHP",
      "2:10\t56\tHP",
      "2:18\t74\tHP",
      "3:2\t78\t+5",
      "3:17\t98\tcafe",
    ])

    // Those are é in Windows-1252, and the first of its two bytes in UTF-8.
    expect run_command("g scan --words", input: concat(["a", [0xe9], "Ash", [0xc3]]))
      == not_plain("1:3\t2\tAsh\n", 1, 1)
    expect run_command("g scan --words", input: "\u{1042a}Ash") == prints("")
  })
}

test "--words finds a term after halfwidth kana, a voicing mark or a variation selector"
    with scenarios {
  with_glossary(() => {
    expect run_command("g add HP 'Mana Potion'").exit_code == 0
    script = "ﾕｰｻﾞｰHP ｶﾞHP ﾊﾟHP\nか\u{3099}HP 葛\u{e0100}HP e\u{301}HP\nElixir, Mana Potion\n"
    expect run_command("g scan --words", input: script) == prints_lines([
      "1:6\t15\tHP",
      "1:11\t24\tHP",
      "1:16\t33\tHP",
      "2:3\t42\tHP",
      "2:8\t52\tHP",
      "3:9\t69\tMana Potion",
    ])
  })
}

test "--longest drops what lies inside a longer occurrence" with scenarios {
  with_game_terms(() => {
    expect run_command("g scan --longest", input: "Mana Potion Belt, Potion\nMana Potions Mana")
      == prints_lines([
        "1:1\t0\tMana Potion",
        "1:6\t5\tPotion Belt",
        "1:19\t18\tPotion",
        "2:1\t25\tMana Potion",
        "2:14\t38\tMana",
      ])
  })
}

test "the options work together, in any order" with scenarios {
  with_game_terms(() => {
    write_file("act1.txt", "mana potions; MANA POTION\r\nThe Potion belt")
    arguments = each("--longest --loose --words act1.txt", "--words act1.txt --longest --loose")
    expect run_command("g scan {arguments}") == prints_lines([
      "1:1\t0\tMana\tmana",
      "1:1\t0\tmana\tmana",
      "1:15\t14\tMana Potion\tMANA POTION",
      "2:5\t31\tPotion Belt\tPotion belt",
    ])

    found = "1:1\t3\tAsh\tash\n1:5\t7\tHP\thp\n2:1\t10\tMana\tmana\n2:1\t10\tmana\tmana\n"
    expect run_command("g scan --words --loose --longest", input: "\u{feff}ash\u{0}hp\nmana")
      == not_plain(found, 1, 6)
  })
}

test "only a scan takes a scan's options, and each just once" with scenarios {
  option = each("--loose", "--words", "--longest")
  with_game_terms(() => {
    for command in ["create", "add ASH", "remove Ash", "list", "check", "stats"] {
      expect run_command("g {command} {option}")
        == refused(2, "unknown option {option} (see --help)")
    }

    expect run_command("g scan {option} {option}")
      == refused(2, "{option} was given twice (see --help)")
    expect run_command("g add -- {option} {option}").stdout.starts_with("terms added 1,")
    expect run_command("g stats").stdout.starts_with("terms 13\n")
  })
}

type Phrases = List<Phrase> where 1 <= it.size <= 8
type Passages = List<Passage> where it.size <= 16

test "with any options, a scan sees each edit, and prints what trying each term everywhere would" (
  palette: Palette,
  phrases: Phrases,
  passages: Passages,
  flags: Flags,
  piece_size: SmallPiece,
) with scenarios {
  set_time_limit(120s)
  known = phrases.map(phrase => palette.spell(phrase))
  script = palette.script(passages, known)
  with_glossary(() => {
    var terms = Set<Text>()
    for term in known {
      add_as_before(term)
      terms.add(term)
      expect run_command("g scan {arguments_for(flags)}", input: script)
        == expected_scan(terms, script, flags)
    }

    // No command line can hold a NUL.
    if not known[0].has(0) {
      expect run_command("g remove {shlex.quote(known[0])}").exit_code == 0
      _ = terms.swap_remove(known[0])
    }

    expect_scan_in_pieces(terms, script, piece_size, flags)
  })
}

test "with any options, a line's occurrences are printed by the time that it ends" with scenarios {
  flags = each(model.all_flags())
  with_game_terms(() => {
    scan = start_command("g scan {arguments_for(flags)}")
    scan.type_bytes("Mana\n")
    wait(1s)
    expect scan.stdout().starts_with("1:1\t0\tMana")

    scan.close_input()
    expect scan.wait_for_exit(1m) == 0
  })
}

test "a first line of one character is answered before any more input comes" with scenarios {
  flags = each(model.all_flags())
  with_glossary(() => {
    expect run_command("g add X").exit_code == 0
    scan = start_command("g scan {arguments_for(flags)}")
    scan.type_bytes("X\n")
    wait(1s)
    expect scan.stdout() == if flags.loose { "1:1\t0\tX\tX\n" } else { "1:1\t0\tX\n" }

    scan.close_input()
    expect scan.wait_for_exit(1m) == 0
  })
}

test "however a script begins, each line is answered by its end, and a mark is still noticed"
    with scenarios {
  set_time_limit(120s)
  flags = each(
    Flags { loose: false, words: false, longest: false },
    Flags { loose: true, words: true, longest: true },
  )
  bytes: List<u8> = ['X', '\n', 0xef, 0xbb, 0xbf, 0xfe, 0xff]
  first = each(bytes)
  with_glossary(() => {
    expect run_command("g add X").exit_code == 0
    for second in bytes {
      for third in bytes {
        expect_scan_in_pieces(Set.of(["X"]), [first, second, third, 'X', '\n'], 1, flags)
      }
    }
  })
}

fn page_file() -> List<u8> {
  read_file_bytes("g/glossary.pages") else panic("it was just created")
}

test "a scan that meets a damaged page prints no line that the whole scan wouldn't" with scenarios {
  set_time_limit(120s)
  flags = each(model.all_flags())
  page = each(2, 3)

  // Each of the last two pages is first needed while shorter terms inside this one await their
  // fate.
  long = "Mana Ash {"x".repeat(220)}"
  script = "Ash\n{long} Ash"
  with_glossary(() => {
    expect run_command("g add Ash Mana '{long}'").exit_code == 0
    whole = run_command("g scan {arguments_for(flags)}", input: script)
    expect whole == expected_scan(Set.of(["Ash", "Mana", long]), script, flags)

    var bytes = page_file()
    bytes[page * 4096] ^= 1
    write_file("g/glossary.pages", bytes)
    stopped = run_command("g scan {arguments_for(flags)}", input: script)
    damaged = refused(1, "the glossary is damaged: page {page} fails its checksum")
    before_it = prints_lines(whole.stdout.lines()[..if flags.longest { 1 } else { 3 }])
    expect stopped == CommandResult { ..damaged, stdout: before_it.stdout }
  })
}

test "a damaged page stops each command that needs it" (position: u16, bit: u8) with scenarios {
  with_glossary(() => {
    expect run_command("g add he she").exit_code == 0
    expect run_command("g check") == prints("ok\n")

    var bytes = page_file()
    at = Int(position) % bytes.size
    bytes[at] ^= 1 << (bit % 8)
    write_file("g/glossary.pages", bytes)
    for command in ["g check", "g list", "g scan", "g add his", "g remove he"] {
      expect run_command(command, input: "she")
        == refused(1, "the glossary is damaged: page {at / 4096} fails its checksum")
    }

    expect read_file_bytes("g/glossary.pages") == bytes
  })
}

// Runs an edit whose checkpoint fails, and returns the journal that it leaves.
fn journal_left_by(folder: Str, edit_command: Str) -> List<u8> {
  failure = "error(Disk.resize, 1, failed(full))"
  expect simulate(replay: failure, () => run_command("{folder} {edit_command}")).exit_code == 0
  read_file_bytes("{folder}/glossary.journal") else panic("the checkpoint failed")
}

// With these files in g, each command that opens it reports this damage, and changes neither.
fn expect_every_command_stops(pages: [u8], journal_bytes: [u8], problem: Str) {
  write_file("g/glossary.pages", pages)
  write_file("g/glossary.journal", journal_bytes)
  for command in ["scan", "scan --loose", "list", "check", "stats", "add his", "remove he"] {
    expect run_command("g {command}", input: "she")
      == refused(1, "the glossary is damaged: {problem}")
    expect read_file_bytes("g/glossary.pages") == pages
    expect read_file_bytes("g/glossary.journal") == journal_bytes
  }
}

test "another glossary's journal stops every command, even if page 0 is damaged" with scenarios {
  with_glossary(() => {
    expect run_command("g add he she").exit_code == 0
    expect run_command("other create").exit_code == 0
    var pages = page_file()
    pages[100] ^= 1
    expect_every_command_stops(
      pages,
      journal_left_by("other", "add Ash"),
      "page 0 fails its checksum, and doesn't show that glossary.journal was written for it",
    )
  })
}

test "a journal that records no version stops every command, which says what to do" with scenarios {
  with_glossary(() => {
    older = OlderJournal.without_version.forged_from(journal_left_by("g", "add he she"))
    expect_every_command_stops(
      page_file(),
      older,
      "glossary.journal doesn't record which page file it's for. Finish its edit with the version of this program that began it, or remove the journal if you restored a backup",
    )
  })
}

// The additions need a new page. With a cache of two, pages spill to the draft before the commit.
table Edit     | arguments: Str {
  add          | "g add he heroically"
  add_spilling | "g add he heroically --cache-pages 2"
  remove       | "g remove she hers"
}

test "whatever fails, an edit is saved whole or not at all" with scenarios {
  set_time_limit(120s)
  with_full_pages(() => check_all_or_nothing(each(Edit.all).arguments, reads: reads))
}

// The slots of a removed term lie free in all three pages of nodes, between those in use.
fn with_free_slots(scene: fn()) {
  with_glossary(() => {
    expect run_command("g add she {"y".repeat(100)} hers {"x".repeat(110)}he ush").exit_code == 0
    expect run_command("g remove {"y".repeat(100)} ush").exit_code == 0
    expect run_command("g stats") == prints("terms 3\nnodes 120\nfree slots 103\npages 4\n")
    write_file("script", "ushers heroically {"x".repeat(120)}he")
    scene()
  })
}

// Each changes several pages, so a cache of one or two spills them and reads them back.
const reusing_edits: List<Text> = [
  "g add he heroically",
  "g add he {"e".repeat(110)} --cache-pages 2",
  "g remove hers {"x".repeat(110)}he --cache-pages 2",
  "g remove she hers --cache-pages 1",
]

test "whatever fails, an edit that frees or reuses slots is all or nothing" with scenarios {
  set_time_limit(300s)
  with_free_slots(() => check_all_or_nothing(each(reusing_edits), reads: reads))
}

test "whatever fails during one edit, the next builds on a sound glossary" with scenarios {
  set_time_limit(120s)
  with_full_pages(() => {
    first = simulate(() => run_command("g add he heroically"))
    seen = run_command("g scan script")
    expect run_command("g remove hers").exit_code == 0
    power_loss()

    expect run_command("g check") == prints("ok\n")
    if first.exit_code == 0 or seen.stdout.contains("heroically") {
      expect run_command("g scan script")
        == prints("1:2\t1\tshe\n1:3\t2\the\n1:8\t7\the\n1:8\t7\theroically\n")
    } else {
      expect run_command("g scan script") == prints("1:2\t1\tshe\n")
    }
  })
}

test "an edit and any other command at once act as if one ran after the other" with scenarios {
  set_time_limit(120s)
  commands: List<Text> = ["g add he heroically", "g remove he hers", "g scan script", "g check"]
  with_full_pages(() => check_concurrent(each(commands), each(commands), reads: reads))
}

test "a scan with options sees all of an edit that runs beside it, or none" with scenarios {
  set_time_limit(120s)
  edit_command = each("g add HE Ushers heroically", "g remove she hers")
  with_full_pages(
    () => check_concurrent(edit_command, "g scan script --loose --longest", reads: reads)
  )
}

const waiting = "glossary: waiting for another command on this glossary\n"

test "an edit that waits behind a scan says only that it's waiting" with scenarios {
  with_glossary(() => {
    scan = start_command("g scan")
    scan.type_bytes("ushers\n")
    wait(1s)
    add = start_command("g add he")
    wait(12s)
    expect add.stderr() == waiting

    scan.close_input()
    expect add.wait_for_exit(1m) == 0
    expect run_command("g list") == prints("he\n")
  })
}

fn start_holder() -> HostProcess {
  holder = start_command("", program: OtherProgram.holder.name)
  wait(500ms)
  holder
}

test "any command says once that it's waiting, after 10 s, and then does just as it would have"
    with scenarios {
  set_time_limit(120s)
  command = each("create", "add he", "remove she", "scan script", "list", "check", "stats")
  held_for = each(9s, 11s, 2m)
  with_glossary(() => {
    write_file("script", "ushers")
    expect run_command("other create").exit_code == 0
    for folder in ["g", "other"] { expect run_command("{folder} add she").exit_code == 0 }
    usual = run_command("other {command}")

    holder = start_holder()
    waiter = start_command("g {command}")
    wait(held_for)
    notice = if held_for > 10s { waiting } else { "" }
    expect waiter.exit_code() is none and waiter.stderr() == notice

    holder.close_input()
    expect waiter.wait_for_exit(1m) == Int(usual.exit_code)
    expect waiter.stdout() == usual.stdout and waiter.stderr() == notice + usual.stderr
  })
}

test "a command keeps waiting for over an hour, and says no more" with scenarios {
  set_time_limit(120s)
  with_glossary(() => {
    holder = start_holder()
    waiter = start_command("g check")
    wait(70m)
    holder.close_input()
    expect waiter.wait_for_exit(1m) == 0
    expect waiter.stdout() == "ok\n" and waiter.stderr() == waiting
  })
}

test "a wait that goes on at a folder that took the first one's place counts as one"
    with scenarios {
  with_glossary(() => {
    expect run_command("other create").exit_code == 0
    first = start_holder()
    waiter = start_command("g add he")
    wait(each(6s, 12s))

    expect run_command("", program: OtherProgram.swapper.name).exit_code == 0
    second = start_holder()
    first.close_input()
    for pause in [5s, 30s] {
      wait(pause)
      expect waiter.stderr() == waiting
    }

    second.close_input()
    expect waiter.wait_for_exit(1m) == 0
  })
}

test "two creations at once make one glossary" with scenarios {
  with_glossary(() => check_concurrent("new create", "new create", reads: ["new stats"]))
}
