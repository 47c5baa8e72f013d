// Terms on the command line, in files and in a spreadsheet's exports, and which ones are refused.
import shlex
import server/scenarios { CommandResult, run_command, write_file }
import /src/model { OddLetter, OddWord, Word }
import ./harness { add_as_before, not_plain, prints, prints_lines, refused, with_glossary }

fn quoted_cell(line: Int) -> CommandResult {
  refused(2, "line {line} has a quoted cell that can't be read as it stands")
}

// A line as an editor may save it. One with no word is blank.
type Few = Int where 0 <= it <= 3
data SavedLine { marks: Few, spaces: Few, word: Word?, has_cr: Bool }

// ---- Files of terms

test "terms come from the command line, a file or standard input" with scenarios {
  with_glossary(() => {
    expect run_command("g add she he he").stdout
      .starts_with("terms added 2, already there 1, nodes made 5")

    write_file("terms", "\u{feff}hers\r\n\r\n  \nMana Potion\n魔法")
    expect run_command("g add his --from terms").stdout
      .starts_with("terms added 4, already there 0")
    expect run_command("g add --from -", input: "he\n-ish \n").exit_code == 0
    expect run_command("g list") == prints("-ish \nMana Potion\nhe\nhers\nhis\nshe\n魔法\n")
  })
}

test "joined files of terms hide no term behind a byte-order mark" with scenarios {
  with_glossary(() => {
    write_file("joined.txt", "\u{feff}Elixir\r\n\u{feff}\u{feff}Potion\r\n\u{feff}\r\n")
    expect run_command("g add --from joined.txt")
      == prints("terms added 2, already there 0, nodes made 12, links redirected 0\n")
    expect run_command("g scan", input: "Elixir, Potion")
      == prints("1:1\t0\tElixir\n1:9\t8\tPotion\n")
    expect run_command("g remove ' ' --from -", input: "\u{feff}Elixir\n\u{feff}Potion\n")
      == prints("terms removed 2, not there 1, nodes freed 12, links redirected 0\n")
  })
}

test "a file names the terms that a person sees in it, however its lines were saved" (
  lines: List<SavedLine>,
) with scenarios {
  var file = "", terms = Set<Text>()
  for line in lines {
    seen = " ".repeat(line.spaces) + (line.word?.text() else "")
    file.add("\u{feff}".repeat(line.marks) + seen + if line.has_cr { "\r\n" } else { "\n" })
    if line.word is not none { terms.add(seen) }
  }

  with_glossary(() => {
    expect run_command("g add --from -", input: file).exit_code == 0
    expect run_command("g list") == prints_lines(terms.keys().sorted())
    expect run_command("g remove --from -", input: file).exit_code == 0
    expect run_command("g list") == prints("")
  })
}

test "a blank line with no tab is skipped, even if it has a carriage return" with scenarios {
  with_glossary(() => {
    expect run_command("g add --from -", input: "Ash\n\r\r\n\u{feff} \r \n\r")
      == prints("terms added 1, already there 0, nodes made 3, links redirected 0\n")
  })
}

test "any short line is skipped, refused or taken, as the model says" with scenarios {
  set_time_limit(120s)
  letters: List<OddLetter> = [:a, :space, :tab, :carriage_return, :byte_order_mark, :nul, :quote]
  word = OddWord { letters: List.filled_by(each(1..=3), _ => each(letters)) }
  file = "\t\n{word.text()}\n"
  with_glossary(() => {
    added = run_command("g add --from -", input: file)
    listed = run_command("g list")
    removed = run_command("g remove --from -", input: file)
    match word.meaning() {
      :skipped => {
        expect added.stdout.starts_with("terms added 0, already there 0,")
        expect removed.stdout.starts_with("terms removed 0, not there 0,")
      }
      :stray_return => {
        expect added == refused(2, "line 2 has a carriage return inside it")
        expect removed == added
      }
      :misquoted => expect added == quoted_cell(2) and removed == added
      :term(term) if term.can_be_added() => {
        expect listed == prints("{term.text()}\n")
        expect removed.stdout.starts_with("terms removed 1, not there 0,")
      }
      :term(term) => {
        flaw = if term.letters.has(:nul) { "a NUL byte" } else { "a byte-order mark" }
        expect added == refused(2, "line 2 has {flaw}")
        expect removed.stdout.starts_with("terms removed 0, not there 1,")
      }
    }

    expect run_command("g list") == prints("")
  })
}

// ---- Exports

test "a spreadsheet's export gives the terms in its first column" with scenarios {
  with_glossary(() => {
    write_file(
      "export.tsv",
      "\u{feff}Mana Potion\tPotion de mana\titem\r\nElixir\tÉlixir\r\n\t\t\r\n \tsee above\r\nHP\r\nElixir\tPanacée\r\n",
    )
    expect run_command("g add --from export.tsv")
      == prints("terms added 3, already there 1, nodes made 19, links redirected 0\n")
    expect run_command("g add --from -", input: "Ether \tx\u{0}\u{feff}\n\"Ash\"\t\n")
      == prints("terms added 2, already there 0, nodes made 10, links redirected 0\n")
    expect run_command("g add --from -", input: "Tonic\tTonique\n\tnote\rRune\tRune\n")
      == refused(2, "line 2 has a carriage return inside it")
    expect run_command("g add --from -", input: "Rune\tRune\n\tnote\nRe\u{0}lic\tRelique\n")
      == refused(2, "line 3 has a NUL byte")
    expect run_command("g list") == prints("\"Ash\"\nElixir\nEther \nHP\nMana Potion\n")

    expect run_command(
      "g remove --from -",
      input: "Elixir\tanything\nPotion de mana\tMana Potion\n",
    ) == prints("terms removed 1, not there 1, nodes freed 5, links redirected 0\n")
    expect run_command("g scan", input: "Elixir, Mana Potion\n") == prints("1:9\t8\tMana Potion\n")
  })
}

data Row { first: SavedLine, cells: List<OddWord> } where cells.size <= 3
type Rows = List<Row> where it.size <= 10

// The rows as an export that isn't refused, and as a file of its first column alone.
fn save_both_ways(rows: [Row]) -> (Text, Text) {
  var export = "", column = ""
  for row in rows {
    line = row.first
    start = "\u{feff}".repeat(line.marks) + " ".repeat(line.spaces) + (line.word?.text() else "")
    rest = row.cells.map(cell => "\t" + cell.text().replace("\r", "").replace(`"`, ` "`)).join("")
    ending = if line.has_cr { "\r\n" } else { "\n" }
    export.add(start + rest + ending)
    column.add(start + ending)
  }

  (export, column)
}

test "an export makes the same edit, with the same summary, as its first column alone" (
  rows: Rows,
  others: Rows,
) with scenarios {
  edits = [("add", rows), ("remove", others + rows[..rows.size / 2]), ("add", rows + others)]
  with_glossary(() => {
    expect run_command("plain create").exit_code == 0
    for (command, given) in edits {
      (export, column) = save_both_ways(given)
      expected = run_command("plain {command} --from -", input: column)
      expect expected.exit_code == 0
      expect run_command("g {command} --from -", input: export) == expected
      expect run_command("g list") == run_command("plain list")
    }
  })
}

test "a carriage return or an invalid byte refuses an export, whichever column it's in"
    with scenarios {
  command = "g {each("add", "remove")} --from -"
  with_glossary(() => {
    expect run_command("g add Ash").exit_code == 0
    for row in ["a\r\tb", "a\tb\rc", "a\tb\r\r", "\r\tb", "\t\r\t", "a\u{0}\t\rb"] {
      expect run_command(command, input: "Ash\tFrêne\nHP\tPV\n\t\n{row}\n")
        == refused(2, "line 4 has a carriage return inside it")
    }

    for start in ["a\t", "\t", " \tb\t"] {
      expect run_command(command, input: concat(["Ash\tFrêne\nHP\tPV\n\t\n", start, [0xe9]]))
        == refused(2, "line 4 isn't UTF-8")
    }

    expect run_command("g list") == prints("Ash\n")
  })
}

// ---- Quotes in exports

test "a cell that a spreadsheet quoted changes no terms" with scenarios {
  with_glossary(() => {
    expect run_command("g add HP X").exit_code == 0
    write_file("export.tsv", "X\tIx\nElixir\t\"Restores:\nHP\nand MP\"\n")
    expect run_command("g remove --from export.tsv") == quoted_cell(2)
    expect run_command("g add --from export.tsv") == quoted_cell(2)

    doubled = "Rune\tRune\r\n\r\n\u{feff}\"The \"\"Ash\"\" King\"\tLe Roi\r\n"
    expect run_command("g add --from -", input: doubled) == quoted_cell(3)
    blank_first = "Rune\tRune\n\tnote\t\"say \"\"hi\"\"\nRe\u{0}lic\n"
    expect run_command("g add --from -", input: blank_first) == quoted_cell(2)
    expect run_command("g list") == prints("HP\nX\n")
  })
}

test "all other quotes are ordinary characters" with scenarios {
  lines = [
    "12\" Blade\t\"Lame de 12\"\"\"",
    "\"Ash\"\t5\" x",
    "\"Lucky\" Jack\t \"a",
    `"Open`,
    `"a ""b"""`,
  ]

  with_glossary(() => {
    expect run_command("g add HP X").exit_code == 0
    expect run_command("g add --from -", input: lines.join("\r\n") + "\r\n")
      == prints("terms added 5, already there 0, nodes made 37, links redirected 1\n")
    expect run_command("g list")
      == prints_lines([`"Ash"`, `"Lucky" Jack`, `"Open`, `"a ""b"""`, `12" Blade`, "HP", "X"])
    expect run_command("g scan --words", input: "X\nHP, Rune, 12\" Blade\n")
      == prints("1:1\t0\tX\n2:1\t2\tHP\n2:11\t12\t12\" Blade\n")
  })
}

test "any mix of quotes, tabs and marks is refused just when the model says" with scenarios {
  set_time_limit(120s)
  letters: List<OddLetter> = [:a, :quote, :tab, :byte_order_mark]
  var lines: List<List<OddLetter>> = [[each(letters)]]
  with_glossary(
    () => for _ in 0..5 {
      lines = lines.flat_map(line => letters.map(letter => line + [letter]))
      for line in lines {
        outcome = run_command("g remove --from -", input: line.map(letter => letter.text).join(""))
        expect if model.is_misquoted(line) {
          outcome == quoted_cell(1)
        } else {
          outcome.exit_code == 0
        }
      }
    }
  )
}

table CellPart | text: Str {
  a            | "a"
  b            | "b"
  quote        | "\""
  tab          | "\t"
  line_break   | "\n"
}

type Cell = List<CellPart> where it.size <= 4

// README.md gives a first cell that spans lines as a limit.
data SheetRow { first: Cell, second: Cell, more: Cell? } where not first.has(:line_break)
type Sheet = List<SheetRow> where it.size <= 4

fn text_of(cell: Cell) -> Text { cell.map(part => part.text).join("") }

// A spreadsheet quotes a cell that has a quote, a tab or a line break, and doubles its quotes.
fn as_exported(cell: Cell) -> Text {
  text = text_of(cell)
  if cell.all(part => part is :a | :b) { text } else { `"` + text.replace(`"`, `""`) + `"` }
}

test "whatever a spreadsheet quotes, its export is refused or gives just its first cells" (
  sheet: Sheet,
) with scenarios {
  var export = "", terms = Set<Text>(), first_bad_line: Int? = none
  for index, row in sheet {
    cells: List<Cell> = [row.first, row.second] + (row.more.map(cell => [cell]) else [])
    export.add(cells.map(as_exported).join("\t") + "\n")
    if not row.first.is_empty() { terms.add(text_of(row.first)) }
    is_bad = row.first.has(:quote) or cells.any(cell => cell.has(:tab) or cell.has(:line_break))
    if is_bad and first_bad_line is none { first_bad_line = index + 1 }
  }

  with_glossary(() => {
    added = run_command("g add --from -", input: export)
    if first_bad_line is some(line) {
      expect added == quoted_cell(line) and run_command("g list") == prints("")
      expect run_command("g remove --from -", input: export) == added
    } else {
      expect added.exit_code == 0
      expect run_command("g list") == prints_lines(terms.keys().sorted())
    }
  })
}

// ---- Terms that are refused

test "one bad term refuses the whole edit" with scenarios {
  with_glossary(() => {
    expect run_command("g add") == refused(2, "name some terms, or a file with --from")
    expect run_command("g add ok ''").exit_code == 2
    expect run_command("g add ok 'two\nlines'").exit_code == 2
    expect run_command("g add --from -", input: concat(["ok\n", [0xff]]))
      == refused(2, "line 2 isn't UTF-8")
    expect run_command("g add --from -", input: "ok\na\rb\n")
      == refused(2, "line 2 has a carriage return inside it")
    expect run_command("g add ok --from missing").exit_code == 1
    expect run_command("g list") == prints("")
  })
}

test "add refuses a term that nobody meant, and names the first" with scenarios {
  with_glossary(() => {
    expect run_command("g add Ether ' '") == refused(2, "term 2 is blank")
    expect run_command("g add Ether \u{3000}\u{200b}") == refused(2, "term 2 is blank")
    expect run_command("g add \u{feff}Ether") == refused(2, "term 1 has a byte-order mark")
    expect run_command("g add --from -", input: "Ether\n\nMana\u{feff}Ash\n")
      == refused(2, "line 3 has a byte-order mark")
    expect run_command("g add --from -", input: "A\u{0}s\u{0}h\u{0}\n\u{0}")
      == refused(2, "line 1 has a NUL byte")

    expect run_command("g add Ether ''") == refused(2, "term 2 can't be empty or have a line break")
    expect run_command("g add ' ' '' --from -", input: "\u{0}") == refused(2, "term 1 is blank")
    expect run_command("g list") == prints("")
  })
}

test "add refuses a term with a tab, which no line of a file could name" with scenarios {
  with_glossary(() => {
    expect run_command("g add Ether 'Mana\tPotion'") == refused(2, "term 2 has a tab")
    expect run_command("g add 'Ether\t'") == refused(2, "term 1 has a tab")
    expect run_command("g add '\t'") == refused(2, "term 1 is blank")
    expect run_command("g list") == prints("")
  })
}

// The outcome is of adding "ok" and the word, if there is one. A refusal calls the word by `name`.
fn expect_add(outcome: CommandResult, word: OddWord?, name: Str) {
  if word is some(given) and not given.can_be_added() {
    expect outcome.exit_code == 2 and outcome.stderr.starts_with("glossary: {name} ")
    expect run_command("g list") == prints("")
    return
  }

  expect outcome.exit_code == 0
  added = word.map(given => "{given.text()}\n") else ""
  listed = run_command("g list")
  expect listed == prints(["ok\n", added].sorted().join(""))

  // The list names just those terms, whichever of its lines comes first.
  lines = listed.stdout.lines()
  for file in [listed.stdout, lines.reversed().join("\n")] {
    expect run_command("g add --from -", input: file).stdout
      .starts_with("terms added 0, already there {lines.size},")
  }

  expect run_command("g remove --from -", input: listed.stdout).exit_code == 0
  expect run_command("g list") == prints("")
}

test "add takes just the terms that it should, and each reads back from the list" (word: OddWord)
    with scenarios {
  with_glossary(() => {
    // No command line can hold a NUL.
    if not word.letters.has(:nul) {
      expect_add(run_command("g add ok {shlex.quote(word.text())}"), word, "term 2")
    }

    in_line: OddWord? = match word.meaning() {
      :skipped => none
      :stray_return | :misquoted => word
      :term(term) => term
    }

    expect_add(run_command("g add --from -", input: "ok\n{word.text()}\n"), in_line, "line 2")
  })
}

// ---- Terms that only an older glossary has

test "an older glossary's odd terms are still found, and can be removed" with scenarios {
  with_glossary(() => {
    for term in [" ", "\u{feff}Potion", "Mana\u{feff}Ash", "A\u{0}", "Potion"] {
      add_as_before(term)
    }

    expect run_command("g check") == prints("ok\n")
    expect run_command("g scan", input: "Mana\u{feff}Ash \u{feff}Potion")
      == prints("1:1\t0\tMana\u{feff}Ash\n1:9\t10\t \n1:10\t11\t\u{feff}Potion\n1:11\t14\tPotion\n")
    expect run_command("g scan", input: "A\u{0}") == not_plain("1:1\t0\tA\u{0}\n", 1, 1)

    expect run_command(
      "g remove ' ' \u{feff}Potion --from -",
      input: "Mana\u{feff}Ash\nA\u{0}\n",
    ).stdout.starts_with("terms removed 4, not there 0")
    expect run_command("g list") == prints("Potion\n")
  })
}

test "a row that an older glossary took whole is still found, and can be removed" with scenarios {
  with_glossary(() => {
    add_as_before("HP\tPV")
    expect run_command("g add HP").exit_code == 0
    expect run_command("g scan", input: "HP\tPV") == prints("1:1\t0\tHP\n1:1\t0\tHP\tPV\n")

    expect run_command("g remove --from -", input: "HP\tPV\n").exit_code == 0
    expect run_command("g list") == prints("HP\tPV\n")
    expect run_command("g remove 'HP\tPV'").exit_code == 0
    expect run_command("g list") == prints("")
  })
}
