// Scans with no option, and the encodings of their scripts.
import server/scenarios { run_command, write_file }
import /src/model { WideWord }
import ./harness {
  SmallPiece, add_as_before, expect_scan_in_pieces, expected_scan, not_plain, prints, refused,
  with_glossary,
}

test "a scan gives each term's position, overlaps included" with scenarios {
  with_glossary(() => {
    expect run_command("g scan", input: "ushers") == prints("")
    expect run_command("g add he she his hers aa 魔法").exit_code == 0

    write_file("script", "ushers\r\n黒魔法 aaa")
    expect run_command("g scan script")
      == prints("1:2\t1\tshe\n1:3\t2\the\n1:3\t2\thers\n2:2\t11\t魔法\n2:5\t18\taa\n2:6\t19\taa\n")
    expect run_command("g scan -", input: "He h\ne") == prints("")
    expect run_command("g scan", input: "") == prints("")
    expect run_command("g scan missing") == refused(1, `"missing": no such file or folder`)
  })
}

test "a script's encoding" with scenarios {
  with_glossary(() => {
    expect run_command("g add he").exit_code == 0
    expect run_command("g scan", input: "\u{feff}he") == prints("1:1\t3\the\n")
    expect run_command("g scan", input: ['a', 0xff, 0, 'h', 'e']) == not_plain("1:4\t3\the\n", 1, 1)
    expect run_command("g scan", input: [0xff, 0xfe, 'h', 0, 'e', 0])
      == refused(2, "the script is in UTF-16, so convert it to UTF-8")

    add_as_before("\u{feff}h")
    expect run_command("g scan", input: "\u{feff}he") == prints("1:1\t0\t\u{feff}h\n1:1\t3\the\n")
  })
}

test "a script in another encoding fails the scan, which still prints what it finds"
    with scenarios {
  with_glossary(() => {
    expect run_command("g add Ash café 魔法 Elixir Potion").exit_code == 0

    windows_1252 = concat(["Ash\ncaf", [0xe9], " Ash\n"])
    expect run_command("g scan", input: windows_1252)
      == not_plain("1:1\t0\tAsh\n2:6\t9\tAsh\n", 2, 7)

    shift_jis: List<u8> = [0x96, 0x82, 0x96, 0x40]
    expect run_command("g scan", input: shift_jis) == not_plain("", 1, 0)

    utf16: List<u8> = [0x54, 0x9b, 0xd5, 0x6c]
    expect run_command("g scan", input: utf16) == not_plain("", 1, 1)

    cut_off = concat(["Ash\n", "魔".bytes[..2]])
    expect run_command("g scan", input: cut_off) == not_plain("1:1\t0\tAsh\n", 2, 4)

    expect run_command("g scan", input: "Elixir\né\u{0} Potion\n\u{0}")
      == not_plain("1:1\t0\tElixir\n2:4\t11\tPotion\n", 2, 9)
    expect run_command("g scan", input: "\u{feff}Ether, Elixir, Potion \u{fffd}😀\n")
      == prints("1:8\t10\tElixir\n1:16\t18\tPotion\n")

    expect run_command("other scan", input: shift_jis)
      == refused(1, "there's no glossary in that folder, so create one first")
  })
}

// Each number picks one of the terms that were ever added, which may have been removed since.
type Change = add(WideWord) | remove(pick: u8)
type Changes = List<Change> where it.size <= 12
type Piece = term(pick: u8) | half_of_term(pick: u8) | word(WideWord) | lf | cr_lf | cr | byte(u8)

fn script_from(pieces: [Piece], known: [Text]) -> List<u8> {
  pieces.flat_map(piece => match piece {
    :term(pick) => concat([known[pick % known.size]])
    :half_of_term(pick) => {
      term = known[pick % known.size]
      copy term.bytes[..term.size / 2]
    }
    :word(word) => concat([word.text()])
    :lf => concat(["\n"])
    :cr_lf => concat(["\r\n"])
    :cr => concat(["\r"])
    :byte(byte) => [byte]
  })
}

test "after any edits, a scan of any bytes prints what a search for each term would" (
  first: WideWord,
  changes: Changes,
  pieces: List<Piece>,
  has_byte_order_mark: Bool,
) with scenarios {
  set_time_limit(120s)
  with_glossary(() => {
    var known: List<Text> = [], terms = Set<Text>()
    for change in [Change.add(first)] + changes {
      match change {
        :add(word) => {
          if word.text().contains("\u{feff}") {
            add_as_before(word.text())
          } else {
            expect run_command("g add {word.text()}").exit_code == 0
          }

          known.push(word.text())
          terms.add(word.text())
        }
        :remove(pick) => {
          term = known[pick % known.size]
          expect run_command("g remove {term}").exit_code == 0
          _ = terms.swap_remove(term)
        }
      }

      start = if has_byte_order_mark { "\u{feff}" } else { "" }
      script = concat([start, script_from(pieces, known), known.join("")])
      expect run_command("g scan", input: script) == expected_scan(terms, script)
    }
  })
}

// Each is wrong in its own way, at least until more bytes follow.
const flaws: List<List<u8>> = [
  [0],
  [0x80],                    // it could only continue a character
  [0xc3],                    // cut off
  [0xe9, 0xad],              // cut off
  [0xf0, 0x9f, 0x90],        // cut off
  [0xc0, 0x80],              // longer than it need be
  [0xf0, 0x8f, 0xbf, 0xbf],  // longer than it need be
  [0xed, 0xa0, 0x80],        // a surrogate
  [0xf4, 0x90, 0x80, 0x80],  // above U+10FFFF
  [0xfe, 0xff],
]

type Fragment = word(WideWord) | character(Char) | lf | flaw(pick: u8) | byte(u8)

test "a scan succeeds just when its script is plain UTF-8, however that arrives" (
  opening: List<WideWord>,
  fragments: List<Fragment>,
  piece_size: SmallPiece,
) with scenarios {
  set_time_limit(120s)
  plain = opening.map(word => word.text()).join("\n")
  rest = fragments.flat_map(fragment => match fragment {
    :word(word) => concat([word.text()])
    :character(character) => concat(["{character}"])
    :lf => concat(["\n"])
    :flaw(pick) => flaws[pick % flaws.size]
    :byte(byte) => [byte]
  })

  with_glossary(() => {
    expect run_command("g add a é魔 🐉").exit_code == 0
    for script in [concat([plain]), concat([plain, rest])] {
      expect_scan_in_pieces(Set.of(["a", "é魔", "🐉"]), script, piece_size)
    }
  })
}
