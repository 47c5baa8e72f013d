// Scans with `--loose`, `--words` and `--longest`, and how soon a scan with or without them
// answers.
import shlex
import server/scenarios { run_command, start_command, wait, write_file }
import /src/model { Flags, Palette, Passage, Phrase }
import ./harness {
  SmallPiece, add_as_before, arguments_for, expect_scan_in_pieces, expected_scan, not_plain, prints,
  prints_lines, refused, with_glossary,
}

fn with_game_terms(scene: fn()) {
  with_glossary(() => {
    terms = `Ash Mana mana "Mana Potion" Potion "Potion Belt" "King's Road" 魔法 HP +5 Straße cafe`
    expect run_command("g add {terms}")
      == prints("terms added 12, already there 0, nodes made 61, links redirected 6\n")
    scene()
  })
}

// ---- What the options find

test "--loose ignores case and kinds of apostrophe and space, and gives both spellings"
    with scenarios {
  with_game_terms(() => {
    script = "MANA\u{a0}potion\nSTRASSE STRAẞE king’s road\nflash café\n"
    expect run_command("g scan --loose", input: script) == prints_lines([
      "1:1\t0\tMana\tMANA",
      "1:1\t0\tmana\tMANA",
      "1:1\t0\tMana Potion\tMANA\u{a0}potion",
      "1:6\t6\tPotion\tpotion",
      "2:9\t21\tStraße\tSTRAẞE",
      "2:16\t30\tKing's Road\tking’s road",
      "3:3\t46\tAsh\tash",
    ])

    expect run_command("g scan --loose", input: "HP") == prints("1:1\t0\tHP\tHP\n")
    expect run_command("g scan --loose", input: "") == prints("")
  })
}

test "--words drops what starts or ends inside a word" with scenarios {
  with_game_terms(() => {
    script = "Ashley, Ash's ASH Ash2 x_Ash éAsh\n魔法使いのHPが HP를 ユーザーHP\nx+5 +50 cafe\u{301} ⚔\u{fe0f}cafe"
    expect run_command("g scan --words", input: script) == prints_lines([
      "1:9\t8\tAsh",
      "1:26\t25\tAsh",
      "2:1\t35\t魔法",
      "2:6\t50\tHP",
      "2:10\t56\tHP",
      "2:18\t74\tHP",
      "3:2\t78\t+5",
      "3:17\t98\tcafe",
    ])

    // Those are é in Windows-1252, and the first of its two bytes in UTF-8.
    expect run_command("g scan --words", input: concat(["a", [0xe9], "Ash", [0xc3]]))
      == not_plain("1:3\t2\tAsh\n", 1, 1)
    expect run_command("g scan --words", input: "\u{1042a}Ash") == prints("")
  })
}

test "--words finds a term after halfwidth kana, a voicing mark or a variation selector"
    with scenarios {
  with_glossary(() => {
    expect run_command("g add HP 'Mana Potion'").exit_code == 0
    script = "ﾕｰｻﾞｰHP ｶﾞHP ﾊﾟHP\nか\u{3099}HP 葛\u{e0100}HP e\u{301}HP\nElixir, Mana Potion\n"
    expect run_command("g scan --words", input: script) == prints_lines([
      "1:6\t15\tHP",
      "1:11\t24\tHP",
      "1:16\t33\tHP",
      "2:3\t42\tHP",
      "2:8\t52\tHP",
      "3:9\t69\tMana Potion",
    ])
  })
}

test "--longest drops what lies inside a longer occurrence" with scenarios {
  with_game_terms(() => {
    expect run_command("g scan --longest", input: "Mana Potion Belt, Potion\nMana Potions Mana")
      == prints_lines([
        "1:1\t0\tMana Potion",
        "1:6\t5\tPotion Belt",
        "1:19\t18\tPotion",
        "2:1\t25\tMana Potion",
        "2:14\t38\tMana",
      ])
  })
}

test "the options work together, in any order" with scenarios {
  with_game_terms(() => {
    write_file("act1.txt", "mana potions; MANA POTION\r\nThe Potion belt")
    arguments = each("--longest --loose --words act1.txt", "--words act1.txt --longest --loose")
    expect run_command("g scan {arguments}") == prints_lines([
      "1:1\t0\tMana\tmana",
      "1:1\t0\tmana\tmana",
      "1:15\t14\tMana Potion\tMANA POTION",
      "2:5\t31\tPotion Belt\tPotion belt",
    ])

    found = "1:1\t3\tAsh\tash\n1:5\t7\tHP\thp\n2:1\t10\tMana\tmana\n2:1\t10\tmana\tmana\n"
    expect run_command("g scan --words --loose --longest", input: "\u{feff}ash\u{0}hp\nmana")
      == not_plain(found, 1, 6)
  })
}

test "only a scan takes a scan's options, and each just once" with scenarios {
  option = each("--loose", "--words", "--longest")
  with_game_terms(() => {
    for command in ["create", "add ASH", "remove Ash", "list", "check", "stats"] {
      expect run_command("g {command} {option}")
        == refused(2, "unknown option {option} (see --help)")
    }

    expect run_command("g scan {option} {option}")
      == refused(2, "{option} was given twice (see --help)")
    expect run_command("g add -- {option} {option}").stdout.starts_with("terms added 1,")
    expect run_command("g stats").stdout.starts_with("terms 13\n")
  })
}

type Phrases = List<Phrase> where 1 <= it.size <= 8
type Passages = List<Passage> where it.size <= 16

test "with any options, a scan sees each edit, and prints what trying each term everywhere would" (
  palette: Palette,
  phrases: Phrases,
  passages: Passages,
  flags: Flags,
  piece_size: SmallPiece,
) with scenarios {
  set_time_limit(120s)
  known = phrases.map(phrase => palette.spell(phrase))
  script = palette.script(passages, known)
  with_glossary(() => {
    var terms = Set<Text>()
    for term in known {
      add_as_before(term)
      terms.add(term)
      expect run_command("g scan {arguments_for(flags)}", input: script)
        == expected_scan(terms, script, flags)
    }

    // No command line can hold a NUL.
    if not known[0].has(0) {
      expect run_command("g remove {shlex.quote(known[0])}").exit_code == 0
      _ = terms.swap_remove(known[0])
    }

    expect_scan_in_pieces(terms, script, piece_size, flags)
  })
}

// ---- How soon a line is answered

test "with any options, a line's occurrences are printed by the time that it ends" with scenarios {
  flags = each(model.all_flags())
  with_game_terms(() => {
    scan = start_command("g scan {arguments_for(flags)}")
    scan.type_bytes("Mana\n")
    wait(1s)
    expect scan.stdout().starts_with("1:1\t0\tMana")

    scan.close_input()
    expect scan.wait_for_exit(1m) == 0
  })
}

test "a first line of one character is answered before any more input comes" with scenarios {
  flags = each(model.all_flags())
  with_glossary(() => {
    expect run_command("g add X").exit_code == 0
    scan = start_command("g scan {arguments_for(flags)}")
    scan.type_bytes("X\n")
    wait(1s)
    expect scan.stdout() == if flags.loose { "1:1\t0\tX\tX\n" } else { "1:1\t0\tX\n" }

    scan.close_input()
    expect scan.wait_for_exit(1m) == 0
  })
}

test "however a script begins, each line is answered by its end, and a mark is still noticed"
    with scenarios {
  set_time_limit(120s)
  flags = each(
    Flags { loose: false, words: false, longest: false },
    Flags { loose: true, words: true, longest: true },
  )
  bytes: List<u8> = ['X', '\n', 0xef, 0xbb, 0xbf, 0xfe, 0xff]
  first = each(bytes)
  with_glossary(() => {
    expect run_command("g add X").exit_code == 0
    for second in bytes {
      for third in bytes {
        expect_scan_in_pieces(Set.of(["X"]), [first, second, third, 'X', '\n'], 1, flags)
      }
    }
  })
}
