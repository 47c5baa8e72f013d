import ./model

fn match_loosely(a: Char, b: Char) -> Bool { loose_form(a) == loose_form(b) }

fn spellings(character: Char) -> Text {
  var found = ""
  each_with_loose_form(loose_form(character), each => found.push_char(each))
  found
}

expect spellings('a') == "Aa"
expect spellings('K') == "Kk\u{212a}"
expect spellings('ς') == "Σςσ"
expect spellings('ß') == "ßẞ"
expect spellings('é') == "Éé"
expect spellings('𐐀') == "𐐀𐐨"
expect spellings('’') == "'’"
expect spellings('\u{a0}') == " \u{a0}\u{202f}"

test "nothing else is loosened" {
  alone = each('魔', '5', '‘', 'ʼ', '"', '-', '\t', '\u{2009}', '\u{3000}', 'İ', 'ı', '\u{fffd}')
  expect spellings(alone) == "{alone}"
}

test "each character is among the spellings of its loose form, which have no other" {
  set_time_limit(120s)
  for code in 0..=0x10ffff {
    character = Char.of(u32(code)) else continue
    var found = List<Char>()
    each_with_loose_form(loose_form(character), each => found.push(each))
    expect found.count(each => each == character) == 1
    expect found.is_sorted() and found.all(each => match_loosely(each, character))
  }
}

test "letters, marks and decimal digits of any kind are word characters" {
  for character in "aZßǅʰאकЖ𐐀ㄅ7٣７\u{301}\u{93f}\u{20dd}\u{180b}〱".chars {
    expect is_word_character(character)
  }
}

test "other characters aren't, and nor are those of scripts without spaces" {
  others = " _'’-+²Ⅷ½⚔\u{0}\u{ad}\u{200d}\u{feff}\u{fffd}\u{fe00}\u{fe0f}\u{e0100}\u{e01ef}"
  unspaced = "魔々𠮷がユﾕーｰﾞﾟ\u{3099}\u{309a}를ᄀก\u{e31}๑ກកကြ"
  for character in (others + unspaced).chars { expect not is_word_character(character) }
}

test "every character is a word character just when the model's is" {
  set_time_limit(120s)
  for code in 0..=0x10ffff {
    character = Char.of(u32(code)) else continue
    expect is_word_character(character) == model.is_word_character(character)

    // The matcher relies on this.
    expect is_word_character(character) == is_word_character(loose_form(character))
  }
}
