// What a scan's options take a character to be.
import unicode

// These match each other as the cases of a letter do. Each pair is a character and its plain form.
const punctuation: List<(Char, Char)> = [('’', '\''), ('\u{a0}', ' '), ('\u{202f}', ' ')]

// Two characters match loosely just when they have the same loose form.
pub fn loose_form(character: Char) -> Char {
  for (special, plain) in punctuation {
    if character == special { return plain }
  }

  unicode.fold_char(character)
}

// For each loose form that several characters have, those characters in order.
const groups: Map<Char, List<Char>> = group_by_loose_form()

fn group_by_loose_form() -> Map<Char, List<Char>> {
  cased = unicode.case_pairs().map(code => Char.of(u32(code)) else panic("it's a character"))
  var members = cased + punctuation.flat_map(((special, plain)) => [special, plain])
  members.sort()
  members.dedup()
  members.group_by(loose_form)
}

// Passes `visit` each character that has this loose form, in the order of their bytes.
pub fn each_with_loose_form<E>(form: Char, visit: fn(Char) fails E) {
  group = groups.get(form) else return visit(form)
  for character in group { visit(character) }
}

// Whether `--words` keeps an occurrence from starting or ending between this and another such.
pub fn is_word_character(character: Char) -> Bool {
  is_letter_mark_or_digit = unicode.is_letter(character)
    or unicode.is_digit(character)
    or unicode.category(character) is :nonspacing_mark | :spacing_mark | :enclosing_mark
  is_variation_selector = character is '\u{fe00}'..='\u{fe0f}' | '\u{e0100}'..='\u{e01ef}'
  is_letter_mark_or_digit and not is_variation_selector and not is_unspaced(character)
}

// Spaces don't show where words end in these scripts. Both kana share the marks that lengthen or
// voice a sound, so those belong to neither.
fn is_unspaced(character: Char) -> Bool {
  character is 'ー' | 'ｰ' | 'ﾞ' | 'ﾟ' | '\u{3099}' | '\u{309a}'
    or unicode.script(character) is :han | :hiragana | :katakana | :hangul | :thai | :lao | :khmer
      | :myanmar
}
