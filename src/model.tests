// A slow and obvious glossary, written from the spec's words, and small inputs to compare it on.
import unicode

// With so few letters, terms often begin and end with each other. The last has two bytes.
pub table Letter | text: Str {
  a              | "a"
  b              | "b"
  c              | "c"
  e_acute        | "é"
}

pub data Word { first: Letter, rest: List<Letter> } where rest.size <= 5

pub fn Word.text(self) -> Text { @first.text + @rest.map(letter => letter.text).join("") }

// Every string that begins some term. Those are the nodes that the terms need.
pub fn beginnings(terms: Set<Text>) -> Set<List<u8>> {
  var found = Set<List<u8>>()
  found.add([])
  for term in terms {
    for size in 1..=term.size { found.add(copy term.bytes[..size]) }
  }

  found
}

// The longest ending of a string, other than all of it, that passes a test.
pub fn longest_ending(string: [u8], is_valid: fn([u8]) -> Bool) -> List<u8>? {
  for start in 1..=string.size {
    if is_valid(string[start..]) { return copy string[start..] }
  }

  none
}

// How many fallback links move when the nodes of `terms` gain or lose the nodes that only `term`
// needs. Those come and go one at a time, so a link may move more than once.
pub fn links_moved_by(term: Str, terms: Set<Text>) -> Int {
  var nodes = beginnings(terms), moved = 0
  for size in 1..=term.size {
    new = copy term.bytes[..size]
    if not nodes.add(new) { continue }
    moved += nodes.count(string => longest_ending(string, ending => nodes.has(ending)) == new)
  }

  moved
}

// A byte-order mark has three bytes like "魔", and may be in a term of an older glossary.
pub table WideLetter | text: Str {
  a                  | "a"
  e_acute            | "é"
  magic              | "魔"
  dragon             | "🐉"
  byte_order_mark    | "\u{feff}"
}

pub data WideWord { first: WideLetter, rest: List<WideLetter> } where rest.size <= 3

pub fn WideWord.text(self) -> Text { @first.text + @rest.map(letter => letter.text).join("") }

// Characters that a term may or may not have, or may not be made of alone.
pub table OddLetter | text: Str  | is_blank: Bool | is_refused: Bool {
  a                 | "a"        | false          | false
  magic             | "魔"       | false          | false
  delete            | "\u{7f}"   | false          | false
  quote             | "\""       | false          | false
  space             | " "        | true           | false
  tab               | "\t"       | true           | true
  wide_space        | "\u{3000}" | true           | false
  zero_width_space  | "\u{200b}" | true           | false
  line_separator    | "\u{2028}" | true           | false
  carriage_return   | "\r"       | true           | true
  byte_order_mark   | "\u{feff}" | true           | true
  nul               | "\u{0}"    | false          | true
}

pub data OddWord { letters: List<OddLetter> } where letters.size <= 4

pub fn OddWord.text(self) -> Text { @letters.map(letter => letter.text).join("") }

pub fn OddWord.is_blank(self) -> Bool { @letters.all(letter => letter.is_blank) }

pub fn OddWord.can_be_added(self) -> Bool {
  not @is_blank() and not @letters.any(letter => letter.is_refused)
}

// What's left of a line's word, without its leading marks and the CR of a CR LF.
fn OddWord.as_line(self) -> OddWord {
  var letters = copy @letters
  while letters.first() == :byte_order_mark { letters.remove(0) }
  if letters.last() == :carriage_return { _ = letters.pop() }
  OddWord { letters }
}

// Whether a line is refused for its quotes.
pub fn is_misquoted(line: [OddLetter]) -> Bool {
  start = line.find_where(letter => letter != :byte_order_mark) else return false
  var cells: List<List<OddLetter>> = [[]]
  for letter in line[start..] {
    if letter == :tab { cells.push([]) } else { cells[cells.size - 1].push(letter) }
  }

  if cells.size == 1 { return false }
  for column, cell in cells {
    if cell.first() != :quote { continue }
    if cell.count(letter => letter == :quote) % 2 == 1 { return true }
    for at in 2..cell.size {
      if column == 0 and cell[at - 1] == :quote and cell[at] == :quote { return true }
    }
  }

  false
}

pub type LineMeaning = skipped | stray_return | misquoted | term(OddWord)

// What the word says as a line of a file of terms.
pub fn OddWord.meaning(self) -> LineMeaning {
  line = @as_line()
  tab = line.letters.find(:tab)
  if tab is none and line.is_blank() { return :skipped }
  if line.letters.has(:carriage_return) { return :stray_return }
  if is_misquoted(line.letters) { return :misquoted }

  first_column = OddWord { letters: copy line.letters[..tab else line.letters.size] }
  if first_column.is_blank() { :skipped } else { :term(first_column) }
}

pub type ScriptPart = letter(Letter) | word(Word) | line_break

pub fn script_of(parts: [ScriptPart]) -> Text {
  parts
    .map(part => match part {
      :letter(letter) => Text(letter.text)
      :word(word) => word.text()
      :line_break => "\n"
    })
    .join("")
}

// What a scan should print, by searching for each term at each position.
pub fn search(terms: Set<Text>, script: [u8]) -> Text {
  var found = List<(Int, Int, Text)>()
  for term in terms {
    for start in 0..script.size {
      if script[start..].starts_with(term) { found.push((start + term.size, start, term)) }
    }
  }

  var report = ""
  for (_, start, term) in found.sorted() { report.add("{position_of(script, start)}\t{term}\n") }

  report
}

fn position_of(script: [u8], start: Int) -> Text {
  before = script[..start].strip_prefix("\u{feff}") else script[..start]
  lines = before.split('\n').list()
  "{lines.size}:{columns_in(lines[lines.size - 1]) + 1}\t{start}"
}

// A byte that isn't part of a character has a column, unless it could only continue one.
fn columns_in(line: [u8]) -> Int {
  var at = 0, columns = 0
  while at < line.size {
    columns += Int(line[at] is not 0x80..=0xbf)
    at += if line.decode_char(at) is some((_, size)) { size } else { 1 }
  }

  columns
}

// The line and offset of the first byte that's a NUL, or is no part of a valid character.
pub fn first_flaw(script: [u8]) -> (Int, Int)? {
  var in_characters = Set<Int>()
  for start in 0..script.size {
    if script.decode_char(start) is some((_, size)) {
      for at in start..start + size { in_characters.add(at) }
    }
  }

  for at, byte in script {
    if byte == 0 or not in_characters.has(at) { return (script[..at].split('\n').count(), at) }
  }

  none
}

// Characters that a scan's options tell apart, or don't. Those of a family match loosely.
pub table Glyph   | character: Char | family: Str {
  a               | 'a'             | "a"
  capital_a       | 'A'             | "a"
  k               | 'k'             | "k"
  kelvin          | '\u{212a}'      | "k"
  space           | ' '             | "space"
  no_break_space  | '\u{a0}'        | "space"
  apostrophe      | '\''            | "apostrophe"
  curly_quote     | '’'             | "apostrophe"
  deseret         | '𐐨'             | "deseret"
  capital_deseret | '𐐀'             | "deseret"
  magic           | '魔'            | "magic"
  accent          | '\u{301}'       | "accent"
  replacement     | '\u{fffd}'      | "replacement"
  mark            | '\u{feff}'      | "mark"
  nul             | '\u{0}'         | "nul"
}

// Each pick is one of a few glyphs that a test draws first, so that phrases often overlap.
pub data Palette { first: Glyph, rest: List<Glyph> } where rest.size <= 3
pub data Phrase { first: u8, rest: List<u8> } where rest.size <= 4

pub fn Palette.spell(self, phrase: Phrase) -> Text {
  families = ([@first] + @rest).map(glyph => glyph.family)
  glyphs = Glyph.all.filter(glyph => families.has(glyph.family))
  ([phrase.first] + phrase.rest).map(pick => "{glyphs[pick % glyphs.size].character}").join("")
}

fn match_loosely(a: Str, b: Str) -> Bool {
  unicode.equals_no_case(a, b)
    or ["'’", " \u{a0}\u{202f}"].any(kin => kin.contains(a) and kin.contains(b))
}

// Where a term ends, if it matches the script from `start`.
pub fn end_of_match(term: Str, script: [u8], start: Int, is_loose: Bool) -> Int? {
  var at = start
  for wanted in term.chars {
    (seen, size) = try script.decode_char(at)
    if seen != wanted and not (is_loose and match_loosely("{seen}", "{wanted}")) { return none }
    at += size
  }

  at
}

pub fn is_word_character(character: Char) -> Bool {
  category = unicode.category(character).label
  unspaced = ["Hani", "Hira", "Kana", "Hang", "Thai", "Laoo", "Khmr", "Mymr"]
  if unspaced.has(unicode.script(character).label) { return false }
  code = Int(character)
  if [0x30fc, 0xff70, 0xff9e, 0xff9f, 0x3099, 0x309a].has(code) { return false }
  if 0xfe00 <= code <= 0xfe0f or 0xe0100 <= code <= 0xe01ef { return false }
  category.starts_with("L") or category.starts_with("M") or category == "Nd"
}

// The size of the word character that starts at a position, if one does.
fn word_character_at(script: [u8], at: Int) -> Int? {
  (character, size) = try script.decode_char(at)
  if is_word_character(character) { size } else { none }
}

pub fn splits_word(script: [u8], at: Int) -> Bool {
  word_character_at(script, at) is not none
    and [1, 2, 3, 4].any(size => word_character_at(script, at - size) == size)
}

pub data Flags { loose: Bool, words: Bool, longest: Bool }

pub fn all_flags() -> List<Flags> {
  List.filled_by(8, bits => Flags {
    loose: (bits & 1) != 0,
    words: (bits & 2) != 0,
    longest: (bits & 4) != 0,
  })
}

// What a scan with options should print, by trying each term at each position.
pub fn search_with(flags: Flags, terms: Set<Text>, script: [u8]) -> Text {
  var found = List<(Int, Int, Text)>()
  for term in terms {
    for start in 0..script.size {
      end = end_of_match(term, script, start, flags.loose) else continue
      if flags.words and (splits_word(script, start) or splits_word(script, end)) { continue }
      found.push((end, start, term))
    }
  }

  var report = ""
  for (end, start, term) in found.sorted() {
    is_covered =
      found.any(((to, from, _)) => from <= start and end <= to and to - from > end - start)
    if flags.longest and is_covered { continue }

    spelling = if flags.loose { "\t{script[start..end].utf8_lossy()}" } else { "" }
    report.add("{position_of(script, start)}\t{term}{spelling}\n")
  }

  report
}

// A cut phrase lacks its last byte, which may leave part of a character.
pub type Passage = phrase(Phrase) | term(pick: u8) | cut(Phrase) | line_break | stray(pick: u8)

const stray_bytes: List<u8> = [0x80, 0xaa, 0xc2, 0xe2, 0xf0, 0xff]

// The script ends with all of the terms, so that each is found.
pub fn Palette.script(self, passages: [Passage], terms: [Text]) -> List<u8> {
  opening = passages.flat_map(passage => match passage {
    :phrase(phrase) => concat([@spell(phrase)])
    :term(pick) => concat([if terms.is_empty() { "" } else { terms[pick % terms.size] }])
    :cut(phrase) => {
      whole = @spell(phrase)
      copy whole.bytes[..whole.size - 1]
    }
    :line_break => concat(["\n"])
    :stray(pick) => [stray_bytes[pick % stray_bytes.size]]
  })

  concat([opening, terms.join("")])
}
