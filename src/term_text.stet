// How terms are written in a file of terms, and which ones can be added.

const byte_order_mark = "\u{feff}"

// The term's text in a line, or none if the line is skipped. Any line may begin with byte-order
// marks, since files that begin with them get joined.
pub fn in_line(line: Str) -> Str? {
  claim if not line.starts_with(byte_order_mark) and not line.is_blank() { result == line }
  claim if result is some(text) {
    not text.starts_with(byte_order_mark) and not text.is_blank()
  }

  var text = line
  while text.strip_prefix(byte_order_mark) is some(rest) { text = rest }
  if text.is_blank() { none } else { text }
}

// Why `add` refuses a term, if it does. An older glossary may have such terms, so this isn't a rule
// of Term, and `remove` doesn't ask it.
pub fn reason_not_to_add(term: Str) -> Str? {
  if term.has(0) { return "has a NUL byte" }
  if term.contains(byte_order_mark) { return "has a byte-order mark" }
  if term.is_blank() { return "is blank" }
  if term.has('\t') { return "has a tab" }
  none
}

// As a line of a file, a term that can be added is neither skipped nor changed.
pub proof fn added_terms_read_back(term: Str) {
  claim if reason_not_to_add(term) is none { in_line(term) == term }
}
