// How terms are written in a file of terms, and which ones can be added.

const byte_order_mark = "\u{feff}"

// The term's text in a line, or none if the line is skipped. Any line may begin with byte-order
// marks, since files that begin with them get joined.
pub fn in_line(line: Str) -> Str? {
  var text = line
  while text.strip_prefix(byte_order_mark) is some(rest) { text = rest }
  if text.is_blank() { none } else { text }
}

// Why `add` refuses a term, if it does. An older glossary may have such terms, so this isn't a rule
// of Term, and `remove` doesn't ask it.
pub fn reason_not_to_add(term: Str) -> Str? {
  if term.has(0) { return "has a NUL byte" }
  if term.contains(byte_order_mark) { return "has a byte-order mark" }
  if term.is_blank() { return "is blank" }
  none
}
