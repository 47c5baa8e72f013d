// How terms are written in a file of terms, and which ones can be added.

const byte_order_mark = "\u{feff}"

// The term's text in a line, or none if the line is skipped. A spreadsheet's export has other
// columns after a tab.
pub fn in_line(line: Str) -> Str? {
  (first_column, _) = line.cut('\t')
  in_column(first_column)
}

// Any line may begin with byte-order marks, since files that begin with them get joined.
fn in_column(column: Str) -> Str? {
  claim if not column.starts_with(byte_order_mark) and not column.is_blank() { result == column }
  claim if result is some(text) {
    not text.starts_with(byte_order_mark) and not text.is_blank()
  }

  var text = column
  while text.strip_prefix(byte_order_mark) is some(rest) { text = rest }
  if text.is_blank() { none } else { text }
}

// Whether a line is refused for a carriage return, which may hide another row in any column. A
// blank line with no tab is just skipped.
pub fn has_stray_return(line: Str) -> Bool {
  line.has('\r') and (line.has('\t') or not line.is_blank())
}

// Why `add` refuses a term, if it does. An older glossary may have such terms, so this isn't a rule
// of Term, and `remove` doesn't ask it.
pub fn reason_not_to_add(term: Str) -> Str? {
  if term.has(0) { return "has a NUL byte" }
  if term.contains(byte_order_mark) { return "has a byte-order mark" }
  if term.is_blank() { return "is blank" }
  if term.has('\t') { return "has a tab" }
  none
}

// As a line of a file, a term that can be added is neither skipped nor changed.
pub proof fn added_terms_read_back(term: Str) {
  claim if reason_not_to_add(term) is none { in_line(term) == term }
}
