// How terms are written in a file of terms, and which ones can be added.
import ./script_bytes { byte_order_mark }

// The term's text in a line, or none if the line is skipped. A spreadsheet's export has other
// columns after a tab.
pub fn in_line(line: Str) -> Str? {
  claim if not line.has('\t') { result == in_column(line) }
  claim if result is some(text) {
    not text.has('\t') and not text.starts_with(byte_order_mark) and not text.is_blank()
  }

  (first_column, _) = line.cut('\t')
  in_column(first_column)
}

fn in_column(column: Str) -> Str? {
  claim if not column.starts_with(byte_order_mark) and not column.is_blank() { result == column }
  claim if result is some(text) {
    column.ends_with(text) and not text.starts_with(byte_order_mark) and not text.is_blank()
  }

  text = without_marks(column)
  if text.is_blank() { none } else { text }
}

// Any line may begin with byte-order marks, since files that begin with them get joined.
fn without_marks(line: Str) -> Str {
  claim if not line.starts_with(byte_order_mark) { result == line }
  claim line.ends_with(result) and not result.starts_with(byte_order_mark)

  var text = line
  while text.strip_prefix(byte_order_mark) is some(rest) { text = rest }
  text
}

// Whether a line is refused for a carriage return, which may hide another row in any column. A
// blank line with no tab is just skipped.
pub fn has_stray_return(line: Str) -> Bool {
  line.has('\r') and (line.has('\t') or in_line(line) is not none)
}

// Whether a row is refused for what may be a spreadsheet's quoting. A cell that's left open would
// go on in what's taken for another cell or row, and doubled quotes would end up in the term.
pub fn is_misquoted(line: Str) -> Bool {
  claim if result { line.has('\t') }

  row = without_marks(line)
  (first_cell, some(_)) = row.cut('\t') else return false
  if first_cell.strip_prefix(`"`) is some(rest) and rest.contains(`""`) { return true }
  row.split('\t').any(cell => cell.starts_with(`"`) and cell.count(`"`) % 2 == 1)
}

// Why `add` refuses a term, if it does. An older glossary may have such terms, so this isn't a rule
// of Term, and `remove` doesn't ask it.
pub fn reason_not_to_add(term: Str) -> Str? {
  if term.has(0) { return "has a NUL byte" }
  if term.contains(byte_order_mark) { return "has a byte-order mark" }
  if term.is_blank() { return "is blank" }
  if term.has('\t') { return "has a tab" }
  none
}

// As a line of a file, a term that can be added isn't skipped, changed or refused for its quotes.
pub proof fn added_terms_read_back(term: Str) {
  claim if reason_not_to_add(term) is none { in_line(term) == term and not is_misquoted(term) }
}

// A row gives the same term as its first column alone, or both are skipped.
pub proof fn later_columns_are_ignored(row: Str, first_column: Str) {
  require not first_column.has('\t')
  require row.starts_with(first_column) and row.get(first_column.size) == '\t'

  claim in_line(row) == in_line(first_column)

  // If the row isn't refused for a carriage return, nor is that column.
  claim if not has_stray_return(row) { not has_stray_return(first_column) }
}

// A line that isn't refused gives text that's fit to be a Term.
pub proof fn terms_are_one_line(line: Str) {
  require not line.has('\n') and not has_stray_return(line)

  claim if in_line(line) is some(text) {
    not text.is_empty() and not text.has('\n') and not text.has('\r')
  }
}
