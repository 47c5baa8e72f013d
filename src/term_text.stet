// How terms are written on the command line and in a file of terms, and which ones can be added.
//
// A line that has a tab is a *row* of a spreadsheet's export, and its *cells* lie between its tabs.
import system
import ./edits { Term }
import ./script_bytes { byte_order_mark }

// Why an argument or a line refuses the edit, in words that can follow "term 2" or "line 3".
pub data Refusal { reason: Text }

// An argument arrives with any bytes that aren't UTF-8 escaped, so this undoes that.
pub fn read_argument(argument: Str) -> Term {
  text = system.raw_name_bytes(argument).into_text() else fail Refusal { reason: "isn't UTF-8" }
  Term.of(text) else fail Refusal { reason: "can't be empty or have a line break" }
}

// The term in a line that has lost its ending, or none if the line is skipped.
pub fn read_line(bytes: [u8]) -> Term? {
  line = bytes.utf8() else fail Refusal { reason: "isn't UTF-8" }
  if has_stray_return(line) { fail Refusal { reason: "has a carriage return inside it" } }
  if is_misquoted(line) {
    fail Refusal { reason: "has a quoted cell that can't be read as it stands" }
  }

  Term(try in_line(line))
}

// The text of a line's term, which is in its first cell, or none if the line is skipped.
fn in_line(line: Str) -> Str? {
  claim if not line.has('\t') { result == in_cell(line) }
  claim if result is some(text) {
    not text.has('\t') and not text.starts_with(byte_order_mark) and not text.is_blank()
  }

  (first_cell, _) = line.cut('\t')
  in_cell(first_cell)
}

fn in_cell(cell: Str) -> Str? {
  claim if not cell.starts_with(byte_order_mark) and not cell.is_blank() { result == cell }
  claim if result is some(text) {
    cell.ends_with(text) and not text.starts_with(byte_order_mark) and not text.is_blank()
  }

  text = without_marks(cell)
  if text.is_blank() { none } else { text }
}

// Any line may begin with byte-order marks, since files that begin with them get joined.
fn without_marks(line: Str) -> Str {
  claim if not line.starts_with(byte_order_mark) { result == line }
  claim line.ends_with(result) and not result.starts_with(byte_order_mark)

  var text = line
  while text.strip_prefix(byte_order_mark) is some(rest) { text = rest }
  text
}

// Whether a line is refused for a carriage return, which may hide another row in any cell. A
// blank line with no tab is just skipped.
fn has_stray_return(line: Str) -> Bool {
  line.has('\r') and (line.has('\t') or in_line(line) is not none)
}

// Whether a row is refused for what may be a spreadsheet's quoting. A cell that's left open would
// go on in what's taken for another cell or row, and doubled quotes would end up in the term.
fn is_misquoted(line: Str) -> Bool {
  claim if result { line.has('\t') }

  row = without_marks(line)
  (first_cell, some(_)) = row.cut('\t') else return false
  if first_cell.strip_prefix(`"`) is some(rest) and rest.contains(`""`) { return true }
  row.split('\t').any(cell => cell.starts_with(`"`) and cell.count(`"`) % 2 == 1)
}

// Why `add` refuses a term, if it does. An older glossary may have such terms, so this isn't a rule
// of Term, and `remove` doesn't ask it.
pub fn reason_not_to_add(term: Str) -> Str? {
  if term.has(0) { return "has a NUL byte" }
  if term.contains(byte_order_mark) { return "has a byte-order mark" }
  if term.is_blank() { return "is blank" }
  if term.has('\t') { return "has a tab" }
  none
}

// As a line of a file, a term that can be added isn't skipped, changed or refused for its quotes.
pub proof fn added_terms_read_back(term: Str) {
  claim if reason_not_to_add(term) is none { in_line(term) == term and not is_misquoted(term) }
}

// A row gives the same term as its first cell alone, or both are skipped.
pub proof fn later_cells_are_ignored(row: Str, first_cell: Str) {
  require not first_cell.has('\t')
  require row.starts_with(first_cell) and row.get(first_cell.size) == '\t'

  claim in_line(row) == in_line(first_cell)

  // If the row isn't refused for a carriage return, nor is that cell.
  claim if not has_stray_return(row) { not has_stray_return(first_cell) }
}

// A line that isn't refused gives text that's fit to be a Term.
pub proof fn terms_are_one_line(line: Str) {
  require not line.has('\n') and not has_stray_return(line)

  claim if in_line(line) is some(text) {
    not text.is_empty() and not text.has('\n') and not text.has('\r')
  }
}
