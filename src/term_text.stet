// How terms are written in a file of terms.

const byte_order_mark = "\u{feff}"

// The term's text in a line, or none if the line is skipped. Any line may begin with byte-order
// marks, since files that begin with them get joined.
pub fn in_line(line: Str) -> Str? {
  var text = line
  while text.strip_prefix(byte_order_mark) is some(rest) { text = rest }
  if text.is_blank() { none } else { text }
}
