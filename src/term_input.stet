// Gathering an edit's terms from the command line and a file, and naming the first that's refused.
import io
import ./command_line { BadInput, TermFile }
import ./edits { Term }
import ./term_text { Refusal }

pub fn gather(named: [Text], more: TermFile, reason_to_refuse: fn(Str) -> Str?) -> List<Term> {
  var terms = List<Term>()
  for index, argument in named {
    keep(edit terms, term_text.read_argument(argument), reason_to_refuse) catch Refusal(refusal) {
      fail BadInput { problem: "term {index + 1} {refusal.reason}" }
    }
  }

  file = more.file else {
    if terms.is_empty() {
      fail BadInput { problem: "name some terms, or a file with --from" }
    }

    return terms
  }

  var line_number = 0
  io.reader_or_stdin(file.path()).each_line(line => {
    line_number += 1
    if term_text.read_line(line) is some(term) { keep(edit terms, term, reason_to_refuse) }
  }) catch Refusal(refusal) {
    fail BadInput { problem: "line {line_number} {refusal.reason}" }
  }

  terms
}

fn keep(edit terms: List<Term>, take term: Term, reason_to_refuse: fn(Str) -> Str?) {
  if reason_to_refuse(term) is some(reason) { fail Refusal { reason } }
  terms.push(term)
}
