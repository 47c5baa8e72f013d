// Finding terms by a scan's options, in a script that arrives in pieces of any size.
import cli
import ./arena { Arena }
import ./decoder { Decoder, Unit }
import ./longest { Sieve, Span }
import ./matcher { Matcher }
import ./scan { Hit }

// With none of these, a scan needs no Finder.
pub data ScanOptions {
  loose: Bool = false,    // ignore case, and the kind of apostrophe or space
  words: Bool = false,    // drop what starts or ends inside a word
  longest: Bool = false,  // drop what lies inside a longer occurrence
}

pub ScanOptions is cli.Cli

pub type Finder {
  options: ScanOptions,
  decoder: Decoder,
  matcher: Matcher,
  sieve: Sieve = Sieve.new(),
  recent: Deque<Unit> = Deque(),  // the units that an occurrence still to be reported may have
  count: Int = 0,                 // of the units so far
}

pub fn Finder.new(
  options: ScanOptions,
  has_byte_order_mark: Bool,
  capacity: Size = matcher.usual_capacity,
) -> Finder {
  Finder {
    options,
    decoder: Decoder.new(has_byte_order_mark),
    matcher: Matcher.new(options.loose, options.words, capacity),
  }
}

// Takes the script's next piece, or none at its end. Reports each occurrence that this settles,
// with its text as the script spells it.
pub fn Finder.feed<E>(edit self, edit arena: Arena, piece: [u8]?, report: fn(Hit, Str) fails E) {
  if piece is some(bytes) { @decoder.feed(bytes) } else { @decoder.end() }
  while @decoder.next() is some(unit) {
    if @matcher.is_boundary_before(unit.character) { @take_endings(report) }
    @matcher.advance(edit arena, unit.character)
    @recent.push_back(unit)
    @count += 1
    @settle_before(@count - @matcher.reach(), report)
  }

  if piece is none {
    @take_endings(report)
    @settle_before(@count, report)
  }
}

// Reports or holds the occurrences that end with the latest unit, which a boundary follows.
fn Finder.take_endings<E>(edit self, report: fn(Hit, Str) fails E) {
  var longest: Span? = none
  @matcher.each_ending((length, terms) => {
    span = Span { start: @count - length, end: @count, terms }
    if @options.longest { longest = span } else { @report_span(span, report) }
    longest is none
  })

  if longest is some(span) { @sieve.offer(span) }
}

// No more occurrences can start before this position. So those that did are final, and then the
// units before it can go.
fn Finder.settle_before<E>(edit self, position: Int, report: fn(Hit, Str) fails E) {
  while @sieve.release(position) is some(span) { @report_span(span, report) }
  while @recent.size > @count - position { @recent.pop_front() }
}

fn Finder.unit(self, position: Int) -> Unit { @recent[@recent.size - (@count - position)] }

fn Finder.report_span<E>(self, span: Span, report: fn(Hit, Str) fails E) {
  var text = ""
  for position in span.start..span.end {
    text.push_char(@unit(position).character else panic("an invalid byte matches nothing"))
  }

  Unit { line, column, offset, .. } = @unit(span.start)
  for term in span.terms.value { report(Hit { term, line, column, offset }, text) }
}
