// Dropping the occurrences that lie inside longer ones, without keeping the whole script's.
import ./matcher { Terms }

// Where some terms occur, counted in units of the script. `end` is just past the last.
pub data Span { start: Int, end: Int, terms: Terms }

// Holds each span back until no later one can cover it.
pub type Sieve {
  held: Deque<Span> = Deque(),  // in the order of their starts, and of their ends

  // Any span that's still to come starts no earlier than this, and ends later than that.
  pub readonly earliest_start: Int = 0,
  pub readonly latest_end: Int = 0,
}

pub fn Sieve.new() -> Sieve { Sieve {} }

// Of the spans that end together, it takes only the longest.
pub fn Sieve.offer(edit self, take span: Span) {
  require span.start >= @earliest_start, span.end > @latest_end

  while @held.last() is some(last) and last.start >= span.start { @held.pop_back() }
  @latest_end = span.end
  @held.push_back(span)
}

// Returns the next span that's sure to stay, now that no more will start before `earliest_start`.
pub fn Sieve.release(edit self, earliest_start: Int) -> Span? {
  require earliest_start >= @earliest_start

  @earliest_start = earliest_start
  if @held.first() is some(first) and first.start < earliest_start {
    @held.pop_front()
  } else {
    none
  }
}
