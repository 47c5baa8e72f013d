// Dropping the occurrences that lie inside longer ones, without keeping the whole script's.
import ./matcher { Terms }

// Where some terms occur, counted in units of the script. `end` is just past the last.
pub data Span { start: Int, end: Int, terms: Terms }

// The span doesn't lie wholly inside a longer one.
pub spec fn is_outermost(span: Span, spans: [Span]) -> Bool {
  every other in spans {
    not (other.start <= span.start
      and span.end <= other.end
      and other.end - other.start > span.end - span.start)
  }
}

// Each starts and ends before the next does. So none comes twice.
pub spec fn are_in_order(spans: [Span]) -> Bool {
  every later in 0..spans.size {
    every at in 0..later {
      spans[at].start < spans[later].start and spans[at].end < spans[later].end
    }
  }
}

// Holds each span back until no later one can cover it.
pub type Sieve {
  held: Deque<Span> = Deque(),

  // Any span that's still to come starts no earlier than this, and ends later than that.
  pub readonly earliest_start: Int = 0,
  pub readonly latest_end: Int = 0,

  pub readonly offered: ProofOnly<List<Span>> = proof_only([]),
  pub readonly released: ProofOnly<List<Span>> = proof_only([]),
}
  // It has released or still holds just the outermost of the spans that it was offered.
  claim every span in @released + @held.items() {
    @offered.has(span) and is_outermost(span, @offered)
  }
  claim every span in @offered {
    if is_outermost(span, @offered) { (@released + @held.items()).has(span) }
  }
  claim are_in_order(@released + @held.items())
  claim every span in @offered { span.end <= @latest_end }
  claim every span in @released { span.start < @earliest_start }

pub fn Sieve.new() -> Sieve {
  claim result.offered.is_empty() and result.released.is_empty()

  Sieve {}
}

// Of the spans that end together, it takes only the longest.
pub fn Sieve.offer(edit self, take span: Span) {
  require span.start >= @earliest_start, span.end > @latest_end
  claim @offered == old @offered + [span] and @released == old @released

  spec before = @held.items()
  while @held.last() is some(last) and last.start >= span.start {
    invariant @held.size <= before.size and @held.items() == before[..@held.size]
    invariant every at in @held.size..before.size { before[at].start >= span.start }

    @held.pop_back()
  }

  @offered = proof_only(@offered + [span])
  @latest_end = span.end
  @held.push_back(span)
}

// Returns the next span that's sure to stay, now that no more will start before `earliest_start`.
pub fn Sieve.release(edit self, earliest_start: Int) -> Span? {
  require earliest_start >= @earliest_start
  claim @offered == old @offered
  claim @released == if result is some(span) { old @released + [span] } else { old @released }

  // None that's sure to stay is left behind.
  claim if result is none {
    every span in @offered {
      if span.start < earliest_start and is_outermost(span, @offered) { @released.has(span) }
    }
  }

  @earliest_start = earliest_start
  if not (@held.first() is some(first) and first.start < earliest_start) { return none }

  span = @held.pop_front() else panic("it has a first")
  @released = proof_only(@released + [span])
  span
}
