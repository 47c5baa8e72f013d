// Finding the terms that a script ends with, a character at a time, and loosely if that's asked.
//
// The glossary's fallback links can't serve for that, since several of its strings may match the
// same text. So this builds a second Aho-Corasick machine in memory, in which each state stands for
// all the nodes that match one text. It builds only the part that the script reaches.
import ./arena { Arena }
import ./characters
import ./node { NodeId, root }
import ./tree { Entry, entry }

// The terms that match the same text, in the order of their bytes.
pub type Terms = Frozen<List<Text>>

// A node's string, as its last character and the position of the spelling that comes before that.
data Spelling { node: NodeId, last: Char, before: Size }

type StateId = Size

// The state of the empty text, and its one spelling, are the first in their lists.
const start = 0

data State {
  length: Size,  // of its text, in characters
  first_spelling: Size,
  spelling_count: Size,
  terms: Terms? = none,

  // The longest proper ending of its text that matches a beginning of a term, and a whole one.
  fallback: StateId = start,
  shorter_term: StateId? = none,

  // Most states are only ever left by one character, so the first step is kept out of the Map.
  first_step: (Char, StateId)? = none,
}

// How many steps a matcher remembers before it starts afresh, so that a long script can't fill the
// memory.
pub const usual_capacity = 1 << 16

pub type Matcher {
  is_loose: Bool,
  keeps_to_words: Bool,  // no match begins between two word characters
  capacity: Size,
  is_in_word: Bool = false,  // it keeps to words, and the latest character is a word character

  // The longest ending of the script so far that matches a beginning of a term.
  current: StateId = start,
  states: List<State> = [State { length: 0, first_spelling: start, spelling_count: 1 }],
  spellings: List<Spelling> = [Spelling { node: root, last: '\u{0}', before: start }],

  // A step says where a character has led from a state.
  later_steps: Map<(StateId, Char), StateId> = Map(),
  step_count: Size = 0,
  unknown: List<StateId> = [],  // scratch space for `step`
}

pub fn Matcher.new(is_loose: Bool, keeps_to_words: Bool, capacity: Size) -> Matcher {
  Matcher { is_loose, keeps_to_words, capacity }
}

// Whether a match may begin or end between the script so far and this.
pub fn Matcher.is_boundary_before(self, next: Char?) -> Bool {
  not (@is_in_word and next is some(character) and characters.is_word_character(character))
}

// How many of the script's latest characters may be part of an occurrence, now or later.
pub fn Matcher.reach(self) -> Size { @states[@current].length }

// Takes the script's next character, or none for a byte that isn't part of one.
pub fn Matcher.advance(edit self, edit arena: Arena, character: Char?) {
  valid = character else {
    @current = start
    @is_in_word = false
    return
  }

  if @step_count >= @capacity { @start_afresh(edit arena) }
  @step(edit arena, valid)
}

// Passes `visit` the terms that the script so far ends with, and their length in characters. It
// goes from the longest down, for as long as `visit` returns true.
pub fn Matcher.each_ending<E>(self, visit: fn(Size, Terms) -> Bool fails E) {
  var at = @current
  loop {
    state = @states[at]
    if state.terms is some(terms) and not visit(state.length, terms) { return }
    at = state.shorter_term else return
  }
}

// Forgets all the states but those that the current one needs.
fn Matcher.start_afresh(edit self, edit arena: Arena) {
  text = @spell(@states[@current].first_spelling)
  is_in_word = @is_in_word
  self = Matcher.new(@is_loose, @keeps_to_words, @capacity)
  for character in text.chars { @step(edit arena, character) }
  @is_in_word = is_in_word

  // A very long term needs many states, and they mustn't be built again for each character.
  @capacity = max(@capacity, 2 * @step_count)
}

fn Matcher.step(edit self, edit arena: Arena, character: Char) {
  form = if @is_loose { characters.loose_form(character) } else { character }

  // Characters that match are all word characters, or none is. So from any state but the start,
  // this is the same each time that a step is taken, and the step can be remembered.
  may_begin = @is_boundary_before(character)
  @is_in_word = @keeps_to_words and characters.is_word_character(character)

  // Go down the fallbacks, as far as a state from which this step is known.
  var at = @current, reached: StateId = start
  while at != start or may_begin {
    if @known_step(at, form) is some(known) {
      reached = known
      break
    }

    @unknown.push(at)
    if at == start { break }
    at = @states[at].fallback
  }

  // On the way back, each new state falls back to the one that was reached before it.
  while @unknown.pop() is some(from) {
    reached = @add_state(edit arena, from, form, fallback: reached) else reached
    @remember_step(from, form, reached)
  }

  @current = reached
}

inline fn Matcher.known_step(self, from: StateId, form: Char) -> StateId? {
  (first_form, reached) = try @states[from].first_step
  if form == first_form { reached } else { @later_steps.get((from, form)) }
}

inline fn Matcher.remember_step(edit self, from: StateId, form: Char, reached: StateId) {
  @step_count += 1
  if @states[from].first_step is none {
    @states[from].first_step = (form, reached)
  } else {
    @later_steps[(from, form)] = reached
  }
}

// Adds the state for another's text and one more character, unless no term begins that way.
fn Matcher.add_state(
  edit self,
  edit arena: Arena,
  from: StateId,
  form: Char,
  fallback: StateId,
) -> StateId? {
  State { length, first_spelling, spelling_count, .. } = @states[from]
  first_new = @spellings.size
  var terms = List<Text>()
  for before in first_spelling..first_spelling + spelling_count {
    parent = entry(edit arena, @spellings[before].node)
    each_match(form, @is_loose, last => {
      found = descend(edit arena, parent, last) else return
      @spellings.push(Spelling { node: found.id, last, before })
      if found.node.is_term { terms.push(@spell(@spellings.size - 1)) }
    })
  }

  if @spellings.size == first_new { return none }

  ending = @states[fallback]
  shorter_term = if ending.terms is none { ending.shorter_term } else { some(fallback) }
  @states.push(State {
    length: length + 1,
    first_spelling: first_new,
    spelling_count: @spellings.size - first_new,
    terms: if terms.is_empty() { none } else { Frozen.of(terms) },
    fallback,
    shorter_term,
  })

  @states.size - 1
}

fn each_match<E>(form: Char, is_loose: Bool, visit: fn(Char) fails E) {
  if is_loose { characters.each_with_loose_form(form, visit) } else { visit(form) }
}

// Goes down the letter tree by each of a character's bytes.
fn descend(edit arena: Arena, from: Entry, character: Char) -> Entry? {
  if Int(character) < 0x80 { return tree.child(edit arena, from, u8(Int(character))) }

  var at = from
  for letter in "{character}".bytes { at = try tree.child(edit arena, at, letter) }
  at
}

fn Matcher.spell(self, spelling: Size) -> Text {
  var backward = List<Char>(), at = spelling
  while at != start {
    backward.push(@spellings[at].last)
    at = @spellings[at].before
  }

  var text = ""
  for character in reverse backward { text.push_char(character) }
  text
}
