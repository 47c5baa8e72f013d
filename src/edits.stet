// Adding and removing terms.
import ./arena { Arena }
import ./links
import ./node { root }
import ./tree

// A term is one line, so that it can be listed, and a scan can give its line and column.
pub type Term = Text
  where not it.is_empty() and not it.has('\n') and not it.has('\r'),
    "can't be empty or have a line break"

// How much an edit changed.
pub data Tally { terms: Int = 0, nodes: Int = 0, redirected: Int = 0 }

// Adds the terms that aren't there yet.
pub fn add(edit arena: Arena, terms: [Term]) -> Tally {
  var tally = Tally {}
  for term in terms { add_one(edit arena, term, edit tally) }
  tally
}

fn add_one(edit arena: Arena, term: Term, edit tally: Tally) {
  var at = tree.entry(edit arena, root)
  for letter in term.bytes {
    at = tree.child(edit arena, at, letter) else {
      id = tree.add_child(edit arena, at, letter)
      tally.nodes += 1
      tally.redirected += links.link_in(edit arena, at.id, id)
      tree.entry(edit arena, id)
    }
  }

  if at.node.is_term { return }
  arena.update(at.id, (edit node) => node.is_term = true)
  links.spread_term(edit arena, at.id)
  arena.header.term_count += 1
  tally.terms += 1
}
