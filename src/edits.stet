// Adding and removing terms.
import ./arena { Arena }
import ./links
import ./node { NodeId, root }
import ./tree

// A term is one line, so that it can be listed, and a scan can give its line and column.
pub type Term = Text
  where not it.is_empty() and not it.has('\n') and not it.has('\r'),
    "can't be empty or have a line break"

// How much an edit changed.
pub data Tally { terms: Int = 0, nodes: Int = 0, redirected: Int = 0 }

// Adds the terms that aren't there yet.
pub fn add(edit arena: Arena, terms: [Term]) -> Tally {
  var tally = Tally {}
  for term in terms { add_one(edit arena, term, edit tally) }
  tally
}

fn add_one(edit arena: Arena, term: Term, edit tally: Tally) {
  var at = tree.entry(edit arena, root)
  for letter in term.bytes {
    at = tree.child(edit arena, at, letter) else {
      id = tree.add_child(edit arena, at, letter)
      tally.nodes += 1
      tally.redirected += links.link_in(edit arena, at.id, id)
      tree.entry(edit arena, id)
    }
  }

  if at.node.is_term { return }
  set_term(edit arena, at.id, true)
  tally.terms += 1
}

// Removes those of the terms that are there.
pub fn remove(edit arena: Arena, terms: [Term]) -> Tally {
  var tally = Tally {}
  for term in terms { remove_one(edit arena, term, edit tally) }
  tally
}

fn remove_one(edit arena: Arena, term: Term, edit tally: Tally) {
  var at = tree.entry(edit arena, root), ancestors = List<NodeId>()
  for letter in term.bytes {
    ancestors.push(at.id)
    at = tree.child(edit arena, at, letter) else return
  }

  if not at.node.is_term { return }
  set_term(edit arena, at.id, false)
  tally.terms += 1

  var id = at.id
  for parent in reverse ancestors {
    unwanted = arena.get(id)
    if unwanted.is_needed() { break }
    tally.redirected += links.link_out(edit arena, id)
    above = tree.entry(edit arena, parent)
    tree.remove_child(edit arena, above, unwanted.letter)
    tally.nodes += 1
    id = parent
  }
}

fn set_term(edit arena: Arena, id: NodeId, is_term: Bool) {
  links.set_term(edit arena, id, is_term)
  if is_term { arena.header.term_count += 1 } else { arena.header.term_count -= 1 }
}
