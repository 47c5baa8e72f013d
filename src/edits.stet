// Adding and removing terms.
import ./arena { Arena }
import ./links
import ./node { NodeId, root }
import ./proofs/terms as lemmas
import ./rules
import ./tree { Entry, is_current }

// A term is one line, so that it can be listed, and a scan can give its line and column.
pub type Term = Text
  where not it.is_empty() and not it.has('\n') and not it.has('\r'),
    "can't be empty or have a line break"

// How much an edit changed.
pub data Tally { terms: Int = 0, nodes: Int = 0, redirected: Int = 0 }

spec fn has_same_terms(after: Arena, before: Arena) -> Bool {
  lemmas.has_same_terms(after.shape(), after.marks, before.shape(), before.marks)
}

spec fn is_among(terms: [Term], string: [u8]) -> Bool {
  any term in terms { term.bytes == string }
}

// Adds the terms that aren't there yet.
pub fn add(edit arena: Arena, terms: [Term]) -> Tally {
  spec before = old arena
  claim if arena.reads_agree { before.reads_agree }

  // Every link is right again, and the glossary has its old terms and these, and no others.
  claim if succeeds and arena.reads_agree and before.is_sound() {
    arena.is_sound() and every string: List<u8> {
      arena.has_term(string) == (before.has_term(string) or is_among(terms, string))
    }
  }

  var tally = Tally {}
  for done, term in terms {
    invariant if arena.reads_agree { before.reads_agree }
    invariant if arena.reads_agree and before.is_sound() {
      arena.is_sound() and every string: List<u8> {
        arena.has_term(string) == (before.has_term(string) or is_among(terms[..done], string))
      }
    }

    add_one(edit arena, term, edit tally)
  }

  tally
}

fn add_one(edit arena: Arena, term: Term, edit tally: Tally) {
  spec before = old arena
  claim if arena.reads_agree { before.reads_agree }
  claim if succeeds and arena.reads_agree and before.is_sound() {
    arena.is_sound() and every string: List<u8> {
      arena.has_term(string) == (before.has_term(string) or string == term.bytes)
    }
  }

  proof if before.is_sound() {
    lemmas.linked_facts(before.shape(), before.lists(), before.marks)
  }

  var at = tree.entry(edit arena, root)
  for size, letter in term.bytes {
    invariant if arena.reads_agree { before.reads_agree }
    invariant if arena.reads_agree and before.is_sound() {
      arena.is_sound_but_for(at.id)
        and has_same_terms(arena, before)
        and is_current(arena, at)
        and arena.shape().string(at.id) == term.bytes[..size]
        and (at.id == root) == (size == 0)
    }

    at = child_or_new(edit arena, at, letter, edit tally)
  }

  if at.node.is_term { return }
  set_term(edit arena, at.id, true)
  tally.terms += 1
}

// Returns a node's child for a letter, after making and linking it if it's missing.
inline fn child_or_new(edit arena: Arena, parent: Entry, letter: u8, edit tally: Tally) -> Entry {
  spec before = old arena
  spec given = before.is_sound_but_for(parent.id) and is_current(before, parent)
  claim if arena.reads_agree { before.reads_agree }
  claim if succeeds and arena.reads_agree and given {
    arena.is_sound_but_for(result.id)
      and has_same_terms(arena, before)
      and is_current(arena, result)
      and arena.shape().string(result.id) == before.shape().string(parent.id) + [letter]
      and result.id != root
  }

  proof if given {
    lemmas.linked_facts(before.shape(), before.lists(), before.marks)
  }

  if tree.child(edit arena, parent, letter) is some(found) {
    proof if arena.reads_agree and given { lemmas.child_spells(before.shape(), found.id) }
    return found
  }

  id = tree.add_child(edit arena, parent, letter)
  proof if arena.reads_agree and given {
    lemmas.child_spells(arena.shape(), id)
    lemmas.new_leaf_is_loose(
      before.shape(),
      before.lists(),
      before.marks,
      arena.shape(),
      arena.lists(),
      arena.marks,
      id,
    )
    prove rules.is_tidy(arena.shape(), arena.marks, id) and has_same_terms(arena, before)
  }

  tally.nodes += 1
  tally.redirected += links.link_in(edit arena, parent.id, id)
  tree.entry(edit arena, id)
}

// Removes those of the terms that are there.
pub fn remove(edit arena: Arena, terms: [Term]) -> Tally {
  var tally = Tally {}
  for term in terms { remove_one(edit arena, term, edit tally) }
  tally
}

fn remove_one(edit arena: Arena, term: Term, edit tally: Tally) {
  var at = tree.entry(edit arena, root), ancestors = List<NodeId>()
  for letter in term.bytes {
    ancestors.push(at.id)
    at = tree.child(edit arena, at, letter) else return
  }

  if not at.node.is_term { return }
  set_term(edit arena, at.id, false)
  tally.terms += 1

  var id = at.id
  for parent in reverse ancestors {
    unwanted = arena.get(id)
    if unwanted.is_needed() { break }
    tally.redirected += links.link_out(edit arena, id)
    above = tree.entry(edit arena, parent)
    tree.remove_child(edit arena, above, unwanted.letter)
    tally.nodes += 1
    id = parent
  }
}

fn set_term(edit arena: Arena, id: NodeId, is_term: Bool) {
  spec before = old arena
  claim if arena.reads_agree { before.reads_agree }
  claim if succeeds and arena.reads_agree {
    arena.keeps_tree(before)
      and arena.marks.has_set_term(before.marks, id, is_term)
      and if before.is_linked() and before.shape().has(id) and id != root {
        arena.is_linked()
      } else {
        true
      }
  }

  links.set_term(edit arena, id, is_term)
  if is_term { arena.header.term_count += 1 } else { arena.header.term_count -= 1 }
}
