// Adding and removing terms.
import ./arena { Arena }
import ./links
import ./node { NodeId, root }
import ./proofs/endings
import ./proofs/terms as lemmas
import ./rules
import ./tree { Entry, is_current }

// A term is one line, so that it can be listed, and a scan can give its line and column.
pub type Term = Text
  where not it.is_empty() and not it.has('\n') and not it.has('\r'),
    "can't be empty or have a line break"

// How much an edit changed.
pub data Tally { terms: Int = 0, nodes: Int = 0, redirected: Int = 0 }

spec fn has_same_terms(after: Arena, before: Arena) -> Bool {
  lemmas.has_same_terms(after.shape(), after.marks, before.shape(), before.marks)
}

pub spec fn is_among(terms: [Term], string: [u8]) -> Bool {
  any term in terms { term.bytes == string }
}

// Adds the terms that aren't there yet.
pub fn add(edit arena: Arena, terms: [Term]) -> Tally {
  spec before = old arena
  claim if arena.reads_agree { before.reads_agree }

  // Every link is right again, and the glossary has its old terms and these, and no others.
  claim if succeeds and arena.reads_agree and before.is_sound() {
    arena.is_sound() and every string: List<u8> {
      arena.has_term(string) == (before.has_term(string) or is_among(terms, string))
    }
  }

  var tally = Tally {}
  for term in terms { add_one(edit arena, term, edit tally) }
  tally
}

fn add_one(edit arena: Arena, term: Term, edit tally: Tally) {
  spec before = old arena
  claim if arena.reads_agree { before.reads_agree }
  claim if succeeds and arena.reads_agree and before.is_sound() {
    arena.is_sound() and every string: List<u8> {
      arena.has_term(string) == (before.has_term(string) or string == term.bytes)
    }
  }

  var at = tree.entry(edit arena, root)
  for size, letter in term.bytes {
    invariant if arena.reads_agree and before.is_sound() {
      arena.is_sound_but_for(at.id)
        and has_same_terms(arena, before)
        and is_current(arena, at)
        and arena.shape().string(at.id) == term.bytes[..size]
        and (at.id == root) == (size == 0)
    }

    at = child_or_new(edit arena, at, letter, edit tally)
  }

  if at.node.is_term { return }
  set_term(edit arena, at.id, true)
  tally.terms += 1
}

// Returns a node's child for a letter, after making and linking it if it's missing.
inline fn child_or_new(edit arena: Arena, parent: Entry, letter: u8, edit tally: Tally) -> Entry {
  spec before = old arena
  spec given = before.is_sound_but_for(parent.id) and is_current(before, parent)
  claim if arena.reads_agree { before.reads_agree }
  claim if succeeds and arena.reads_agree and given {
    arena.is_sound_but_for(result.id)
      and has_same_terms(arena, before)
      and is_current(arena, result)
      and arena.shape().string(result.id) == before.shape().string(parent.id) + [letter]
      and result.id != root
  }

  proof if given {
    lemmas.linked_facts(before.shape(), before.lists(), before.marks)
  }

  if tree.child(edit arena, parent, letter) is some(found) {
    proof if arena.reads_agree and given { lemmas.child_spells(before.shape(), found.id) }
    return found
  }

  id = tree.add_child(edit arena, parent, letter)
  proof if arena.reads_agree and given {
    lemmas.child_spells(arena.shape(), id)
    lemmas.new_leaf_is_loose(
      before.shape(),
      before.lists(),
      before.marks,
      arena.shape(),
      arena.lists(),
      arena.marks,
      id,
    )
    prove rules.is_tidy(arena.shape(), arena.marks, id) and has_same_terms(arena, before)
  }

  tally.nodes += 1
  tally.redirected += links.link_in(edit arena, parent.id, id)
  tree.entry(edit arena, id)
}

// Removes those of the terms that are there.
pub fn remove(edit arena: Arena, terms: [Term]) -> Tally {
  spec before = old arena
  claim if arena.reads_agree { before.reads_agree }

  // Every link is right again, and the glossary has lost these terms and no others.
  claim if succeeds and arena.reads_agree and before.is_sound() {
    arena.is_sound() and every string: List<u8> {
      arena.has_term(string) == (before.has_term(string) and not is_among(terms, string))
    }
  }

  // A node is freed if no remaining term needs it, and only then.
  claim if succeeds and arena.reads_agree and before.is_sound() {
    every id: NodeId {
      if before.shape().has(id) and id != root {
        arena.shape().has(id)
          == rules.is_needed(arena.shape(), arena.marks, before.shape().string(id))
      }
    }
  }

  var tally = Tally {}
  for done, term in terms {
    invariant if arena.reads_agree and before.is_sound() {
      arena.is_sound()
        and lemmas.has_only_lost_nodes(arena.shape(), before.shape())
        and every string: List<u8> {
          arena.has_term(string)
            == (before.has_term(string) and not is_among(terms[..done], string))
        }
    }

    remove_one(edit arena, term, edit tally)
  }

  proof if arena.reads_agree and before.is_sound() {
    lemmas.just_the_needed_are_kept(before.shape(), arena.shape(), arena.marks)
  }

  tally
}

fn remove_one(edit arena: Arena, term: Term, edit tally: Tally) {
  spec before = old arena
  spec shape = before.shape()
  claim if arena.reads_agree { before.reads_agree }
  claim if succeeds and arena.reads_agree and before.is_sound() {
    arena.is_sound()
      and lemmas.has_only_lost_nodes(arena.shape(), shape)
      and every string: List<u8> {
        arena.has_term(string) == (before.has_term(string) and string != term.bytes)
      }
  }

  proof if before.is_sound() { lemmas.linked_facts(shape, before.lists(), before.marks) }

  var at = tree.entry(edit arena, root), ancestors = List<NodeId>()
  for size, letter in term.bytes {
    invariant if arena.reads_agree and before.is_sound() {
      is_current(arena, at)
        and shape.string(at.id) == term.bytes[..size]
        and lemmas.is_way_to(shape, ancestors, at.id)
    }

    ancestors.push(at.id)
    at = tree.child(edit arena, at, letter) else {
      proof if arena.reads_agree and before.is_sound() {
        lemmas.dead_end(shape, at.id, term.bytes, size)
      }

      return
    }

    proof if arena.reads_agree and before.is_sound() { lemmas.child_spells(shape, at.id) }
  }

  proof if arena.reads_agree and before.is_sound() { lemmas.only_one_spells(shape, at.id) }
  if not at.node.is_term { return }
  set_term(edit arena, at.id, false)
  tally.terms += 1
  free_unneeded(edit arena, at.id, ancestors, edit tally)
}

// Frees a node that's no longer a term, and then its ancestors, up to the first that a term needs.
fn free_unneeded(edit arena: Arena, last: NodeId, ancestors: [NodeId], edit tally: Tally) {
  spec before = old arena
  spec given = before.is_sound_but_for(last) and lemmas.is_way_to(before.shape(), ancestors, last)
  claim if arena.reads_agree { before.reads_agree }
  claim if succeeds and arena.reads_agree and given {
    arena.is_sound()
      and has_same_terms(arena, before)
      and lemmas.has_only_lost_nodes(arena.shape(), before.shape())
  }

  var id = last
  for at, parent in reverse ancestors {
    invariant if arena.reads_agree and given {
      arena.is_sound_but_for(id)
        and has_same_terms(arena, before)
        and lemmas.has_only_lost_nodes(arena.shape(), before.shape())
        and lemmas.is_way_to(arena.shape(), ancestors[..at], id)
    }

    unwanted = arena.get(id)
    proof if arena.reads_agree and given {
      lemmas.linked_facts(arena.shape(), arena.lists(), arena.marks)
      endings.node_facts(arena.shape(), id)
      lemmas.leaves_have_no_first_child(arena.shape(), id)
    }

    if unwanted.is_needed() { return }
    free_leaf(edit arena, parent, id, unwanted.letter, edit tally)
    id = parent
  }

  proof if arena.reads_agree and given { endings.node_facts(arena.shape(), id) }
}

fn free_leaf(edit arena: Arena, parent: NodeId, id: NodeId, letter: u8, edit tally: Tally) {
  spec before = old arena
  spec shape = before.shape()
  spec given = before.is_sound_but_for(id)
    and shape.is_leaf(id)
    and not before.marks.is_term(id)
    and shape.parent(id) == parent
    and shape.letter(id) == letter
  claim if arena.reads_agree { before.reads_agree }
  claim if succeeds and arena.reads_agree and given {
    arena.is_sound_but_for(parent)
      and shape.extends(arena.shape(), id)
      and identical(arena.marks, before.marks)
  }

  proof if given { lemmas.linked_facts(shape, before.lists(), before.marks) }
  tally.redirected += links.link_out(edit arena, id)
  above = tree.entry(edit arena, parent)
  tree.remove_child(edit arena, above, letter)
  tally.nodes += 1
  proof if arena.reads_agree and given {
    lemmas.loose_leaf_can_go(shape, arena.shape(), arena.lists(), arena.marks, id)
  }
}

fn set_term(edit arena: Arena, id: NodeId, is_term: Bool) {
  spec before = old arena
  spec given = before.is_linked() and before.shape().has(id) and id != root
  claim if arena.reads_agree { before.reads_agree }
  claim if succeeds and arena.reads_agree {
    arena.keeps_tree(before) and arena.marks.has_set_term(before.marks, id, is_term)
  }

  claim if succeeds and arena.reads_agree and given { arena.is_linked() }

  links.set_term(edit arena, id, is_term)
  if is_term { arena.header.term_count += 1 } else { arena.header.term_count -= 1 }
}
