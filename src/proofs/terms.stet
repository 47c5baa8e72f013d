// How the glossary's terms and the tree's nodes go together.
import ../mirror { Chain, Lists, Mark, Marks, Shape, with_part }
import ../node { NodeId, root }
import ../rules { is_ending, is_linked, is_needed, is_tidy }
import ./endings
import ./reach { is_linked_without }
import ./repairs { is_loose }

// The same nodes are terms, and they spell the same strings.
pub spec fn has_same_terms(shape: Shape, marks: Marks, old_shape: Shape, old_marks: Marks) -> Bool {
  every id: NodeId {
    is_term = shape.has(id) and marks.is_term(id)
    is_term == (old_shape.has(id) and old_marks.is_term(id))
      and (not is_term or shape.string(id) == old_shape.string(id))
  }
}

pub proof fn linked_facts(shape: Shape, lists: Lists, marks: Marks) {
  require is_linked(shape, lists, marks)
  claim shape.is_tree()
    and shape.has(root)
    and shape.string(root).is_empty()
    and not marks.is_term(root)
}

pub proof fn only_one_spells(shape: Shape, id: NodeId) {
  require shape.is_tree(), shape.has(id)
  claim every other: NodeId {
    if shape.has(other) and shape.string(other) == shape.string(id) { other == id }
  }
}

pub proof fn child_spells(shape: Shape, id: NodeId) {
  require shape.is_tree(), shape.has(id), id != root
  claim shape.has(shape.parent(id))
    and shape.string(id) == shape.string(shape.parent(id)) + [shape.letter(id)]
}

proof fn same_endings(large: Shape, small: Shape, leaf: NodeId) {
  require large.extends(small, leaf)
  claim every id: NodeId {
    every other: NodeId {
      if id != leaf {
        is_ending(small, id, other) == (is_ending(large, id, other) and other != leaf)
      }
    }
  }
}

pub proof fn new_leaf_is_loose(
  small: Shape,
  old_lists: Lists,
  old_marks: Marks,
  large: Shape,
  lists: Lists,
  marks: Marks,
  leaf: NodeId,
) {
  require is_linked(small, old_lists, old_marks), large.is_tree(), large.extends(small, leaf)
  require identical(lists, Lists {
    ..old_lists,
    chains: with_part(old_lists.chains, leaf, Chain { letter: large.letter(leaf) }),
  })

  require identical(marks.marks, with_part(old_marks.marks, leaf, Mark {}))
  claim is_loose(large, lists, marks, leaf)

  same_endings(large, small, leaf)
  prove lists.are_sound() by {
    unfold old_lists.are_sound()
    prove old_lists.first(leaf, 0) is none
    prove every id: NodeId { id == leaf or lists.chain(id) == old_lists.chain(id) }
    prove every owner: NodeId {
      every letter: u8 { lists.first(owner, letter) == old_lists.first(owner, letter) }
    }

    prove lists.are_doubly_linked()
    prove lists.skip_nothing()
  }

  prove is_linked_without(large, lists, leaf)
}

pub proof fn loose_leaf_can_go(
  large: Shape,
  small: Shape,
  lists: Lists,
  marks: Marks,
  leaf: NodeId,
) {
  require is_loose(large, lists, marks, leaf), small.is_tree(), large.extends(small, leaf)
  claim is_linked(small, lists, marks)

  same_endings(large, small, leaf)
  prove rules.fallbacks_are_right(small, lists, 1 << 32)
}

pub proof fn leaves_have_no_first_child(shape: Shape, id: NodeId) {
  require shape.is_tree(), shape.has(id), id != root
  claim shape.is_leaf(id) == (shape.branch(id).first_child is none)
}

// The node on the way to this one whose string has this size.
spec fn ancestor(shape: Shape, id: NodeId, size: Int) -> NodeId {
  decreases shape.depth(id)

  parent = shape.parent(id)
  if shape.depth(id) <= size or shape.depth(parent) >= shape.depth(id) {
    id
  } else {
    ancestor(shape, parent, size)
  }
}

proof fn beginnings_have_nodes(shape: Shape, id: NodeId, size: Int) {
  require shape.is_tree(), shape.has(id), 0 <= size <= shape.string(id).size
  decreases shape.depth(id)
  claim shape.has(ancestor(shape, id, size))
    and shape.string(ancestor(shape, id, size)) == shape.string(id)[..size]

  if size < shape.depth(id) { beginnings_have_nodes(shape, shape.parent(id), size) }
}

// If the way to a string is missing a letter, no node spells it.
pub proof fn dead_end(shape: Shape, at: NodeId, string: [u8], size: Int) {
  require shape.is_tree(), shape.has(at), 0 <= size < string.size
  require shape.string(at) == string[..size], not shape.has_child(at, string[size])
  claim every id: NodeId {
    if shape.has(id) { shape.string(id) != string }
  } by {
    if shape.has(id) and shape.string(id) == string {
      beginnings_have_nodes(shape, id, size + 1)
      next = ancestor(shape, id, size + 1)
      endings.node_facts(shape, next)
      prove shape.string(shape.parent(next)) == string[..size]
        and shape.letter(next) == string[size]
    }
  }
}

// A term that this node is on the way to.
spec fn term_below(shape: Shape, id: NodeId) -> NodeId {
  decreases (1 << 32) - shape.depth(id)

  child = shape.branch(id).first_child else return id
  if shape.depth(child) <= shape.depth(id) { id } else { term_below(shape, child) }
}

proof fn nodes_lead_to_terms(shape: Shape, marks: Marks, id: NodeId) {
  spec term = term_below(shape, id)

  require shape.is_tree(), is_tidy(shape, marks, none), shape.has(id), id != root
  decreases (1 << 32) - shape.depth(id)

  claim shape.has(term)
    and marks.is_term(term)
    and shape.string(id).is_prefix_of(shape.string(term))

  // First children lead down to a leaf, which is a term since the tree is tidy.
  leaves_have_no_first_child(shape, id)
  if shape.branch(id).first_child is some(child) { nodes_lead_to_terms(shape, marks, child) }
}

// It has no node that the other didn't have, with the same string.
pub spec fn has_only_lost_nodes(after: Shape, before: Shape) -> Bool {
  every id: NodeId {
    if after.has(id) { before.has(id) and after.string(id) == before.string(id) }
  }
}

pub proof fn just_the_needed_are_kept(before: Shape, after: Shape, marks: Marks) {
  require before.is_tree(),
    after.is_tree(),
    is_tidy(after, marks, none),
    has_only_lost_nodes(after, before)
  claim every id: NodeId {
    if before.has(id) and id != root { after.has(id) == is_needed(after, marks, before.string(id)) }
  } by {
    if after.has(id) {
      nodes_lead_to_terms(after, marks, id)
    } else {
      prove every term: NodeId {
        if after.has(term) { not before.string(id).is_prefix_of(after.string(term)) }
      } by {
        if before.string(id).is_prefix_of(after.string(term)) {
          beginnings_have_nodes(after, term, before.string(id).size)
        }
      }
    }
  }
}

// These are the nodes on the way to one, from the root to its parent.
pub spec fn is_way_to(shape: Shape, nodes: [NodeId], id: NodeId) -> Bool {
  shape.has(id)
    and (every at in 0..nodes.size { shape.has(nodes[at]) and shape.depth(nodes[at]) == at })
    and shape.depth(id) == nodes.size
    and (every at in 1..nodes.size { shape.parent(nodes[at]) == nodes[at - 1] })
    and (nodes.is_empty() or shape.parent(id) == nodes[nodes.size - 1])
}
