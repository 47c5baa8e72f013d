// How the glossary's terms and the tree's nodes go together.
import ../mirror { Chain, Lists, Mark, Marks, Shape, with_part }
import ../node { NodeId, root }
import ../rules {
  has_term, is_ending, is_linked, is_right_shorter_term, is_tidy, reverse_links_are_right,
}
import ./endings
import ./reach { is_linked_without }
import ./repairs { is_loose }

// The same nodes are terms, and they spell the same strings.
pub spec fn has_same_terms(shape: Shape, marks: Marks, old_shape: Shape, old_marks: Marks) -> Bool {
  every id: NodeId {
    is_term = shape.has(id) and marks.is_term(id)
    is_term == (old_shape.has(id) and old_marks.is_term(id))
      and (not is_term or shape.string(id) == old_shape.string(id))
  }
}

pub proof fn linked_facts(shape: Shape, lists: Lists, marks: Marks) {
  require is_linked(shape, lists, marks)
  claim shape.is_tree()
    and shape.has(root)
    and shape.string(root).is_empty()
    and not marks.is_term(root)
}

pub proof fn only_one_spells(shape: Shape, id: NodeId) {
  require shape.is_tree(), shape.has(id)
  claim every other: NodeId {
    if shape.has(other) and shape.string(other) == shape.string(id) { other == id }
  }
}

pub proof fn child_spells(shape: Shape, id: NodeId) {
  require shape.is_tree(), shape.has(id), id != root
  claim shape.has(shape.parent(id))
    and shape.string(id) == shape.string(shape.parent(id)) + [shape.letter(id)]
}

proof fn same_endings(large: Shape, small: Shape, leaf: NodeId) {
  require large.extends(small, leaf)
  claim every id: NodeId {
    every other: NodeId {
      if id != leaf {
        is_ending(small, id, other) == (is_ending(large, id, other) and other != leaf)
      }
    }
  }
}

pub proof fn new_leaf_is_loose(
  small: Shape,
  old_lists: Lists,
  old_marks: Marks,
  large: Shape,
  lists: Lists,
  marks: Marks,
  leaf: NodeId,
) {
  require is_linked(small, old_lists, old_marks), large.is_tree(), large.extends(small, leaf)
  require identical(lists, Lists {
    ..old_lists,
    chains: with_part(old_lists.chains, leaf, Chain { letter: large.letter(leaf) }),
  })

  require identical(marks.marks, with_part(old_marks.marks, leaf, Mark {}))
  claim is_loose(large, lists, marks, leaf)

  unfold is_linked(small, old_lists, old_marks)
  same_endings(large, small, leaf)
  prove lists.are_sound() by {
    unfold old_lists.are_sound()
    prove old_lists.first(leaf, 0) is none
    prove every id: NodeId { id == leaf or lists.chain(id) == old_lists.chain(id) }
    prove every owner: NodeId {
      every letter: u8 { lists.first(owner, letter) == old_lists.first(owner, letter) }
    }

    prove lists.are_doubly_linked()
    prove lists.skip_nothing()
  }

  prove is_linked_without(large, lists, leaf)
}

pub proof fn loose_leaf_can_go(
  large: Shape,
  small: Shape,
  lists: Lists,
  marks: Marks,
  leaf: NodeId,
) {
  require is_loose(large, lists, marks, leaf), small.is_tree(), large.extends(small, leaf)
  claim is_linked(small, lists, marks)

  unfold is_loose(large, lists, marks, leaf)
  unfold is_linked_without(large, lists, leaf)
  same_endings(large, small, leaf)
  prove rules.fallbacks_are_right(small, lists, 1 << 32)
  prove rules.shorter_terms_are_right(small, marks)
  prove reverse_links_are_right(small, lists, none)
}
