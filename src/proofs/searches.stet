// Lemmas for a scan. After each byte, it reports the terms that end there, from the longest down.
import ../mirror { Marks, Shape }
import ../node { NodeId, root }
import ../rules {
  Occurrence, are_in_order, ends_with, has_term, is_longest_ending, is_search,
  shorter_terms_are_right,
}
import ./endings

pub spec fn last_bytes(script: [u8], size: Int) -> Occurrence {
  Occurrence {
    offset: script.size - size,
    term: if 0 <= size <= script.size { script[script.size - size..] } else { [] },
  }
}

// Like `is_search`, but without the terms that end at the last byte and are shorter than `size`.
pub spec fn is_search_down_to(
  shape: Shape,
  marks: Marks,
  script: [u8],
  found: [Occurrence],
  size: Int,
) -> Bool {
  opaque
  are_in_order(found)
    and (every each in found {
      has_term(shape, marks, each.term)
        and appears_at(script, each.term, each.offset)
        and (each.end() < script.size or each.term.size >= size)
    })
    and every id: NodeId {
      every offset in 0..script.size {
        if shape.has(id)
            and marks.is_term(id)
            and appears_at(script, shape.string(id), offset)
            and (offset + shape.depth(id) < script.size or shape.depth(id) >= size) {
          found.has(Occurrence { offset, term: shape.string(id) })
        }
      }
    }
}

pub proof fn empty_script(shape: Shape, marks: Marks) {
  require shape.is_tree()
  claim is_search(shape, marks, [], []) and is_longest_ending(shape, [], root)

  endings.all_node_facts(shape)
}

proof fn only_the_root_is_empty(shape: Shape) {
  require shape.is_tree()
  claim every id: NodeId {
    if shape.has(id) {
      shape.string(id).size == shape.depth(id) and (id == root or shape.depth(id) > 0)
    }
  }

  endings.all_node_facts(shape)
}

pub proof fn next_byte(shape: Shape, marks: Marks, script: [u8], found: [Occurrence], byte: u8) {
  require shape.is_tree(), not marks.is_term(root), is_search(shape, marks, script, found)
  claim is_search_down_to(shape, marks, script + [byte], found, 1 << 32)

  only_the_root_is_empty(shape)
  unfold is_search(shape, marks, script, found)
  prove every id: NodeId {
    every offset in 0..=script.size {
      if appears_at(script + [byte], shape.string(id), offset)
          and offset + shape.string(id).size <= script.size {
        appears_at(script, shape.string(id), offset)
      }
    }
  }
}

proof fn appears_last(script: [u8], term: [u8]) {
  claim ends_with(script, term) == appears_at(script, term, script.size - term.size)
}

// No term that ends the script has a size from `low` up to `high`.
spec fn has_gap(shape: Shape, marks: Marks, script: [u8], low: Int, high: Int) -> Bool {
  every id: NodeId {
    if shape.has(id) and marks.is_term(id) and ends_with(script, shape.string(id)) {
      not (low <= shape.depth(id) < high)
    }
  }
}

proof fn skip_gap(
  shape: Shape,
  marks: Marks,
  script: [u8],
  found: [Occurrence],
  low: Int,
  high: Int,
) {
  require shape.is_tree(), is_search_down_to(shape, marks, script, found, high)
  require low <= high, has_gap(shape, marks, script, low, high)
  claim is_search_down_to(shape, marks, script, found, low)

  only_the_root_is_empty(shape)
  unfold is_search_down_to(shape, marks, script, found, high)
  prove every id: NodeId {
    ends_with(script, shape.string(id))
      == appears_at(script, shape.string(id), script.size - shape.string(id).size)
  } by {
    appears_last(script, shape.string(id))
  }
}

// Passing a node that ends the script: it's reported if it's a term.
spec fn after_node(
  shape: Shape,
  marks: Marks,
  script: [u8],
  found: [Occurrence],
  id: NodeId,
) -> Bool {
  if marks.is_term(id) {
    is_search_down_to(
      shape,
      marks,
      script,
      found + [last_bytes(script, shape.depth(id))],
      shape.depth(id),
    )
  } else {
    is_search_down_to(shape, marks, script, found, shape.depth(id))
  }
}

proof fn pass_node(shape: Shape, marks: Marks, script: [u8], found: [Occurrence], id: NodeId) {
  require shape.is_tree(), shape.has(id), ends_with(script, shape.string(id))
  require is_search_down_to(shape, marks, script, found, shape.depth(id) + 1)
  claim after_node(shape, marks, script, found, id)

  only_the_root_is_empty(shape)
  endings.endings_nest(shape, script, id)
  if marks.is_term(id) {
    new = last_bytes(script, shape.depth(id))
    appears_last(script, shape.string(id))
    prove new == Occurrence { offset: script.size - shape.depth(id), term: shape.string(id) }
    prove has_term(shape, marks, new.term)
    unfold is_search_down_to(shape, marks, script, found, shape.depth(id) + 1)
    prove are_in_order(found + [new])
    prove every other: NodeId {
      if shape.has(other)
          and shape.depth(other) == shape.depth(id)
          and appears_at(script, shape.string(other), new.offset) {
        other == id
      }
    } by {
      appears_last(script, shape.string(other))
    }
  } else {
    skip_gap(shape, marks, script, found, shape.depth(id), shape.depth(id) + 1)
  }
}

pub proof fn longest_first(
  shape: Shape,
  marks: Marks,
  script: [u8],
  found: [Occurrence],
  id: NodeId,
) {
  require shape.is_tree(), is_longest_ending(shape, script, id)
  require is_search_down_to(shape, marks, script, found, 1 << 32)
  claim after_node(shape, marks, script, found, id)

  skip_gap(shape, marks, script, found, shape.depth(id) + 1, 1 << 32)
  pass_node(shape, marks, script, found, id)
}

// A node's link to a shorter term skips nothing, and if it has none then the search is complete.
pub proof fn shorter_next(
  shape: Shape,
  marks: Marks,
  script: [u8],
  found: [Occurrence],
  id: NodeId,
) {
  require shape.is_tree(), shorter_terms_are_right(shape, marks), shape.has(id)
  require ends_with(script, shape.string(id)),
    is_search_down_to(shape, marks, script, found, shape.depth(id))
  claim if marks.mark(id).shorter_term is some(next) {
    marks.is_term(next)
      and ends_with(script, shape.string(next))
      and after_node(shape, marks, script, found, next)
  } else {
    is_search(shape, marks, script, found)
  }

  endings.endings_nest(shape, script, id)
  if marks.mark(id).shorter_term is some(next) {
    skip_gap(shape, marks, script, found, shape.depth(next) + 1, shape.depth(id))
    pass_node(shape, marks, script, found, next)
  } else {
    skip_gap(shape, marks, script, found, 0, shape.depth(id))
    unfold is_search_down_to(shape, marks, script, found, 0)
  }
}

pub proof fn search_finds_just_terms(
  shape: Shape,
  marks: Marks,
  script: [u8],
  found: [Occurrence],
) {
  require shape.is_tree(), not marks.is_term(root), is_search(shape, marks, script, found)
  claim every term: List<u8> {
    every offset: Int {
      found.has(Occurrence { offset, term })
        == (has_term(shape, marks, term) and appears_at(script, term, offset))
    }
  }

  only_the_root_is_empty(shape)
  unfold is_search(shape, marks, script, found)
}
