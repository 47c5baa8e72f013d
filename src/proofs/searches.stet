// Lemmas for a scan. After each byte, it reports the terms that end there, from the longest down.
import ../mirror { Marks, Shape }
import ../node { NodeId, root }
import ../rules {
  Occurrence, are_in_order, ends_with, has_term, is_longest_ending, is_search,
  shorter_terms_are_right,
}
import ./endings

pub spec fn last_bytes(script: [u8], size: Int) -> Occurrence {
  Occurrence {
    offset: script.size - size,
    term: if 0 <= size <= script.size { script[script.size - size..] } else { [] },
  }
}

// Like `is_search`, but without the terms that end at the last byte and are shorter than `size`.
pub spec fn is_search_down_to(
  shape: Shape,
  marks: Marks,
  script: [u8],
  found: [Occurrence],
  size: Int,
) -> Bool {
  opaque
  are_in_order(found)
    and (every each in found {
      has_term(shape, marks, each.term)
        and appears_at(script, each.term, each.offset)
        and (each.end() < script.size or each.term.size >= size)
    })
    and every id: NodeId {
      every offset in 0..script.size {
        if shape.has(id)
            and marks.is_term(id)
            and appears_at(script, shape.string(id), offset)
            and (offset + shape.depth(id) < script.size or shape.depth(id) >= size) {
          found.has(Occurrence { offset, term: shape.string(id) })
        }
      }
    }
}

pub proof fn empty_script(shape: Shape, marks: Marks) {
  require shape.is_tree()
  claim is_search(shape, marks, [], []) and is_longest_ending(shape, [], root)
}

pub proof fn next_byte(shape: Shape, marks: Marks, script: [u8], found: [Occurrence], byte: u8) {
  require shape.is_tree(), not marks.is_term(root), is_search(shape, marks, script, found)
  claim is_search_down_to(shape, marks, script + [byte], found, 1 << 32)
}

// Passing a node that ends the script: it's reported if it's a term.
spec fn after_node(
  shape: Shape,
  marks: Marks,
  script: [u8],
  found: [Occurrence],
  id: NodeId,
) -> Bool {
  if marks.is_term(id) {
    is_search_down_to(
      shape,
      marks,
      script,
      found + [last_bytes(script, shape.depth(id))],
      shape.depth(id),
    )
  } else {
    is_search_down_to(shape, marks, script, found, shape.depth(id))
  }
}

proof fn pass_node(shape: Shape, marks: Marks, script: [u8], found: [Occurrence], id: NodeId) {
  require shape.is_tree(), shape.has(id), ends_with(script, shape.string(id))
  require is_search_down_to(shape, marks, script, found, shape.depth(id) + 1)
  claim after_node(shape, marks, script, found, id)
}

pub proof fn longest_first(
  shape: Shape,
  marks: Marks,
  script: [u8],
  found: [Occurrence],
  id: NodeId,
) {
  require shape.is_tree(), is_longest_ending(shape, script, id)
  require is_search_down_to(shape, marks, script, found, 1 << 32)
  claim after_node(shape, marks, script, found, id)

  pass_node(shape, marks, script, found, id)
}

// A node's link to a shorter term skips nothing, and if it has none then the search is complete.
pub proof fn shorter_next(
  shape: Shape,
  marks: Marks,
  script: [u8],
  found: [Occurrence],
  id: NodeId,
) {
  require shape.is_tree(), shorter_terms_are_right(shape, marks), shape.has(id)
  require ends_with(script, shape.string(id)),
    is_search_down_to(shape, marks, script, found, shape.depth(id))
  claim if marks.mark(id).shorter_term is some(next) {
    marks.is_term(next)
      and ends_with(script, shape.string(next))
      and after_node(shape, marks, script, found, next)
  } else {
    is_search(shape, marks, script, found)
  }

  endings.endings_nest(shape, script, id)
}

pub proof fn search_finds_just_terms(
  shape: Shape,
  marks: Marks,
  script: [u8],
  found: [Occurrence],
) {
  require shape.is_tree(), not marks.is_term(root), is_search(shape, marks, script, found)
  claim every term: List<u8> {
    every offset: Int {
      found.has(Occurrence { offset, term })
        == (has_term(shape, marks, term) and appears_at(script, term, offset))
    }
  }
}
