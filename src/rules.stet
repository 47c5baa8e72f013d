// The spec's rules about links, as they read on the mirror.
import ./mirror { Lists, Marks, Shape }
import ./node { NodeId, root }

pub spec fn ends_with(text: [u8], ending: [u8]) -> Bool {
  opaque
  ending.size <= text.size and text[text.size - ending.size..] == ending
}

// The first node's string ends with the second's.
pub spec fn ends(shape: Shape, id: NodeId, ending: NodeId) -> Bool {
  ends_with(shape.string(id), shape.string(ending))
}

// The node spells the longest ending of a text that any node does, which may be all of it.
pub spec fn is_longest_ending(shape: Shape, text: [u8], id: NodeId) -> Bool {
  shape.has(id) and ends_with(text, shape.string(id)) and every other: NodeId {
    if shape.has(other) and ends_with(text, shape.string(other)) {
      shape.depth(other) <= shape.depth(id)
    }
  }
}

// The second node spells an ending of the first, and not all of it.
pub spec fn is_ending(shape: Shape, id: NodeId, ending: NodeId) -> Bool {
  shape.has(ending) and shape.depth(ending) < shape.depth(id) and ends(shape, id, ending)
}

pub spec fn is_right_fallback(shape: Shape, id: NodeId, fallback: NodeId) -> Bool {
  is_ending(shape, id, fallback) and every other: NodeId {
    if is_ending(shape, id, other) { shape.depth(other) <= shape.depth(fallback) }
  }
}

// Every fallback link points to the longest valid ending, as far down the tree as this depth.
pub spec fn fallbacks_are_right(shape: Shape, lists: Lists, depth: Int) -> Bool {
  every id: NodeId {
    if shape.has(id) and id != root and shape.depth(id) <= depth {
      is_right_fallback(shape, id, lists.fallback(id))
    }
  }
}

// The link leads to the longest other term that the node ends with, and is only none if there's
// none.
pub spec fn is_right_shorter_term(shape: Shape, marks: Marks, id: NodeId, link: NodeId?) -> Bool {
  (if link is some(term) { is_ending(shape, id, term) and marks.is_term(term) } else { true })
    and every other: NodeId {
      if is_ending(shape, id, other) and marks.is_term(other) {
        link is some(term) and shape.depth(other) <= shape.depth(term)
      }
    }
}

pub spec fn shorter_terms_are_right(shape: Shape, marks: Marks) -> Bool {
  every id: NodeId {
    if shape.has(id) {
      is_right_shorter_term(shape, marks, id, marks.mark(id).shorter_term)
    }
  }
}

// All that a scan relies on.
pub spec fn is_machine(shape: Shape, lists: Lists, marks: Marks) -> Bool {
  shape.is_tree()
    and fallbacks_are_right(shape, lists, 1 << 32)
    and not marks.is_term(root)
    and shorter_terms_are_right(shape, marks)
}

pub spec fn has_term(shape: Shape, marks: Marks, term: [u8]) -> Bool {
  any id: NodeId {
    shape.has(id) and marks.is_term(id) and shape.string(id) == term
  }
}

pub spec data Occurrence { offset: Int, term: List<u8> }

pub spec fn Occurrence.end(self) -> Int { @offset + @term.size }

// By where they end, and then longest first. So none comes twice.
pub spec fn are_in_order(found: [Occurrence]) -> Bool {
  every later in 0..found.size {
    every at in 0..later {
      found[at].end() < found[later].end()
        or (found[at].end() == found[later].end() and found[at].offset < found[later].offset)
    }
  }
}

// These are exactly the occurrences that a search for each term at each offset would find.
pub spec fn is_search(shape: Shape, marks: Marks, script: [u8], found: [Occurrence]) -> Bool {
  opaque
  are_in_order(found)
    and (every each in found {
      has_term(shape, marks, each.term) and appears_at(script, each.term, each.offset)
    })
    and every id: NodeId {
      every offset in 0..script.size {
        if shape.has(id) and marks.is_term(id) and appears_at(script, shape.string(id), offset) {
          found.has(Occurrence { offset, term: shape.string(id) })
        }
      }
    }
}

// Each node but the root is in the list of its fallback's followers. A leaf that's coming or going
// may be `unlinked`.
pub spec fn reverse_links_are_right(shape: Shape, lists: Lists, unlinked: NodeId?) -> Bool {
  lists.are_sound() and every id: NodeId {
    lists.is_linked(id) == (shape.has(id) and id != root and id != unlinked)
      and (not shape.has(id) or lists.chain(id).letter == shape.letter(id))
  }
}

// The links are all right, in both directions.
pub spec fn is_linked(shape: Shape, lists: Lists, marks: Marks) -> Bool {
  opaque
  is_machine(shape, lists, marks) and reverse_links_are_right(shape, lists, none)
}

// No node is kept for nothing, except perhaps one that an edit has yet to deal with.
pub spec fn is_tidy(shape: Shape, marks: Marks, pending: NodeId?) -> Bool {
  every id: NodeId {
    if shape.is_leaf(id) and id != pending { marks.is_term(id) }
  }
}

// A term needs the node for each of its beginnings.
pub spec fn is_needed(shape: Shape, marks: Marks, string: [u8]) -> Bool {
  any id: NodeId {
    shape.has(id) and marks.is_term(id) and string.is_prefix_of(shape.string(id))
  }
}
