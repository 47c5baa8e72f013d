// Lemmas about the endings of strings, and of the nodes that spell them.
import ../mirror { Shape }
import ../node { NodeId, root }
import ../rules { ends, ends_with, is_ending, is_longest_ending }

pub proof fn ending_of_ending(text: [u8], long: [u8], short: [u8]) {
  require ends_with(text, long)
  claim ends_with(long, short) == (ends_with(text, short) and short.size <= long.size)
}

pub proof fn one_more_letter(text: [u8], letter: u8, ending: [u8], last: u8) {
  claim ends_with(text + [letter], ending + [last]) == (letter == last and ends_with(text, ending))
}

// What's true of any node by itself.
pub proof fn node_facts(shape: Shape, id: NodeId) {
  require shape.is_tree(), shape.has(id)
  claim shape.has(root) and shape.depth(root) == 0 and shape.depth(id) == shape.string(id).size
  claim ends(shape, id, id) and ends(shape, id, root)
  claim if id != root {
    shape.has(shape.parent(id)) and shape.depth(id) == shape.depth(shape.parent(id)) + 1
  }
}

// A text has one ending of each size, so its endings end with each other.
pub proof fn endings_nest(shape: Shape, text: [u8], long: NodeId) {
  require shape.is_tree(), shape.has(long), ends_with(text, shape.string(long))
  claim every short: NodeId {
    if shape.has(short) {
      (short == long or is_ending(shape, long, short))
        == (ends_with(text, shape.string(short)) and shape.depth(short) <= shape.depth(long))
    }
  } by {
    ending_of_ending(text, shape.string(long), shape.string(short))
  }
}

// The endings of a text and one more letter are the root, and the children of the text's endings.
pub proof fn endings_grow(shape: Shape, text: [u8], letter: u8) {
  require shape.is_tree()
  claim ends_with(text + [letter], shape.string(root))
  claim every id: NodeId {
    if shape.has(id) and id != root {
      ends_with(text + [letter], shape.string(id))
        == (shape.letter(id) == letter and ends_with(text, shape.string(shape.parent(id))))
    }
  }
}

pub proof fn all_node_facts(shape: Shape) {
  require shape.is_tree()
  claim shape.has(root) and shape.depth(root) == 0
  claim every id: NodeId {
    if shape.has(id) {
      ends(shape, id, id) and ends(shape, id, root) and shape.depth(id) == shape.string(id).size
    }
  }

  claim every id: NodeId {
    if shape.has(id) and id != root {
      shape.has(shape.parent(id)) and shape.depth(id) == shape.depth(shape.parent(id)) + 1
    }
  }
}

// The longest ending of a text leads to the same node, by one more letter, as the text does.
pub proof fn longest_ending_grows(shape: Shape, text: [u8], from: NodeId, letter: u8, to: NodeId) {
  require shape.is_tree(), is_longest_ending(shape, text, from)
  require is_longest_ending(shape, shape.string(from) + [letter], to)
  claim is_longest_ending(shape, text + [letter], to)
}
