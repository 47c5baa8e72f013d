// Which fallback links change when a leaf comes or goes.
import ../mirror { Lists, Marks, Shape }
import ../node { NodeId, root }
import ../rules {
  fallbacks_are_right, is_ending, is_linked, is_longest_ending, is_right_fallback,
  is_right_shorter_term,
}
import ./endings
import ./reach { Route, is_linked_without }

// The leaf is in the tree, and every other node's links are as if it weren't.
pub spec fn is_loose(shape: Shape, lists: Lists, marks: Marks, leaf: NodeId) -> Bool {
  opaque
  shape.is_leaf(leaf)
    and is_linked_without(shape, lists, leaf)
    and not marks.is_term(leaf)
    and not marks.is_term(root)
    and every id: NodeId {
      if shape.has(id) and id != leaf {
        is_right_shorter_term(shape, marks, id, marks.mark(id).shorter_term)
      }
    }
}

// The leaf is a longer ending of this node than its fallback is.
pub spec fn should_move(shape: Shape, lists: Lists, leaf: NodeId, id: NodeId) -> Bool {
  lists.is_linked(id)
    and is_ending(shape, id, leaf)
    and shape.depth(lists.fallback(id)) < shape.depth(leaf)
}

pub proof fn loose_facts(shape: Shape, lists: Lists, marks: Marks, leaf: NodeId) {
  spec parent = shape.parent(leaf)

  require is_loose(shape, lists, marks, leaf)

  claim shape.is_tree() and lists.are_sound() and shape.is_leaf(leaf) and not lists.is_linked(leaf)
  claim is_linked_without(shape, lists, leaf)
    and shape.has(parent)
    and (parent == root or lists.is_linked(parent))
  claim fallbacks_are_right(shape, lists, shape.depth(parent))
}

// A node's endings, other than the root, are the children of its parent's.
proof fn endings_by_parents(shape: Shape, id: NodeId) {
  require shape.is_tree(), shape.has(id), id != root
  claim is_ending(shape, id, root)
  claim every other: NodeId {
    if shape.has(other) and other != root {
      is_ending(shape, id, other)
        == (shape.letter(other) == shape.letter(id)
          and is_ending(shape, shape.parent(id), shape.parent(other)))
    }
  }
}

// A node's fallback is one step from its parent's.
proof fn fallback_by_parent(shape: Shape, id: NodeId, parents_fallback: NodeId, fallback: NodeId) {
  require shape.is_tree(), shape.has(id), id != root
  require if shape.parent(id) == root {
    fallback == root
  } else {
    is_right_fallback(shape, shape.parent(id), parents_fallback)
      and is_longest_ending(shape, shape.string(parents_fallback) + [shape.letter(id)], fallback)
  }

  claim is_right_fallback(shape, id, fallback)

  endings.all_node_facts(shape)
  endings_by_parents(shape, id)
  if shape.parent(id) != root {
    endings.endings_nest(shape, shape.string(shape.parent(id)), parents_fallback)
    endings.endings_grow(shape, shape.string(parents_fallback), shape.letter(id))
  }
}

pub proof fn fallbacks_by_parent(shape: Shape) {
  require shape.is_tree()
  claim every id: NodeId {
    if shape.is_child(id, root) { is_right_fallback(shape, id, root) }
  } by {
    fallback_by_parent(shape, id, root, root)
  }

  claim every id: NodeId {
    every above: NodeId {
      every fallback: NodeId {
        if shape.has(id)
            and id != root
            and shape.parent(id) != root
            and is_right_fallback(shape, shape.parent(id), above)
            and is_longest_ending(shape, shape.string(above) + [shape.letter(id)], fallback) {
          is_right_fallback(shape, id, fallback)
        }
      }
    }
  }
}

// The search from the leaf's parent stops at the nodes that have a child by the same letter.
pub spec fn route_for(shape: Shape, lists: Lists, leaf: NodeId) -> Route {
  Route {
    shape,
    lists,
    unlinked: leaf,
    top: shape.parent(leaf),
    stops: parents_by(shape, shape.letter(leaf)),
  }
}

pub spec fn parents_by(shape: Shape, letter: u8) -> SpecSet<NodeId> {
  opaque

  claim every id: NodeId {
    result.has(id) == (shape.has(id) and shape.has_child(id, letter))
  }

  SpecSet.of(shape.branches.keys()).filter(id => shape.has_child(id, letter))
}

proof fn moves_if_parent_is_reached(shape: Shape, lists: Lists, leaf: NodeId, id: NodeId) {
  spec route = route_for(shape, lists, leaf)

  require is_linked_without(shape, lists, leaf), shape.is_leaf(leaf), shape.parent(leaf) != root
  require shape.has(id), id != root, shape.letter(id) == shape.letter(leaf)

  claim should_move(shape, lists, leaf, id) == route.reaches(shape.parent(id))

  unfold is_linked_without(shape, lists, leaf)
  unfold route.reaches(shape.parent(id))
  endings.all_node_facts(shape)
  endings_by_parents(shape, id)
  if id != leaf and is_ending(shape, id, leaf) {
    fallback = lists.fallback(id)
    endings.endings_nest(shape, shape.string(id), fallback)
    if shape.depth(fallback) >= shape.depth(leaf) {
      endings_by_parents(shape, fallback)
    } else {
      prove every other: NodeId {
        if shape.has(other)
            and other != root
            and shape.letter(other) == shape.letter(id)
            and is_ending(shape, shape.parent(id), shape.parent(other)) {
          is_ending(shape, id, other)
            and shape.depth(shape.parent(other)) <= shape.depth(shape.parent(leaf))
        }
      }
    }
  }
}

pub proof fn children_of_the_reached_move(shape: Shape, lists: Lists, leaf: NodeId) {
  require is_linked_without(shape, lists, leaf), shape.is_leaf(leaf), shape.parent(leaf) != root
  claim every id: NodeId {
    should_move(shape, lists, leaf, id)
      == (shape.has(id)
        and id != root
        and shape.letter(id) == shape.letter(leaf)
        and route_for(shape, lists, leaf).reaches(shape.parent(id)))
  } by {
    if shape.has(id) and id != root {
      if shape.letter(id) == shape.letter(leaf) {
        moves_if_parent_is_reached(shape, lists, leaf, id)
      }
    }
  }
}

// For a leaf of one letter, they're the root's followers with that letter.
pub proof fn followers_of_the_root_move(shape: Shape, lists: Lists, leaf: NodeId) {
  require is_linked_without(shape, lists, leaf), shape.is_leaf(leaf), shape.parent(leaf) == root
  claim every id: NodeId {
    should_move(shape, lists, leaf, id) == lists.is_in(id, root, shape.letter(leaf))
  } by {
    endings.all_node_facts(shape)
    if lists.is_linked(id) {
      endings_by_parents(shape, id)
      if shape.parent(id) == root and shape.letter(id) == shape.letter(leaf) {
        one_child_by_letter(shape, id, leaf)
      }
    }
  }
}

proof fn one_child_by_letter(shape: Shape, a: NodeId, b: NodeId) {
  require shape.is_tree(),
    shape.has(a),
    a != root,
    shape.is_child(b, shape.parent(a)),
    shape.letter(a) == shape.letter(b)
  claim a == b
}

pub proof fn only_child_by_letter(shape: Shape, child: NodeId) {
  require shape.is_tree(), shape.has(child), child != root
  claim every id: NodeId {
    if shape.is_child(id, shape.parent(child)) and shape.letter(id) == shape.letter(child) {
      id == child
    }
  }
}

// The same nodes are linked, and those in `moved` now fall back to `to`.
pub spec fn are_redirected(after: Lists, before: Lists, moved: [NodeId], to: NodeId) -> Bool {
  after.are_sound() and every id: NodeId {
    after.is_linked(id) == before.is_linked(id)
      and after.chain(id).letter == before.chain(id).letter
      and after.fallback(id) == if moved.has(id) { to } else { before.fallback(id) }
  }
}

pub proof fn linking_in(
  shape: Shape,
  before: Lists,
  joined: Lists,
  after: Lists,
  old_marks: Marks,
  marks: Marks,
  leaf: NodeId,
  fallback: NodeId,
  moved: [NodeId],
) {
  require is_loose(shape, before, old_marks, leaf), is_right_fallback(shape, leaf, fallback)
  require every id: NodeId { moved.has(id) == should_move(shape, before, leaf, id) }
  require joined.has_moved(before, leaf, fallback), are_redirected(after, joined, moved, leaf)
  require marks.has_same_terms(old_marks),
    every id: NodeId { id == leaf or marks.mark(id) == old_marks.mark(id) }
  require marks.mark(leaf).shorter_term == old_marks.longest_term(fallback)
  claim is_linked(shape, after, marks)

  prove fallbacks_are_right(shape, after, 1 << 32)
  prove is_right_shorter_term(shape, marks, leaf, marks.mark(leaf).shorter_term) by {
    endings.endings_nest(shape, shape.string(leaf), fallback)
  }
}

pub proof fn linking_out(
  shape: Shape,
  before: Lists,
  emptied: Lists,
  after: Lists,
  marks: Marks,
  leaf: NodeId,
  moved: [NodeId],
) {
  require is_linked(shape, before, marks), shape.is_leaf(leaf), not marks.is_term(leaf)
  require every id: NodeId { moved.has(id) == before.is_in(id, leaf, 0) }
  require are_redirected(emptied, before, moved, before.fallback(leaf))
  require after.are_sound(), after.has_moved(emptied, leaf, none)
  claim is_loose(shape, after, marks, leaf)

  prove every id: NodeId {
    if after.is_linked(id) {
      is_ending(shape, id, after.fallback(id))
        and after.fallback(id) != leaf
        and every other: NodeId {
          if is_ending(shape, id, other) and other != leaf {
            shape.depth(other) <= shape.depth(after.fallback(id))
          }
        }
    }
  } by {
    if moved.has(id) { endings.endings_nest(shape, shape.string(id), leaf) }
  }
}
