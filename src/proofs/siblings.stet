// Why adding or removing a child keeps the search tree of its siblings in order.
part of tree

// What hangs from a hook.
spec fn link_at(shape: Shape, hook: Hook) -> NodeId? {
  match hook {
    :first_child(owner) => shape.branch(owner).first_child
    :zero_sibling(owner) => shape.branch(owner).zero_sibling
    :one_sibling(owner) => shape.branch(owner).one_sibling
  }
}

// The level of whatever hangs from a hook.
spec fn level_at(shape: Shape, hook: Hook) -> Int {
  match hook {
    :first_child(_) => 0
    :zero_sibling(owner) | :one_sibling(owner) => shape.level(owner) + 1
  }
}

// The search for a letter among a node's children passes this hook.
spec fn is_on_path(shape: Shape, hook: Hook, parent: NodeId, letter: u8) -> Bool {
  match hook {
    :first_child(owner) => owner == parent
    :zero_sibling(owner) | :one_sibling(owner) => shape.is_child(owner, parent)
      and share_path(shape.letter(owner), letter, shape.level(owner))
      and goes_to_zero(letter, shape.level(owner)) == (hook is :zero_sibling(_))
  }
}

spec fn hangs_from(shape: Shape, id: NodeId, hook: Hook) -> Bool {
  shape.has(id)
    and id != root
    and link_at(shape, hook) == id
    and level_at(shape, hook) == shape.level(id)
    and is_on_path(shape, hook, shape.parent(id), shape.letter(id))
}

// It's the other child itself, or one that the search for it passes that one to reach.
spec fn is_below(shape: Shape, id: NodeId, above: NodeId) -> Bool {
  shape.is_child(id, shape.parent(above))
    and (id == above or shape.level(id) > shape.level(above))
    and share_path(shape.letter(id), shape.letter(above), shape.level(above))
}

spec fn has_no_siblings(shape: Shape, id: NodeId) -> Bool {
  shape.sibling(id, true) is none and shape.sibling(id, false) is none
}

// A node's branch, once something else hangs from a hook.
spec fn rehung(branch: Branch, id: NodeId, hook: Hook, link: NodeId?) -> Branch {
  Branch {
    ..branch,
    first_child: if hook == :first_child(id) { link } else { branch.first_child },
    zero_sibling: if hook == :zero_sibling(id) { link } else { branch.zero_sibling },
    one_sibling: if hook == :one_sibling(id) { link } else { branch.one_sibling },
  }
}

spec fn with_siblings_of(branch: Branch, other: Branch) -> Branch {
  Branch { ..branch, zero_sibling: other.zero_sibling, one_sibling: other.one_sibling }
}

spec fn is_rehung(after: Shape, before: Shape, hook: Hook, link: NodeId?) -> Bool {
  every id: NodeId {
    after.has(id) == before.has(id)
      and after.branch(id) == rehung(before.branch(id), id, hook, link)
  }
}

spec fn has_only_rehung(after: Arena, before: Arena) -> Bool {
  identical(after.header, before.header)
    and identical(after.places, before.places)
    and identical(after.lists(), before.lists())
    and identical(after.marks, before.marks)
}

spec fn place_at(shape: Shape, hook: Hook, parent: NodeId, letter: u8) -> Place {
  string = shape.string(parent)
  Place {
    string: if string.size < 1 << 32 { string + [letter] } else { [] },
    parent,
    level: u8(min(level_at(shape, hook), max_levels)),
  }
}

proof fn one_level_down(shape: Shape, id: NodeId) {
  require shape.is_tree(), shape.has(id), id != root
  claim if shape.sibling(id, true) is some(next) {
    hangs_from(shape, next, :zero_sibling(id)) and is_below(shape, next, id) and next != id
  }

  claim if shape.sibling(id, false) is some(next) {
    hangs_from(shape, next, :one_sibling(id)) and is_below(shape, next, id) and next != id
  }
}

proof fn adding_keeps_tree(
  before: Shape,
  after: Shape,
  hook: Hook,
  parent: NodeId,
  letter: u8,
  new: NodeId,
) {
  require before.is_tree(),
    before.has(parent),
    not before.has_child(parent, letter),
    not before.has(new)
  require is_on_path(before, hook, parent, letter),
    link_at(before, hook) is none,
    level_at(before, hook) < max_levels
  require after.has(new), after.letter(new) == letter, after.depth(new) == before.depth(parent) + 1
  require after.branch(new).first_child is none, has_no_siblings(after, new)
  require after.place(new) == place_at(before, hook, parent, letter)
  require every id: NodeId {
    if id != new {
      after.has(id) == before.has(id)
        and after.place(id) == before.place(id)
        and after.branch(id) == rehung(before.branch(id), id, hook, new)
    }
  }

  claim after.is_tree() and after.extends(before, new)

  prove after.string(new) == before.string(parent) + [letter]
  prove every id: NodeId {
    if before.has(id) { before.string(id) != after.string(new) }
  }

  prove after.spells_strings()
  prove after.siblings_are_in_order()
  prove after.siblings_are_linked()
}

// `last` takes the place of `leaving`, unless they're the same node.
proof fn removing_keeps_tree(
  before: Shape,
  after: Shape,
  hook: Hook,
  leaving: NodeId,
  last_hook: Hook,
  last: NodeId,
) {
  require before.is_tree(),
    hangs_from(before, leaving, hook),
    before.branch(leaving).first_child is none
  require hangs_from(before, last, last_hook),
    is_below(before, last, leaving),
    has_no_siblings(before, last)
  require not after.has(leaving)
  require every id: NodeId {
    if id != leaving and id != last {
      after.has(id) == before.has(id)
        and after.place(id) == before.place(id)
        and after.branch(id)
          == rehung(rehung(before.branch(id), id, hook, last), id, last_hook, none)
    }
  }

  require if last != leaving {
    replaced = rehung(before.branch(leaving), leaving, last_hook, none)
    after.has(last)
      and after.place(last) == Place { ..before.place(last), level: before.place(leaving).level }
      and after.branch(last) == with_siblings_of(before.branch(last), replaced)
  }

  claim after.is_tree() and before.extends(after, leaving)
  claim every id: NodeId {
    if before.is_child(id, before.parent(leaving)) and before.letter(id) == before.letter(leaving) {
      id == leaving
    }
  }

  prove before.extends(after, leaving)
  prove after.spells_strings()
  prove after.siblings_are_in_order()
  prove after.siblings_are_linked()
}
