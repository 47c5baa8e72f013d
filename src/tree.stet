// The letter tree: which node is whose child.
//
// A node's children form a digital search tree. To find a letter, start at the first child, and go
// to the zero or the one sibling by each bit of the letter in turn. So a node has a fixed size, and
// a child is found in at most nine reads, however many there are.
part proofs/siblings

import ./arena { Arena }
import ./mirror { Branch, Chain, Mark, Place, Shape, with_part, goes_to_zero, share_path }
import ./node { Node, NodeId, root }
import ./page { Damaged }

// A node as it was when it was read.
pub data Entry { id: NodeId, node: Node }

// The link that a child hangs from.
type Hook = first_child(NodeId) | zero_sibling(NodeId) | one_sibling(NodeId)

const max_levels = 9  // Eight bits tell any two letters apart.

pub inline fn entry(edit arena: Arena, id: NodeId) -> Entry { Entry { id, node: arena.get(id) } }

fn tangled(parent: NodeId) -> Damaged {
  Damaged { problem: "the children of node {parent} are tangled" }
}

// The entry is up to date.
pub spec fn is_current(arena: Arena, entry: Entry) -> Bool { arena.holds(entry.id, entry.node) }

// `found` is the node's child for a letter, and is only none if it has no such child.
pub spec fn is_lookup(arena: Arena, parent: NodeId, letter: u8, found: Entry?) -> Bool {
  if found is some(child) {
    is_current(arena, child)
      and arena.shape().is_child(child.id, parent)
      and child.node.letter == letter
  } else {
    not arena.shape().has_child(parent, letter)
  }
}

// Returns the hook where the child with this letter belongs, and the child if it's there.
inline fn locate(edit arena: Arena, parent: Entry, letter: u8) -> (Hook, Entry?) {
  spec shape = (old arena).shape()
  spec given = shape.is_tree() and is_current(old arena, parent)
  claim arena.has_only_read(old arena)
  claim if succeeds and arena.reads_agree and given {
    is_on_path(shape, result.0, parent.id, letter)
      and level_at(shape, result.0) < max_levels
      and link_at(shape, result.0) == result.1?.id
      and is_lookup(arena, parent.id, letter, result.1)
  }

  var hook = Hook.first_child(parent.id), next = parent.node.first_child, bits = letter
  for level in 0..max_levels {
    invariant arena.has_only_read(old arena) and bits == mirror.shifted(letter, level)
    invariant if arena.reads_agree and given {
      is_on_path(shape, hook, parent.id, letter)
        and level_at(shape, hook) == level
        and link_at(shape, hook) == next
        and every id: NodeId {
          if shape.is_child(id, parent.id) and shape.letter(id) == letter {
            shape.level(id) >= level
          }
        }
    }

    id = next else return (hook, none)
    found = entry(edit arena, id)
    if found.node.letter == letter { return (hook, found) }

    is_zero = (bits & 1) == 0
    hook = if is_zero { :zero_sibling(id) } else { :one_sibling(id) }
    next = if is_zero { found.node.zero_sibling } else { found.node.one_sibling }
    bits >>= 1
  }

  fail tangled(parent.id)
}

pub inline fn child(edit arena: Arena, parent: Entry, letter: u8) -> Entry? {
  claim arena.has_only_read(old arena)
  claim if succeeds
      and arena.reads_agree
      and arena.shape().is_tree()
      and is_current(arena, parent) {
    is_lookup(arena, parent.id, letter, result)
  }

  locate(edit arena, parent, letter).1
}

fn hang(edit arena: Arena, hook: Hook, id: NodeId?) {
  claim if arena.reads_agree { old arena.reads_agree }
  claim if succeeds and arena.reads_agree {
    has_only_rehung(arena, old arena) and is_rehung(arena.shape(), (old arena).shape(), hook, id)
  }

  match hook {
    :first_child(owner) => arena.update(owner, (edit node) => node.first_child = id)
    :zero_sibling(owner) => arena.update(owner, (edit node) => node.zero_sibling = id)
    :one_sibling(owner) => arena.update(owner, (edit node) => node.one_sibling = id)
  }
}

// Gives a node a child for a letter that it has none for.
pub fn add_child(edit arena: Arena, parent: Entry, letter: u8) -> NodeId {
  spec before = (old arena).shape()
  spec given = (old arena).is_tree() and is_current(old arena, parent)
  claim if arena.reads_agree { old arena.reads_agree }
  claim if succeeds and arena.reads_agree and given {
    arena.is_tree()
      and arena.shape().extends(before, result)
      and arena.shape().parent(result) == parent.id
      and arena.shape().letter(result) == letter
  }

  // It has no links yet, and no other node's have changed.
  claim if succeeds and arena.reads_agree {
    identical(arena.chains, with_part(old arena.chains, result, Chain { letter }))
      and identical(arena.marks.marks, with_part(old arena.marks.marks, result, Mark {}))
      and identical(arena.ranks, old arena.ranks)
      and identical(arena.header.root_followers, old arena.header.root_followers)
  }

  (hook, none) = locate(edit arena, parent, letter) else panic("the child is there already")
  id = arena.allocate(Node { letter, depth: parent.node.depth + 1 })
  hang(edit arena, hook, id)

  arena.places = proof_only(arena.places.with_entry(id, place_at(before, hook, parent.id, letter)))
  proof if arena.reads_agree and given {
    adding_keeps_tree(before, arena.shape(), hook, parent.id, letter, id)
  }

  id
}

// Frees a child. Nothing may fall back to it any more.
pub fn remove_child(edit arena: Arena, parent: Entry, letter: u8) {
  spec before = (old arena).shape()
  spec given = (old arena).is_tree() and is_current(old arena, parent)
  claim if arena.reads_agree { old arena.reads_agree }
  claim if succeeds and arena.reads_agree and given {
    arena.is_tree() and every id: NodeId {
      if before.is_child(id, parent.id) and before.letter(id) == letter {
        before.extends(arena.shape(), id)
      }
    }
  }

  claim if succeeds and arena.reads_agree {
    identical(arena.lists(), (old arena).lists()) and identical(arena.marks, old arena.marks)
  }

  (hook, some(leaving)) = locate(edit arena, parent, letter) else panic("the child isn't there")
  if leaving.node.is_needed() { panic("a term needs this node") }

  // Any sibling below it has the bits that lead to its place, so the last one can take that over.
  (last_hook, last) = last_sibling_below(edit arena, parent.id, hook, leaving)
  hang(edit arena, last_hook, none)
  if last != leaving.id {
    take_over_siblings(edit arena, last, leaving.id)
    hang(edit arena, hook, last)
    arena.places = proof_only(
      arena.places.with_entry(last, Place {
        ..before.place(last),
        level: before.place(leaving.id).level,
      })
    )
  }

  arena.free(leaving.id)
  proof if arena.reads_agree and given {
    removing_keeps_tree(before, arena.shape(), hook, leaving.id, last_hook, last)
  }
}

fn take_over_siblings(edit arena: Arena, heir: NodeId, leaving: NodeId) {
  spec before = (old arena).shape()
  claim if arena.reads_agree { old arena.reads_agree }
  claim if succeeds and arena.reads_agree {
    has_only_rehung(arena, old arena)
      and before.has(heir)
      and identical(
        arena.branches,
        with_part(
          before.branches,
          heir,
          with_siblings_of(before.branch(heir), before.branch(leaving)),
        ),
      )
  }

  replaced = arena.get(leaving)
  arena.update(heir, (edit node) => {
    node.zero_sibling = replaced.zero_sibling
    node.one_sibling = replaced.one_sibling
  })
}

// Goes down from a child to one that has no siblings below it, and returns that with its hook.
fn last_sibling_below(
  edit arena: Arena,
  parent: NodeId,
  start_hook: Hook,
  start: Entry,
) -> (Hook, NodeId) {
  spec shape = (old arena).shape()
  spec given =
    shape.is_tree() and is_current(old arena, start) and hangs_from(shape, start.id, start_hook)
  claim arena.has_only_read(old arena)
  claim if succeeds and arena.reads_agree and given {
    hangs_from(shape, result.1, result.0)
      and is_below(shape, result.1, start.id)
      and has_no_siblings(shape, result.1)
  }

  var hook = start_hook, at = start
  for _ in 0..max_levels {
    invariant if arena.reads_agree and given {
      is_current(arena, at) and hangs_from(shape, at.id, hook) and is_below(shape, at.id, start.id)
    }

    proof if arena.reads_agree and given { one_level_down(shape, at.id) }
    next = at.node.zero_sibling else at.node.one_sibling else return (hook, at.id)
    hook = if at.node.zero_sibling is none { :one_sibling(at.id) } else { :zero_sibling(at.id) }
    at = entry(edit arena, next)
  }

  fail tangled(parent)
}

// Returns a node's children, in the order of their letters.
pub fn children(edit arena: Arena, parent: Entry) -> List<Entry> {
  first = parent.node.first_child else return []
  var found: List<Entry> = [entry(edit arena, first)], done = 0
  while done < found.size {
    node = found[done].node
    if found.size > 256 or node.depth != Int(parent.node.depth) + 1 { fail tangled(parent.id) }
    if node.zero_sibling is some(id) { found.push(entry(edit arena, id)) }
    if node.one_sibling is some(id) { found.push(entry(edit arena, id)) }
    done += 1
  }

  found.sort_by(each => each.node.letter)
  found
}

// Passes each term to `visit`, in the order of their bytes.
pub fn each_term<E>(edit arena: Arena, visit: fn([u8]) fails E) {
  var pending: List<Entry> = [entry(edit arena, root)], letters = List<u8>()
  while pending.pop() is some(next) {
    if next.node.depth > 0 {
      letters.truncate(next.node.depth - 1)
      letters.push(next.node.letter)
    }

    if next.node.is_term { visit(letters) }
    for below in reverse children(edit arena, next) { pending.push(below) }
  }
}
