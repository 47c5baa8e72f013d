// The letter tree: which node is whose child.
//
// A node's children form a digital search tree. To find a letter, start at the first child, and go
// to the zero or the one sibling by each bit of the letter in turn. So a node has a fixed size, and
// a child is found in at most nine reads, however many there are.
import ./arena { Arena }
import ./mirror { Shape, goes_to_zero, share_path }
import ./node { Node, NodeId, root }
import ./page { Damaged }

// A node as it was when it was read.
pub data Entry { id: NodeId, node: Node }

// The link that a child hangs from.
type Hook = first_child(NodeId) | zero_sibling(NodeId) | one_sibling(NodeId)

const max_levels = 9  // Eight bits tell any two letters apart.

pub inline fn entry(edit arena: Arena, id: NodeId) -> Entry { Entry { id, node: arena.get(id) } }

fn tangled(parent: NodeId) -> Damaged {
  Damaged { problem: "the children of node {parent} are tangled" }
}

// What hangs from a hook.
spec fn link_at(shape: Shape, hook: Hook) -> NodeId? {
  match hook {
    :first_child(owner) => shape.branch(owner).first_child
    :zero_sibling(owner) => shape.branch(owner).zero_sibling
    :one_sibling(owner) => shape.branch(owner).one_sibling
  }
}

// The level of whatever hangs from a hook.
spec fn level_at(shape: Shape, hook: Hook) -> Int {
  match hook {
    :first_child(_) => 0
    :zero_sibling(owner) | :one_sibling(owner) => shape.level(owner) + 1
  }
}

// The search for a letter among a node's children passes this hook.
spec fn is_on_path(shape: Shape, hook: Hook, parent: NodeId, letter: u8) -> Bool {
  match hook {
    :first_child(owner) => owner == parent
    :zero_sibling(owner) | :one_sibling(owner) => shape.is_child(owner, parent)
      and share_path(shape.letter(owner), letter, shape.level(owner))
      and goes_to_zero(letter, shape.level(owner)) == (hook is :zero_sibling(_))
  }
}

// The entry is up to date.
pub spec fn is_current(arena: Arena, entry: Entry) -> Bool { arena.holds(entry.id, entry.node) }

// `found` is the node's child for a letter, and is only none if it has no such child.
pub spec fn is_lookup(arena: Arena, parent: NodeId, letter: u8, found: Entry?) -> Bool {
  if found is some(child) {
    is_current(arena, child)
      and arena.shape().is_child(child.id, parent)
      and child.node.letter == letter
  } else {
    not arena.shape().has_child(parent, letter)
  }
}

// Returns the hook where the child with this letter belongs, and the child if it's there.
inline fn locate(edit arena: Arena, parent: Entry, letter: u8) -> (Hook, Entry?) {
  spec shape = (old arena).shape()
  spec given = shape.is_tree() and is_current(old arena, parent)
  claim arena.has_only_read(old arena)
  claim if succeeds and arena.reads_agree and given {
    is_on_path(shape, result.0, parent.id, letter)
      and level_at(shape, result.0) < max_levels
      and link_at(shape, result.0) == result.1?.id
      and is_lookup(arena, parent.id, letter, result.1)
  }

  var hook = Hook.first_child(parent.id), next = parent.node.first_child, bits = letter
  for level in 0..max_levels {
    invariant arena.has_only_read(old arena) and bits == mirror.shifted(letter, level)
    invariant if arena.reads_agree and given {
      is_on_path(shape, hook, parent.id, letter)
        and level_at(shape, hook) == level
        and link_at(shape, hook) == next
        and every id: NodeId {
          if shape.is_child(id, parent.id) and shape.letter(id) == letter {
            shape.level(id) >= level
          }
        }
    }

    id = next else return (hook, none)
    found = entry(edit arena, id)
    if found.node.letter == letter { return (hook, found) }

    is_zero = (bits & 1) == 0
    hook = if is_zero { :zero_sibling(id) } else { :one_sibling(id) }
    next = if is_zero { found.node.zero_sibling } else { found.node.one_sibling }
    bits >>= 1
  }

  fail tangled(parent.id)
}

pub inline fn child(edit arena: Arena, parent: Entry, letter: u8) -> Entry? {
  claim arena.has_only_read(old arena)
  claim if succeeds
      and arena.reads_agree
      and arena.shape().is_tree()
      and is_current(arena, parent) {
    is_lookup(arena, parent.id, letter, result)
  }

  locate(edit arena, parent, letter).1
}

fn hang(edit arena: Arena, hook: Hook, id: NodeId?) {
  match hook {
    :first_child(owner) => arena.update(owner, (edit node) => node.first_child = id)
    :zero_sibling(owner) => arena.update(owner, (edit node) => node.zero_sibling = id)
    :one_sibling(owner) => arena.update(owner, (edit node) => node.one_sibling = id)
  }
}

// Gives a node a child for a letter that it has none for.
pub fn add_child(edit arena: Arena, parent: Entry, letter: u8) -> NodeId {
  (hook, none) = locate(edit arena, parent, letter) else panic("the child is there already")
  id = arena.allocate(Node { letter, depth: parent.node.depth + 1 })
  hang(edit arena, hook, id)
  id
}

// Frees a child. Nothing may fall back to it any more.
pub fn remove_child(edit arena: Arena, parent: Entry, letter: u8) {
  (hook, some(leaving)) = locate(edit arena, parent, letter) else panic("the child isn't there")
  if leaving.node.is_needed() { panic("a term needs this node") }

  // Any sibling below it has the bits that lead to its place, so the last one can take that over.
  (last_hook, last) = last_sibling_below(edit arena, parent.id, hook, leaving)
  hang(edit arena, last_hook, none)
  if last != leaving.id {
    replaced = arena.get(leaving.id)
    arena.update(last, (edit node) => {
      node.zero_sibling = replaced.zero_sibling
      node.one_sibling = replaced.one_sibling
    })

    hang(edit arena, hook, last)
  }

  arena.free(leaving.id)
}

// Goes down from a child to one that has no siblings below it, and returns that with its hook.
fn last_sibling_below(
  edit arena: Arena,
  parent: NodeId,
  start_hook: Hook,
  start: Entry,
) -> (Hook, NodeId) {
  var hook = start_hook, at = start
  for _ in 0..max_levels {
    next = at.node.zero_sibling else at.node.one_sibling else return (hook, at.id)
    hook = if at.node.zero_sibling is none { :one_sibling(at.id) } else { :zero_sibling(at.id) }
    at = entry(edit arena, next)
  }

  fail tangled(parent)
}

// Returns a node's children, in the order of their letters.
pub fn children(edit arena: Arena, parent: Entry) -> List<Entry> {
  first = parent.node.first_child else return []
  var found: List<Entry> = [entry(edit arena, first)], done = 0
  while done < found.size {
    node = found[done].node
    if found.size > 256 or node.depth != Int(parent.node.depth) + 1 { fail tangled(parent.id) }
    if node.zero_sibling is some(id) { found.push(entry(edit arena, id)) }
    if node.one_sibling is some(id) { found.push(entry(edit arena, id)) }
    done += 1
  }

  found.sort_by(each => each.node.letter)
  found
}

// Passes each term to `visit`, in the order of their bytes.
pub fn each_term<E>(edit arena: Arena, visit: fn([u8]) fails E) {
  var pending: List<Entry> = [entry(edit arena, root)], letters = List<u8>()
  while pending.pop() is some(next) {
    if next.node.depth > 0 {
      letters.truncate(next.node.depth - 1)
      letters.push(next.node.letter)
    }

    if next.node.is_term { visit(letters) }
    for below in reverse children(edit arena, next) { pending.push(below) }
  }
}
