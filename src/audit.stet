// Verifies a whole glossary: its pages, its tree, every link and the free list.
//
// Each node's fallback is worked out again from its parent's. That only relies on the links of
// shallower nodes, so if any link is wrong, the shallowest wrong one is caught.
import bitset { BitSet }
import ./arena { Arena }
import ./links
import ./node { Node, NodeId, root }
import ./page { Damaged }
import ./tree { Entry }

type Census { nodes: Int = 0, terms: Int = 0, followers: Int = 0, children: BitSet = BitSet.new() }

fn fault(id: NodeId, problem: Str) -> Damaged { Damaged { problem: "node {id} {problem}" } }

// Fails with the first damage that it finds.
pub fn verify(edit arena: Arena) {
  var census = Census {}
  verify_root(edit arena, edit census)
  for id in root..=arena.header.slot_count {
    :used(node) = arena.slot(id) else continue
    census.nodes += 1
    census.terms += Int(node.is_term)
    if id != root and not node.is_needed() { fail fault(id, "is kept, but no term needs it") }

    verify_children(edit arena, Entry { id, node }, edit census)
    census.followers += verified_followers(edit arena, id, node.first_follower, none)
  }

  if census.nodes != arena.header.node_count or census.terms != arena.header.term_count {
    fail Damaged { problem: "the header's counts are wrong" }
  }

  if census.children.count() != census.nodes - 1 {
    fail Damaged { problem: "a node has no parent" }
  }

  if census.followers != census.nodes - 1 { fail Damaged { problem: "a reverse link is missing" } }
  verify_free_list(edit arena)
}

fn verify_root(edit arena: Arena, edit census: Census) {
  found = arena.get(root)
  if found != (Node { first_child: found.first_child }) { fail fault(root, "isn't a plain root") }
  for letter, first in copy arena.header.root_followers {
    census.followers += verified_followers(edit arena, root, first, letter)
  }
}

fn verify_children(edit arena: Arena, parent: Entry, edit census: Census) {
  for below in tree.children(edit arena, parent) {
    id = below.id
    if not census.children.add(id) { fail fault(id, "is a child twice") }
    if tree.child(edit arena, parent, below.node.letter)?.id != id {
      fail fault(id, "can't be found by its letter")
    }

    fallback = links.fallback_for_child(edit arena, parent, below.node.letter)
    if below.node.fallback != fallback.id {
      fail fault(id, "doesn't fall back to its longest ending")
    }

    if below.node.shorter_term != links.longest_term(fallback) {
      fail fault(id, "doesn't link to the longest term that it ends with")
    }
  }
}

// Verifies one list of followers, and returns its size. The root's lists each have a letter.
fn verified_followers(edit arena: Arena, owner: NodeId, first: NodeId?, letter: u8?) -> Int {
  var previous: NodeId? = none, next = first, count = 0
  while next is some(id) {
    follower = arena.get(id)
    belongs =
      id != root and follower.fallback == owner and (letter is none or letter == follower.letter)
    if not belongs or follower.previous_follower != previous {
      fail fault(id, "has a wrong reverse link")
    }

    (previous, next) = (id, follower.next_follower)
    count += 1
  }

  count
}

fn verify_free_list(edit arena: Arena) {
  var next = arena.header.first_free
  for _ in arena.header.node_count..arena.header.slot_count {
    id = next else fail Damaged { problem: "a free slot is missing from the free list" }
    :free(after) = arena.slot(id) else fail fault(id, "is both free and in use")
    next = after
  }

  if next is not none { fail Damaged { problem: "the free list is too long" } }
}
