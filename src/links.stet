// The fallback links, and their repair when the tree changes.
//
// The fallbacks form a second tree, in which the nodes below a node are exactly those whose strings
// end with its string. Each repair walks only that part of it, by the reverse links.
import ./arena { Arena }
import ./node { NodeId, root }
import ./page { Damaged }
import ./proofs/endings
import ./proofs/followers
import ./proofs/marking
import ./proofs/reach
import ./proofs/repairs { are_redirected, is_loose, should_move }
import ./rules { ends, fallbacks_are_right, is_longest_ending, is_right_fallback }
import ./tree { Entry, entry, is_current }
import ./walks { Walk, followers_from }

// Returns the node for the longest ending of this node's string and one more letter.
pub inline fn advance(edit arena: Arena, from: Entry, letter: u8) -> Entry {
  spec shape = (old arena).shape()
  spec given = shape.is_tree()
    and is_current(old arena, from)
    and fallbacks_are_right(shape, (old arena).lists(), from.node.depth)
  claim arena.has_only_read(old arena)
  claim if succeeds and arena.reads_agree and given {
    is_current(arena, result)
      and is_longest_ending(shape, shape.string(from.id) + [letter], result.id)
  }

  proof if given {
    endings.all_node_facts(shape)
    endings.endings_grow(shape, shape.string(from.id), letter)
  }

  var at = from
  loop {
    // No longer ending has a child for the letter.
    invariant arena.has_only_read(old arena)
    invariant if arena.reads_agree and given {
      is_current(arena, at)
        and ends(shape, from.id, at.id)
        and at.node.depth <= from.node.depth
        and every longer: NodeId {
          if shape.has(longer)
              and ends(shape, from.id, longer)
              and shape.depth(longer) > at.node.depth {
            not shape.has_child(longer, letter)
          }
        }
    }

    proof if arena.reads_agree and given {
      endings.endings_nest(shape, shape.string(from.id), at.id)
    }

    if tree.child(edit arena, at, letter) is some(next) { return next }
    if at.id == root { return at }
    at = ending(edit arena, at, at.node.fallback)
  }
}

// Follows a link to a shorter ending. Testing the depth keeps a damaged link from making a loop.
pub inline fn ending(edit arena: Arena, from: Entry, link: NodeId) -> Entry {
  found = entry(edit arena, link)
  if found.node.depth >= from.node.depth {
    fail Damaged { problem: "a link from node {from.id} doesn't lead to a shorter ending" }
  }

  found
}

// Returns the fallback that this node's child for a letter should have.
pub fn fallback_for_child(edit arena: Arena, parent: Entry, letter: u8) -> Entry {
  spec shape = (old arena).shape()
  claim arena.has_only_read(old arena)
  claim if succeeds
      and arena.reads_agree
      and shape.is_tree()
      and is_current(arena, parent)
      and fallbacks_are_right(shape, arena.lists(), parent.node.depth) {
    is_current(arena, result) and every id: NodeId {
      if shape.is_child(id, parent.id) and shape.letter(id) == letter {
        is_right_fallback(shape, id, result.id)
      }
    }
  }

  proof if shape.is_tree() { repairs.fallbacks_by_parent(shape) }
  if parent.id == root { return parent }
  advance(edit arena, ending(edit arena, parent, parent.node.fallback), letter)
}

// The longest term that a node's string ends with, which may be all of it.
pub fn longest_term(of: Entry) -> NodeId? {
  if of.node.is_term { of.id } else { of.node.shorter_term }
}

// Gives a new leaf its own links, and redirects those for which it's now the longest ending.
// Returns how many it redirected.
pub fn link_in(edit arena: Arena, parent_id: NodeId, id: NodeId) -> Size {
  spec shape = (old arena).shape()
  spec before = (old arena).lists()
  spec given = is_loose(shape, before, old arena.marks, id) and shape.parent(id) == parent_id
  claim if arena.reads_agree { old arena.reads_agree }
  claim if succeeds and arena.reads_agree {
    arena.keeps_tree(old arena) and arena.marks.has_same_terms(old arena.marks)
  }

  claim if succeeds and arena.reads_agree and given { arena.is_linked() }

  spec old_marks = arena.marks
  proof if given { repairs.loose_facts(shape, before, old_marks, id) }
  parent = entry(edit arena, parent_id)
  letter = arena.get(id).letter
  fallback = fallback_for_child(edit arena, parent, letter)
  affected = nodes_to_redirect(edit arena, parent, letter, proof_only(id))

  // The leaf isn't a term yet, so nobody else's shorter term changes.
  set_shorter_term(edit arena, id, longest_term(fallback))
  follow(edit arena, id, fallback.id)
  spec joined = arena.lists()
  redirect_all(edit arena, affected, id)
  proof if arena.reads_agree and given {
    repairs.linking_in(
      shape,
      before,
      joined,
      arena.lists(),
      old_marks,
      arena.marks,
      id,
      fallback.id,
      affected,
    )
  }

  affected.size
}

// Unlinks a leaf that's about to be freed. Its followers' next longest ending is its own fallback,
// so they're redirected there. Returns how many there were.
pub fn link_out(edit arena: Arena, id: NodeId) -> Size {
  spec shape = (old arena).shape()
  spec before = (old arena).lists()
  spec given = (old arena).is_linked() and shape.is_leaf(id) and not (old arena.marks).is_term(id)
  claim if arena.reads_agree { old arena.reads_agree }
  claim if succeeds and arena.reads_agree { arena.has_only_relinked(old arena) }
  claim if succeeds and arena.reads_agree and given {
    is_loose(shape, arena.lists(), arena.marks, id)
  }

  prove if given { before.are_sound() and before.is_linked(id) }
  leaving = arena.get(id)
  prove if arena.reads_agree and given { leaving.first_follower == before.first(id, 0) }
  affected = followers_from(edit arena, leaving.first_follower)
  redirect_all(edit arena, affected, leaving.fallback)
  spec emptied = arena.lists()
  unfollow(edit arena, id)
  proof if arena.reads_agree and given {
    repairs.linking_out(shape, before, emptied, arena.lists(), arena.marks, id, affected)
  }

  affected.size
}

// Finds the nodes that should fall back to a node's new child. Each is a child, by the same letter,
// of a node that ends with the parent's string. Below such a node the search can stop, since those
// have its child as a longer ending.
fn nodes_to_redirect(
  edit arena: Arena,
  parent: Entry,
  letter: u8,
  leaf: ProofOnly<NodeId>,
) -> List<NodeId> {
  spec shape = (old arena).shape()
  spec lists = (old arena).lists()
  spec given = is_loose(shape, lists, old arena.marks, leaf)
    and is_current(old arena, parent)
    and shape.parent(leaf) == parent.id
    and shape.letter(leaf) == letter
  claim arena.has_only_read(old arena)

  // It finds every link that has to move, and no other.
  claim if succeeds and arena.reads_agree and given {
    every id: NodeId { result.has(id) == should_move(shape, lists, leaf, id) }
  }

  proof if given { repairs.loose_facts(shape, lists, arena.marks, leaf) }
  if parent.id == root {
    proof if given { repairs.followers_of_the_root_move(shape, lists, leaf) }
    return followers_from(edit arena, arena.header.root_followers.get(letter))
  }

  var affected = List<NodeId>(), walk = Walk.new(parent.node.first_follower)
  spec route = repairs.route_for(shape, lists, leaf)
  spec var visited = SpecSet<NodeId>()
  proof if given {
    prove parent.node.first_follower == lists.first(parent.id, 0)
    reach.begins(route, walk)
  }

  loop {
    invariant if arena.reads_agree and given {
      walk.is_in(lists) and route.is_followed(walk, visited) and every id: NodeId {
        affected.has(id)
          == (shape.has(id)
            and id != root
            and shape.letter(id) == letter
            and visited.has(shape.parent(id)))
      }
    }

    spec earlier = walk
    follower = walk.step(edit arena) else {
      proof if arena.reads_agree and given {
        reach.finishes(route, earlier, visited)
        repairs.children_of_the_reached_move(shape, lists, leaf)
      }

      return affected
    }

    if tree.child(edit arena, follower, letter) is some(found) {
      proof if arena.reads_agree and given { repairs.only_child_by_letter(shape, found.id) }
      affected.push(found.id)
    } else {
      walk.descend(follower)
    }

    proof if arena.reads_agree and given {
      reach.due_is_below(route, earlier, visited, follower.id)
      reach.goes_on(route, earlier, walk, visited, follower.id)
    }

    spec visited = visited.with_key(follower.id)
  }
}

// Makes a node a term, or stops it being one, and tells the nodes that end with its string.
pub fn set_term(edit arena: Arena, id: NodeId, is_term: Bool) {
  spec shape = (old arena).shape()
  spec lists = (old arena).lists()
  spec before = old arena.marks
  spec given = (old arena).is_linked() and shape.has(id) and id != root
  claim if arena.reads_agree { old arena.reads_agree }
  claim if succeeds and arena.reads_agree {
    arena.keeps_tree(old arena) and arena.marks.has_set_term(before, id, is_term)
  }

  claim if succeeds and arena.reads_agree and given { arena.is_linked() }

  arena.update(id, (edit node) => node.is_term = is_term)
  changed = entry(edit arena, id)
  longest = longest_term(changed)
  spec term = if is_term { some(id) } else { before.mark(id).shorter_term }

  var walk = Walk.new(changed.node.first_follower)
  spec route = marking.route_for(shape, lists, before, id)
  spec var visited = SpecSet<NodeId>()
  proof if arena.reads_agree and given {
    marking.route_is_valid(shape, lists, before, id)
    prove changed.node.first_follower == lists.first(id, 0)
    reach.begins(route, walk)
  }

  loop {
    invariant if arena.reads_agree {
      old arena.reads_agree
        and arena.keeps_tree(old arena)
        and identical(arena.lists(), lists)
        and arena.marks.has_set_term(before, id, is_term)
    }

    invariant if arena.reads_agree and given {
      longest == term
        and walk.is_in(lists)
        and route.is_followed(walk, visited)
        and marking.are_told(arena.marks, before, visited, term)
    }

    spec earlier = walk
    follower = walk.step(edit arena) else {
      proof if arena.reads_agree and given {
        marking.telling_is_enough(shape, lists, before, arena.marks, id, is_term, visited)
      }

      return
    }

    proof if arena.reads_agree and given {
      reach.due_is_below(route, earlier, visited, follower.id)
    }

    prove if arena.reads_agree and given { follower.node.is_term == route.stops.has(follower.id) }
    set_shorter_term(edit arena, follower.id, longest)
    if not follower.node.is_term { walk.descend(follower) }
    proof if arena.reads_agree and given {
      reach.goes_on(route, earlier, walk, visited, follower.id)
    }

    spec visited = visited.with_key(follower.id)
  }
}

fn set_shorter_term(edit arena: Arena, id: NodeId, term: NodeId?) {
  spec before = old arena.marks
  claim if arena.reads_agree { old arena.reads_agree }
  claim if succeeds and arena.reads_agree {
    arena.keeps_tree(old arena)
      and identical(arena.lists(), (old arena).lists())
      and arena.marks.has_same_terms(before)
      and every other: NodeId {
        arena.marks.mark(other).shorter_term
          == if other == id { term } else { before.mark(other).shorter_term }
      }
  }

  arena.update(id, (edit node) => node.shorter_term = term)
}

fn redirect_all(edit arena: Arena, ids: [NodeId], fallback: NodeId) {
  spec before = (old arena).lists()
  spec given = before.are_sound() and every id in ids { before.is_linked(id) }
  claim if arena.reads_agree { old arena.reads_agree }
  claim if succeeds and arena.reads_agree { arena.has_only_relinked(old arena) }
  claim if succeeds and arena.reads_agree and given {
    are_redirected(arena.lists(), before, ids, fallback)
  }

  for done, id in ids {
    invariant if arena.reads_agree and given {
      are_redirected(arena.lists(), before, ids[..done], fallback)
    }

    unfollow(edit arena, id)
    follow(edit arena, id, fallback)
  }
}

// Sets a node's fallback, and puts it first among that node's followers.
fn follow(edit arena: Arena, id: NodeId, fallback: NodeId) {
  spec before = (old arena).lists()
  spec given = before.are_sound() and not before.is_linked(id)
  claim if arena.reads_agree { old arena.reads_agree }
  claim if succeeds and arena.reads_agree { arena.has_only_relinked(old arena) }
  claim if succeeds and arena.reads_agree and given {
    arena.lists().are_sound() and arena.lists().has_moved(before, id, fallback)
  }

  next = replace_first_follower(edit arena, fallback, arena.get(id).letter, id)
  if next is some(second) {
    arena.update(second, (edit node) => node.previous_follower = id)
  }

  arena.update(id, (edit node) => {
    node.fallback = fallback
    node.previous_follower = none
    node.next_follower = next
  })

  arena.ranks = proof_only(arena.ranks.with_entry(id, followers.rank_above(before, next)))
  proof if arena.reads_agree and given {
    followers.joining_keeps_lists(before, arena.lists(), id, fallback)
  }
}

// Takes a node out of its fallback's followers.
fn unfollow(edit arena: Arena, id: NodeId) {
  spec before = (old arena).lists()
  spec given = before.are_sound() and before.is_linked(id)
  claim if arena.reads_agree { old arena.reads_agree }
  claim if succeeds and arena.reads_agree { arena.has_only_relinked(old arena) }
  claim if succeeds and arena.reads_agree and given {
    arena.lists().are_sound() and arena.lists().has_moved(before, id, none)
  }

  leaving = arena.get(id)
  if leaving.next_follower is some(next) {
    arena.update(next, (edit node) => node.previous_follower = leaving.previous_follower)
  }

  if leaving.previous_follower is some(previous) {
    arena.update(previous, (edit node) => node.next_follower = leaving.next_follower)
  } else {
    _ = replace_first_follower(edit arena, leaving.fallback, leaving.letter, leaving.next_follower)
  }

  arena.ranks = proof_only(arena.ranks.without(id))
  proof if arena.reads_agree and given { followers.leaving_keeps_lists(before, arena.lists(), id) }
}

// Sets the start of the list that a follower with this letter belongs in, and returns the old one.
// The root has a list for each letter, or else a term with a new first letter would visit every
// node.
fn replace_first_follower(edit arena: Arena, owner: NodeId, letter: u8, first: NodeId?) -> NodeId? {
  claim if arena.reads_agree { old arena.reads_agree }
  claim if succeeds and arena.reads_agree {
    arena.has_only_relinked(old arena)
      and result == (old arena).lists().first(owner, letter)
      and followers.has_new_first(arena.lists(), (old arena).lists(), owner, letter, first)
  }

  if owner == root {
    before = arena.header.root_followers.swap_remove(letter)
    if first is some(id) { arena.header.root_followers[letter] = id }
    return before
  }

  before = arena.get(owner).first_follower
  arena.update(owner, (edit node) => node.first_follower = first)
  before
}
