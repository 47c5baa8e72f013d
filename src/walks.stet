// Following the reverse links, from a node to those that fall back to it.
import ./arena { Arena }
import ./mirror { Lists }
import ./node { NodeId, root }
import ./page { Damaged }
import ./tree { Entry, is_current }

// It visits one list of followers, and the followers of each node that it's told to descend into.
pub type Walk { next: NodeId?, postponed: List<NodeId> = [], visited: Int = 0 }

// A node is `start` itself, or comes after it in the same list.
pub spec fn is_from(lists: Lists, start: NodeId?, id: NodeId) -> Bool {
  start is some(first) and lists.is_beside(id, first) and lists.rank(id) <= lists.rank(first)
}

// The walk has still to visit this node.
pub spec fn Walk.is_due(self, lists: Lists, id: NodeId) -> Bool {
  opaque
  is_from(lists, @next, id) or any start in @postponed { is_from(lists, start, id) }
}

pub spec fn Walk.is_in(self, lists: Lists) -> Bool {
  opaque
  lists.are_sound()
    and (@next is not some(next) or lists.is_linked(next))
    and every start in @postponed { lists.is_linked(start) }
}

// All that was due before still is, apart from the node that was just visited.
pub spec fn Walk.has_passed(self, before: Walk, lists: Lists, visited: NodeId) -> Bool {
  before.is_due(lists, visited) and every id: NodeId {
    id == visited or @is_due(lists, id) == before.is_due(lists, id)
  }
}

pub fn Walk.new(first: NodeId?) -> Walk {
  claim every lists: Lists {
    every owner: NodeId {
      every letter: u8 {
        if lists.are_sound() and first == lists.first(owner, letter) {
          result.is_in(lists)
            and every id: NodeId { result.is_due(lists, id) == lists.is_in(id, owner, letter) }
        }
      }
    }
  }

  Walk { next: first }
}

// Returns a node that's due, or none once there are none.
pub fn Walk.step(edit self, edit arena: Arena) -> Entry? {
  spec lists = (old arena).lists()
  claim arena.has_only_read(old arena)
  claim if succeeds and arena.reads_agree and (old self).is_in(lists) {
    if result is some(follower) {
      is_current(arena, follower)
        and lists.is_linked(follower.id)
        and @is_in(lists)
        and @has_passed(old self, lists, follower.id)
    } else {
      every id: NodeId { not (old self).is_due(lists, id) }
    }
  }

  id = try (@next else @postponed.pop())
  @visited += 1
  if @visited >= arena.header.node_count {
    fail Damaged { problem: "the reverse links form a loop" }
  }

  follower = tree.entry(edit arena, id)
  @next = follower.node.next_follower
  follower
}

// Makes a node's followers due as well.
pub fn Walk.descend(edit self, follower: Entry) {
  claim every lists: Lists {
    if (old self).is_in(lists)
        and follower.id != root
        and lists.chain(follower.id).first == follower.node.first_follower {
      @is_in(lists) and every id: NodeId {
        @is_due(lists, id) == ((old self).is_due(lists, id) or lists.is_in(id, follower.id, 0))
      }
    }
  }

  below = follower.node.first_follower else return
  if @next is some(later) { @postponed.push(later) }
  @next = below
}

// Returns the nodes in one list of followers.
pub fn followers_from(edit arena: Arena, first: NodeId?) -> List<NodeId> {
  spec lists = (old arena).lists()
  claim arena.has_only_read(old arena)
  claim every owner: NodeId {
    every letter: u8 {
      if succeeds
          and arena.reads_agree
          and lists.are_sound()
          and first == lists.first(owner, letter) {
        every id: NodeId { result.has(id) == lists.is_in(id, owner, letter) }
      }
    }
  }

  var ids = List<NodeId>(), walk = Walk.new(first)
  spec start = walk
  while walk.step(edit arena) is some(follower) {
    invariant if arena.reads_agree and start.is_in(lists) {
      walk.is_in(lists) and every id: NodeId {
        start.is_due(lists, id) == (ids.has(id) or walk.is_due(lists, id))
      }
    }

    ids.push(follower.id)
  }

  ids
}
