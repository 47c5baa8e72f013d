// The nodes as proofs see them. None of this is built into the program.
//
// The arena mirrors each node that it stores, in three parts, so that a write to one part plainly
// keeps what was proved of the others. See `Arena.reads_agree` for what ties it to the pages.
import ./node { Node, NodeId, root }

// A node's place in the letter tree. Only the nodes that are in use have one.
pub data Branch {
  letter: u8 = 0,
  depth: u32 = 0,
  first_child: NodeId? = none,
  zero_sibling: NodeId? = none,
  one_sibling: NodeId? = none,
}

// Its fallback and reverse links.
pub data Chain {
  letter: u8 = 0,
  fallback: NodeId = root,
  first: NodeId? = none,
  next: NodeId? = none,
  previous: NodeId? = none,
}

// The terms that end at it.
pub data Mark { is_term: Bool = false, shorter_term: NodeId? = none }

// What isn't stored. `level` counts the sibling links from its parent's first child to it.
pub data Place { string: List<u8> = [], parent: NodeId = root, level: u8 = 0 }

pub spec fn branch_of(node: Node) -> Branch {
  Branch {
    letter: node.letter,
    depth: node.depth,
    first_child: node.first_child,
    zero_sibling: node.zero_sibling,
    one_sibling: node.one_sibling,
  }
}

pub spec fn chain_of(node: Node) -> Chain {
  Chain {
    letter: node.letter,
    fallback: node.fallback,
    first: node.first_follower,
    next: node.next_follower,
    previous: node.previous_follower,
  }
}

pub spec fn mark_of(node: Node) -> Mark {
  Mark { is_term: node.is_term, shorter_term: node.shorter_term }
}

pub spec data Shape { branches: SpecMap<NodeId, Branch>, places: SpecMap<NodeId, Place> }

pub spec fn Shape.has(self, id: NodeId) -> Bool { @branches.has(id) }
pub spec fn Shape.branch(self, id: NodeId) -> Branch { @branches.get(id) else Branch {} }
pub spec fn Shape.place(self, id: NodeId) -> Place { @places.get(id) else Place {} }
pub spec fn Shape.string(self, id: NodeId) -> [u8] { @place(id).string }
pub spec fn Shape.parent(self, id: NodeId) -> NodeId { @place(id).parent }
pub spec fn Shape.level(self, id: NodeId) -> Int { @place(id).level }
pub spec fn Shape.letter(self, id: NodeId) -> u8 { @branch(id).letter }
pub spec fn Shape.depth(self, id: NodeId) -> Int { @branch(id).depth }

pub spec fn Shape.is_child(self, id: NodeId, parent: NodeId) -> Bool {
  @has(id) and id != root and @parent(id) == parent
}

pub spec fn Shape.has_child(self, parent: NodeId, letter: u8) -> Bool {
  any id: NodeId { @is_child(id, parent) and @letter(id) == letter }
}

// The nodes spell different strings, each of which is its parent's and one more letter.
pub spec fn Shape.spells_strings(self) -> Bool {
  opaque
  @has(root)
    and @string(root).size == 0
    and (every id: NodeId {
      if @has(id) { @depth(id) == @string(id).size }
    })
    and (every id: NodeId {
      if @has(id) and id != root {
        @has(@parent(id)) and @string(id) == @string(@parent(id)) + [@letter(id)]
      }
    })
    and every a: NodeId {
      every b: NodeId {
        if @has(a) and @has(b) and @string(a) == @string(b) { a == b }
      }
    }
}

pub spec fn shifted(letter: u8, level: Int) -> u8 {
  if level <= 0 { letter } else { shifted(letter, level - 1) >> 1 }
}

// Which sibling the search for a letter goes to from this level.
pub spec fn goes_to_zero(letter: u8, level: Int) -> Bool {
  opaque
  (shifted(letter, level) & 1) == 0
}

// The searches for two letters go the same way as far as this level.
pub spec fn share_path(a: u8, b: u8, level: Int) -> Bool {
  every above in 0..level { goes_to_zero(a, above) == goes_to_zero(b, above) }
}

pub spec fn Shape.sibling(self, id: NodeId, is_zero: Bool) -> NodeId? {
  if is_zero { @branch(id).zero_sibling } else { @branch(id).one_sibling }
}

// Each link among a node's children leads to one of them, on the path for its letter.
pub spec fn Shape.siblings_are_in_order(self) -> Bool {
  (every id: NodeId {
    if @has(id) and @branch(id).first_child is some(first) {
      @is_child(first, id) and @level(first) == 0
    }
  })
    and every id: NodeId {
      every is_zero: Bool {
        if @has(id) and id != root and @sibling(id, is_zero) is some(next) {
          @is_child(next, @parent(id))
            and @level(next) == @level(id) + 1
            and share_path(@letter(id), @letter(next), @level(id))
            and goes_to_zero(@letter(next), @level(id)) == is_zero
        }
      }
    }
}

// The path to a child is never broken.
pub spec fn Shape.siblings_are_linked(self) -> Bool {
  (every id: NodeId {
    if @has(id) and id != root { @branch(@parent(id)).first_child is not none }
  })
    and every a: NodeId {
      every b: NodeId {
        if @has(a)
            and a != root
            and @is_child(b, @parent(a))
            and a != b
            and @level(a) <= @level(b)
            and share_path(@letter(a), @letter(b), @level(a)) {
          @level(a) < @level(b) and @sibling(a, goes_to_zero(@letter(b), @level(a))) is not none
        }
      }
    }
}

pub spec fn Shape.is_tree(self) -> Bool {
  opaque
  @spells_strings() and @siblings_are_in_order() and @siblings_are_linked()
}

pub spec fn Shape.is_leaf(self, id: NodeId) -> Bool {
  @has(id) and id != root and every other: NodeId { not @is_child(other, id) }
}

// It has the nodes of a smaller tree, with the same strings, and one more.
pub spec fn Shape.extends(self, smaller: Shape, leaf: NodeId) -> Bool {
  @is_leaf(leaf) and not smaller.has(leaf) and every id: NodeId {
    if id != leaf {
      @has(id) == smaller.has(id)
        and @string(id) == smaller.string(id)
        and @parent(id) == smaller.parent(id)
        and @letter(id) == smaller.letter(id)
        and @depth(id) == smaller.depth(id)
    }
  }
}

pub spec data Marks { marks: SpecMap<NodeId, Mark> }

pub spec fn Marks.mark(self, id: NodeId) -> Mark { @marks.get(id) else Mark {} }
pub spec fn Marks.is_term(self, id: NodeId) -> Bool { @mark(id).is_term }

pub spec fn Marks.longest_term(self, id: NodeId) -> NodeId? {
  if @is_term(id) { id } else { @mark(id).shorter_term }
}

pub spec fn Marks.has_same_terms(self, other: Marks) -> Bool {
  every id: NodeId { @is_term(id) == other.is_term(id) }
}

pub spec fn Marks.has_set_term(self, before: Marks, changed: NodeId, is_term: Bool) -> Bool {
  every id: NodeId {
    @is_term(id) == if id == changed { is_term } else { before.is_term(id) }
  }
}

// A follower that's nearer the start of its list has a higher rank, so a list can't be a loop. Only
// the nodes that are in a list have one.
pub spec data Rank { value: Int }

pub spec data Lists {
  chains: SpecMap<NodeId, Chain>,
  ranks: SpecMap<NodeId, Rank>,
  root_followers: Map<u8, NodeId>,
}

pub spec fn Lists.chain(self, id: NodeId) -> Chain { @chains.get(id) else Chain {} }
pub spec fn Lists.fallback(self, id: NodeId) -> NodeId { @chain(id).fallback }

pub spec fn Lists.is_linked(self, id: NodeId) -> Bool { @ranks.has(id) }
pub spec fn Lists.rank(self, id: NodeId) -> Int { (@ranks.get(id) else Rank { value: 0 }).value }

// The start of the list for this node's followers with this letter. Only the root has more than
// one.
pub spec fn Lists.first(self, owner: NodeId, letter: u8) -> NodeId? {
  if owner == root { @root_followers.get(letter) } else { @chain(owner).first }
}

pub spec fn Lists.is_in(self, id: NodeId, owner: NodeId, letter: u8) -> Bool {
  @is_linked(id) and @fallback(id) == owner and (owner != root or @chain(id).letter == letter)
}

pub spec fn Lists.is_beside(self, id: NodeId, other: NodeId) -> Bool {
  @is_linked(other) and @is_in(id, @fallback(other), @chain(other).letter)
}

// Each link of a list leads to another node in it, which links back.
pub spec fn Lists.are_doubly_linked(self) -> Bool {
  (every owner: NodeId {
    every letter: u8 {
      if @first(owner, letter) is some(first) {
        @is_in(first, owner, letter) and @chain(first).previous is none
      }
    }
  })
    and (every id: NodeId {
      if @is_linked(id) and @chain(id).next is some(next) {
        @is_beside(next, id) and @chain(next).previous == id and @rank(next) < @rank(id)
      }
    })
    and every id: NodeId {
      if @is_linked(id) {
        if @chain(id).previous is some(previous) {
          @is_beside(previous, id) and @chain(previous).next == id
        } else {
          @first(@fallback(id), @chain(id).letter) == id
        }
      }
    }
}

// Going down a list passes over none of the nodes that belong in it.
pub spec fn Lists.skip_nothing(self) -> Bool {
  (every id: NodeId {
    if @is_linked(id) {
      @first(@fallback(id), @chain(id).letter) is some(first) and @rank(id) <= @rank(first)
    }
  })
    and every id: NodeId {
      every later: NodeId {
        if @is_beside(later, id) and later != id and @rank(later) <= @rank(id) {
          @rank(later) < @rank(id) and @chain(id).next is some(next) and @rank(later) <= @rank(next)
        }
      }
    }
}

pub spec fn Lists.are_sound(self) -> Bool {
  opaque
  @are_doubly_linked() and @skip_nothing()
}

// One node has joined the followers of another, or with none has left its list.
pub spec fn Lists.has_moved(self, before: Lists, moved: NodeId, fallback: NodeId?) -> Bool {
  every id: NodeId {
    @chain(id).letter == before.chain(id).letter
      and @is_linked(id) == (if id == moved { fallback is not none } else { before.is_linked(id) })
      and @fallback(id)
        == if id == moved and fallback is some(owner) { owner } else { before.fallback(id) }
  }
}

// Writing what's there already leaves the very same map.
pub spec fn with_part<T: Equal>(
  parts: SpecMap<NodeId, T>,
  id: NodeId,
  part: T,
) -> SpecMap<NodeId, T> {
  if parts.get(id) == part { parts } else { parts.with_entry(id, part) }
}
