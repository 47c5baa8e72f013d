// Why joining or leaving a list of followers keeps all the lists sound.
import ../mirror { Chain, Lists, Rank }
import ../node { NodeId, root }

pub spec fn rank_above(lists: Lists, first: NodeId?) -> Rank {
  Rank { value: if first is some(id) { lists.rank(id) + 1 } else { 0 } }
}

// The lists have the same starts, except that one may have a new one.
spec fn starts_with(
  after: Lists,
  before: Lists,
  owner: NodeId?,
  letter: u8,
  first: NodeId?,
) -> Bool {
  (every id: NodeId {
    after.chain(id).first == if id == owner and id != root { first } else { before.chain(id).first }
  })
    and every each: u8 {
      after.root_followers.get(each)
        == if owner == root and each == letter { first } else { before.root_followers.get(each) }
    }
}

pub spec fn has_new_first(
  after: Lists,
  before: Lists,
  owner: NodeId,
  letter: u8,
  first: NodeId?,
) -> Bool {
  starts_with(after, before, owner, letter, first)
    and identical(after.ranks, before.ranks)
    and every id: NodeId {
      after.chain(id) == Chain { ..before.chain(id), first: after.chain(id).first }
    }
}

pub proof fn joining_keeps_lists(before: Lists, after: Lists, new: NodeId, owner: NodeId) {
  spec letter = before.chain(new).letter
  spec second = before.first(owner, letter)

  require before.are_sound(), not before.is_linked(new)
  require after.has_moved(before, new, owner), starts_with(after, before, owner, letter, new)
  require identical(after.ranks, before.ranks.with_entry(new, rank_above(before, second)))
  require every id: NodeId {
    after.chain(id).next == (if id == new { second } else { before.chain(id).next })
      and after.chain(id).previous
        == if id == new { none } else if id == second { new } else { before.chain(id).previous }
  }

  claim after.are_sound()

  unfold before.are_sound()
  prove after.are_doubly_linked()
  prove after.skip_nothing()
}

pub proof fn leaving_keeps_lists(before: Lists, after: Lists, gone: NodeId) {
  spec was = before.chain(gone)

  require before.are_sound(), before.is_linked(gone), after.has_moved(before, gone, none)
  require starts_with(
    after,
    before,
    if was.previous is none { was.fallback } else { none },
    was.letter,
    was.next,
  )
  require identical(after.ranks, before.ranks.without(gone))
  require every id: NodeId {
    after.chain(id).next == (if id == was.previous { was.next } else { before.chain(id).next })
      and after.chain(id).previous
        == if id == was.next { was.previous } else { before.chain(id).previous }
  }

  claim after.are_sound()

  unfold before.are_sound()
  prove after.are_doubly_linked()
  prove after.skip_nothing()
}
