// A node of the letter tree, and its fixed layout inside a page.
//
// A letter is a byte of UTF-8. A node's *string* is the letters on the way to it from the root.

pub type NodeId = u32 where it > 0  // On the disk, 0 stands for none.

pub const root: NodeId = 1

pub data Node {
  letter: u8 = 0,  // the last of its string
  depth: u32 = 0,  // the size of its string
  is_term: Bool = false,

  // A node's children form a small search tree among themselves. See tree.stet.
  first_child: NodeId? = none,
  zero_sibling: NodeId? = none,
  one_sibling: NodeId? = none,

  // The longest proper ending of its string that begins some term, and the longest that is one.
  fallback: NodeId = root,
  shorter_term: NodeId? = none,

  // The reverse links. The nodes that fall back to this one are its *followers*, and form a doubly
  // linked list.
  first_follower: NodeId? = none,
  next_follower: NodeId? = none,
  previous_follower: NodeId? = none,
}

// A term needs its own node, and each one on the way to it.
pub fn Node.is_needed(self) -> Bool { @is_term or @first_child is not none }

// A place for a node. The free ones form a list.
pub type Slot = used(Node) | free(next: NodeId?)

pub const slot_size = 38

inline fn load_link(bytes: [u8], at: Int) -> NodeId? {
  require 0 <= at <= bytes.size - 4

  NodeId.of(bytes.load_le32(at))
}

inline fn raw_link(link: NodeId?) -> u32 { link else 0 }

// A slot with no fallback is free, so a page of zeros has only free slots.
pub inline fn decode(bytes: [u8]) -> Slot {
  require bytes.size == slot_size
  claim never panics

  fallback = load_link(bytes, 0) else return :free(load_link(bytes, 4))
  :used(Node {
    fallback,
    shorter_term: load_link(bytes, 4),
    first_child: load_link(bytes, 8),
    zero_sibling: load_link(bytes, 12),
    one_sibling: load_link(bytes, 16),
    first_follower: load_link(bytes, 20),
    next_follower: load_link(bytes, 24),
    previous_follower: load_link(bytes, 28),
    depth: bytes.load_le32(32),
    letter: bytes[36],
    is_term: bytes[37] != 0,
  })
}

pub inline fn encode(slot: Slot, edit bytes: [u8]) {
  require bytes.size == slot_size
  claim decode(bytes) == slot

  match slot {
    :free(next) => {
      bytes.fill(0)
      bytes.store_le32(4, raw_link(next))
    }
    :used(node) => {
      bytes.store_le32(0, node.fallback)
      bytes.store_le32(4, raw_link(node.shorter_term))
      bytes.store_le32(8, raw_link(node.first_child))
      bytes.store_le32(12, raw_link(node.zero_sibling))
      bytes.store_le32(16, raw_link(node.one_sibling))
      bytes.store_le32(20, raw_link(node.first_follower))
      bytes.store_le32(24, raw_link(node.next_follower))
      bytes.store_le32(28, raw_link(node.previous_follower))
      bytes.store_le32(32, node.depth)
      bytes[36] = node.letter
      bytes[37] = u8(node.is_term)
    }
  }
}

// Saved glossaries depend on this layout.
test "a node's bytes" {
  var bytes = [u8(9); slot_size]
  node = Node {
    letter: 'a',
    depth: 10,
    is_term: true,
    fallback: 2,
    shorter_term: 3,
    first_child: 4,
    zero_sibling: 5,
    one_sibling: 6,
    first_follower: 7,
    next_follower: 8,
  }

  encode(:used(node), edit bytes)
  expect bytes[..36].load_le32s(word => word) == [2, 3, 4, 5, 6, 7, 8, 0, 10]
  expect bytes[36] == 'a' and bytes[37] == 1
}

expect decode([0; slot_size]) == :free(none)
