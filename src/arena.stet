// The nodes, by id, in the pager's pages. Page 0 is a header, and the rest are rows of slots.
import bytes { Bytes }
import io
import ./mirror {
  Branch, Chain, Lists, Marks, Place, Rank, Shape, branch_of, chain_of, mark_of, with_part,
}
import ./node { Node, NodeId, Slot, root, slot_size }
import ./page { Damaged, PageNumber, blank_page, payload_size }
import ./pager { Location, Pager }
import ./rules

const slots_per_page = payload_size / slot_size
const magic = "glossary 1\n"  // The number changes with the pages' layout.

// Page 0 ends with a *stamp*: random bytes that each edit draws afresh, so that a journal can tell
// any two versions of the page file apart, even if their headers are the same.
const stamp_size = 8
const stamp_at = payload_size - stamp_size

pub data Header {
  term_count: u32 = 0,
  node_count: u32 = 1,  // with the root
  slot_count: u32 = 1,  // the highest id that was ever used
  first_free: NodeId? = none,
  root_followers: Map<u8, NodeId> = Map(),  // the first with each letter
}

Header is Bytes { is_saved = true }

pub data Full {}

pub Full is Shown {
  fn text(self) -> LogLine { "the glossary has as many nodes as 32 bits can number" }
}

pub type Arena {
  pager: Pager,
  pub header: Header,

  // The mirror (see mirror.stet). Claims hold whatever it starts as, and no code can read it, so
  // take it to start as what the pages hold. These defaults play no part.
  pub readonly branches: ProofOnly<SpecMap<NodeId, Branch>> = proof_only(SpecMap()),
  pub readonly chains: ProofOnly<SpecMap<NodeId, Chain>> = proof_only(SpecMap()),
  pub readonly marks: ProofOnly<Marks> = proof_only(Marks { marks: SpecMap() }),
  pub places: ProofOnly<SpecMap<NodeId, Place>> = proof_only(SpecMap()),
  pub ranks: ProofOnly<SpecMap<NodeId, Rank>> = proof_only(SpecMap()),

  // Every slot that has been read was as the mirror has it. Each claim about nodes is only made if
  // this is still true, since it's only tested that the pager returns what was last written.
  pub readonly reads_agree: ProofOnly<Bool> = proof_only(true),
}

pub spec fn Arena.shape(self) -> Shape { Shape { branches: @branches, places: @places } }

pub spec fn Arena.lists(self) -> Lists {
  Lists { chains: @chains, ranks: @ranks, root_followers: @header.root_followers }
}

// No node is in a slot that's still to be handed out.
pub spec fn Arena.is_numbered(self) -> Bool {
  every id: NodeId {
    if @branches.has(id) { id <= @header.slot_count }
  }
}

pub spec fn Arena.is_tree(self) -> Bool { @shape().is_tree() and @is_numbered() }

pub spec fn Arena.is_machine(self) -> Bool { rules.is_machine(@shape(), @lists(), @marks) }

pub spec fn Arena.is_linked(self) -> Bool { rules.is_linked(@shape(), @lists(), @marks) }

// It's the machine that its terms call for, in the middle of an edit if a node is `pending`.
pub spec fn Arena.is_sound_but_for(self, pending: NodeId?) -> Bool {
  @is_linked() and @is_numbered() and rules.is_tidy(@shape(), @marks, pending)
}

pub spec fn Arena.is_sound(self) -> Bool { @is_sound_but_for(none) }

pub spec fn Arena.has_term(self, term: [u8]) -> Bool { rules.has_term(@shape(), @marks, term) }

// The node is in use, and the mirror has these values for it.
pub spec fn Arena.holds(self, id: NodeId, node: Node) -> Bool {
  @branches.get(id) == branch_of(node)
    and @chains.get(id) == chain_of(node)
    and @marks.marks.get(id) == mark_of(node)
}

// The letter tree is as it was `before`.
pub spec fn Arena.keeps_tree(self, before: Arena) -> Bool {
  identical(@shape(), before.shape()) and @header.slot_count == before.header.slot_count
}

// Only fallback and reverse links have changed since `before`.
pub spec fn Arena.has_only_relinked(self, before: Arena) -> Bool {
  @keeps_tree(before) and identical(@marks, before.marks)
}

// Nothing has been written since `before`.
pub spec fn Arena.has_only_read(self, before: Arena) -> Bool {
  identical(self, Arena { ..before, pager: @pager, reads_agree: @reads_agree })
    and (before.reads_agree or not @reads_agree)
}

inline fn page_of(id: NodeId) -> PageNumber { 1 + (id - 1) / slots_per_page }
inline fn start_of(id: NodeId) -> Int { Int((id - 1) % slots_per_page) * slot_size }

// Different nodes never share a byte, and none runs into the header or a page's checksum.
pub proof fn slots_are_apart(a: NodeId, b: NodeId) {
  claim page_of(a) > 0 and 0 <= start_of(a) <= payload_size - slot_size
  claim if a != b and page_of(a) == page_of(b) { (start_of(a) - start_of(b)).abs() >= slot_size }
}

fn write_header(header: Header, edit page: [u8]) {
  encoded = concat([magic, bytes.encode(header)])
  page[..payload_size].fill(0)
  page[..encoded.size].copy_from(encoded)
}

fn read_header(page: [u8]) -> Header? {
  var at = 0
  bytes.try_decode_at<Header>(try page[..payload_size].strip_prefix(magic), edit at)
}

// Makes an empty glossary, which has just the root.
pub fn create(folder: Path) {
  var header_page = blank_page(), root_page = blank_page()
  write_header(Header {}, edit header_page)
  node.encode(:used(Node {}), edit root_page[start_of(root)..][..slot_size])
  pager.create(folder, [header_page, root_page])
}

fn Arena.new(take pages: Pager) -> Arena {
  header = pages.read(0, read_header)
    else fail Damaged { problem: "its header isn't one that this version can read" }
  last = NodeId.of(header.slot_count) else fail Damaged { problem: "it has no root" }
  if pages.page_count() != page_of(last) + 1 {
    fail Damaged {
      problem: "it has {pages.page_count()} pages, and should have {page_of(last) + 1}",
    }
  }

  Arena { pager: pages, header }
}

pub fn open_to_read(location: Location) -> Arena { Arena.new(pager.open_to_read(location)) }

// Runs `change` with the glossary to itself, and makes one commit of it unless it fails.
pub fn transact<E>(location: Location, change: fn(edit Arena) fails E | Damaged | io.Error) {
  var arena = Arena.new(pager.open_to_edit(location))
  before = arena.header
  {
    change(edit arena)
    if arena.header != before or arena.pager.has_changes() {
      arena.pager.write(0, (edit page) => {
        write_header(arena.header, edit page)
        page[stamp_at..payload_size].copy_from(Random.bytes(stamp_size))
      })
    }
  } catch e {
    (take arena.pager).abandon()
    fail e
  }

  (take arena.pager).commit()
}

pub fn Arena.page_count(self) -> Size { @pager.page_count() }

pub inline fn Arena.slot(edit self, id: NodeId) -> Slot {
  claim @has_only_read(old self)
  claim if succeeds and @reads_agree {
    if result is :used(found) { @holds(id, found) } else { not @branches.has(id) }
  }

  if id > @header.slot_count { fail no_such_node(id) }
  slot = @pager.read(page_of(id), page => node.decode(page[start_of(id)..][..slot_size]))
  @reads_agree = proof_only(
    @reads_agree and if slot is :used(found) { @holds(id, found) } else { not @branches.has(id) }
  )
  slot
}

inline fn Arena.put(edit self, id: NodeId, slot: Slot) {
  @pager.write(
    page_of(id),
    (edit page) => node.encode(slot, edit page[start_of(id)..][..slot_size]),
  )

  if slot is :used(stored) {
    @branches = proof_only(with_part(@branches, id, branch_of(stored)))
    @chains = proof_only(with_part(@chains, id, chain_of(stored)))
    @marks = proof_only(Marks { marks: with_part(@marks.marks, id, mark_of(stored)) })
  } else {
    @branches = proof_only(@branches.without(id))
  }
}

fn no_such_node(id: NodeId) -> Damaged {
  Damaged { problem: "a link leads to node {id}, which doesn't exist" }
}

pub inline fn Arena.get(edit self, id: NodeId) -> Node {
  claim @has_only_read(old self)
  claim if succeeds and @reads_agree { @holds(id, result) }

  :used(found) = @slot(id) else fail no_such_node(id)
  found
}

pub inline fn Arena.update(edit self, id: NodeId, change: fn(edit Node)) {
  var changed = @get(id)
  change(edit changed)
  @put(id, :used(changed))
}

// Stores a new node, in a freed slot if there is one.
pub fn Arena.allocate(edit self, new: Node) -> NodeId {
  // It never takes the slot of a node that's in use.
  claim if succeeds and @reads_agree and (old self).is_numbered() {
    not (old @branches).has(result) and @is_numbered()
  }

  claim if @reads_agree { old @reads_agree }
  claim if succeeds {
    identical(@branches, with_part(old @branches, result, branch_of(new)))
      and identical(@chains, with_part(old @chains, result, chain_of(new)))
      and identical(@marks.marks, with_part(old @marks.marks, result, mark_of(new)))
  }

  id = if @header.first_free is some(free) {
    :free(next) = @slot(free) else fail Damaged { problem: "node {free} is both free and in use" }
    @header.first_free = next
    free
  } else {
    @header.slot_count = @header.slot_count.checked_add(1) else fail Full {}
    if page_of(@header.slot_count) == @pager.page_count() { @pager.add_page() }
    @header.slot_count
  }

  @put(id, :used(new))
  @header.node_count += 1
  id
}

pub fn Arena.free(edit self, id: NodeId) {
  require id != root
  claim if succeeds { identical(@branches, (old @branches).without(id)) }
  claim if succeeds {
    identical(@lists(), (old self).lists()) and identical(@marks, old @marks)
  }

  @put(id, :free(@header.first_free))
  @header.first_free = id
  @header.node_count -= 1
}
