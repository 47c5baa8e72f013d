import system { FakeDisk }
import ./fixtures { location }
import ./page { page_size }

with Fs, Disk, FileInfo, FileControl = FakeDisk.new()

type Step = allocate(Node) | update(choice: u8, Node) | free(choice: u8)
type GaveUp {}

const one_page = 1  // With this cache, each page that's used pushes out the last.

test "nodes keep their values, and freed slots are used before new ones" (edits: List<List<Step>>) {
  create("g")
  var model = Map<NodeId, Node>(), most_nodes = 0

  // These nearly fill the first page, so that the steps cross into the second.
  filler = List<Step>.filled(slots_per_page - 3, :allocate(Node { letter: 'x' }))
  for steps in [filler] + edits {
    transact(
      location(one_page),
      (edit arena) => for step in steps {
        match step {
          :allocate(new) => {
            id = arena.allocate(new)
            expect id != root and not model.has(id)
            model[id] = new
            most_nodes = max(most_nodes, model.size)
          }
          :update(choice, new) => if not model.is_empty() {
            id = model.keys()[choice % model.size]
            arena.update(id, (edit node) => node = new)
            model[id] = new
          }
          :free(choice) => if not model.is_empty() {
            id = model.keys()[choice % model.size]
            arena.free(id)
            _ = model.swap_remove(id)
            expect arena.get(id) fails Damaged { .. }
          }
        }
      },
    )

    var saved = open_to_read(location(one_page))
    for id, expected in model { expect saved.get(id) == expected }
    expect saved.header.node_count == model.size + 1
    expect saved.header.slot_count == most_nodes + 1
  }
}

test "an edit that fails saves nothing" {
  create("g")
  before = io.read("g/glossary.pages")
  expect transact(location(one_page), (edit arena) => {
    for _ in 0..300 { _ = arena.allocate(Node {}) }
    fail GaveUp {}
  }) fails GaveUp {}

  expect io.list_names("g") == ["glossary.pages"] and io.read("g/glossary.pages") == before
}

test "a page file that was cut short is reported" {
  create("g")
  io.open_to_write("g/glossary.pages").resize(each(0, 100, page_size, 2 * page_size - 1))
  expect open_to_read(location(one_page)) fails Damaged { .. }
}

test "the last id is never passed" {
  create("g")
  expect transact(location(one_page), (edit arena) => {
    arena.header.slot_count = 0xffff_ffff
    _ = arena.allocate(Node {})
  }) fails Full {}
}

test "the largest header is saved and read back" {
  create("g")
  followers = Map.of(List.filled_by(256, i => u8(i)), letter => (letter, NodeId(0xffff_ffff)))
  transact(location(one_page), (edit arena) => arena.header.root_followers = followers)
  expect open_to_read(location(one_page)).header == Header { root_followers: followers }
}

test "a glossary in another release's layout is refused" {
  create("g")
  var pages = pager.open_to_edit(location(one_page))
  pages.write(0, (edit page) => page[magic.size - 2] += 1)
  pages.commit()
  expect open_to_read(location(one_page)) fails Damaged {
    problem: "its header isn't one that this version can read",
  }
}

test "a free list that leads to a node in use doesn't cost that node" {
  create("g")
  expect transact(location(one_page), (edit arena) => {
    arena.header.first_free = arena.allocate(Node {})
    _ = arena.allocate(Node {})
  }) fails Damaged { problem: "node 2 is both free and in use" }
}
