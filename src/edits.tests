import system { FakeDisk }
import ./arena
import ./model { Word }
import ./pager { Location }
import ./tree { Entry }

with Fs, Disk, FileInfo, FileControl = FakeDisk.new()

type Edit = add(List<Word>)

fn location() -> Location { Location { folder: "g", cache_pages: 2 } }

// Every node in the tree, by its string.
fn nodes_by_string(edit nodes: Arena) -> Map<List<u8>, Entry> {
  var found = Map<List<u8>, Entry>()
  var pending: List<(List<u8>, Entry)> = [([], tree.entry(edit nodes, root))]
  while pending.pop() is some((string, entry)) {
    expect not found.has(string)
    found[string] = entry
    for below in tree.children(edit nodes, entry) {
      pending.push((string + [below.node.letter], below))
    }
  }

  found
}

fn expect_holds(edit nodes: Arena, terms: Set<Text>) {
  var listed = List<Text>()
  tree.each_term(edit nodes, term => listed.push(term.utf8_lossy()))
  expect listed == terms.keys().sorted() and nodes.header.term_count == terms.size

  needed = model.beginnings(terms)
  found = nodes_by_string(edit nodes)
  expect Set.of(found.keys()) == needed and nodes.header.node_count == needed.size
}

test "after each edit, the saved glossary is the one that its terms call for" (edits: List<Edit>) {
  arena.create("g")
  var terms = Set<Text>()
  for change in edits {
    before = copy terms
    var tally = Tally {}
    arena.transact(location(), (edit nodes) => match change {
      :add(words) => {
        tally = add(edit nodes, words.map(word => Term(word.text())))
        for word in words { terms.add(word.text()) }
      }
    })

    expect tally.terms == (terms.size - before.size).abs()
    expect tally.nodes == (model.beginnings(terms).size - model.beginnings(before).size).abs()
    var saved = arena.open_to_read(location())
    expect_holds(edit saved, terms)
  }
}
