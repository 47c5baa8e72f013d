import system { FakeDisk }
import ./arena
import ./model { Word }
import ./node { NodeId }
import ./pager { Location }
import ./tree { Entry }

with Fs, Disk, FileInfo, FileControl = FakeDisk.new()

type Edit = add(List<Word>)

fn location() -> Location { Location { folder: "g", cache_pages: 2 } }

// Every node in the tree, by its string.
fn nodes_by_string(edit nodes: Arena) -> Map<List<u8>, Entry> {
  var found = Map<List<u8>, Entry>()
  var pending: List<(List<u8>, Entry)> = [([], tree.entry(edit nodes, root))]
  while pending.pop() is some((string, entry)) {
    expect not found.has(string)
    found[string] = entry
    for below in tree.children(edit nodes, entry) {
      pending.push((string + [below.node.letter], below))
    }
  }

  found
}

fn expect_holds(edit nodes: Arena, terms: Set<Text>) {
  var listed = List<Text>()
  tree.each_term(edit nodes, term => listed.push(term.utf8_lossy()))
  expect listed == terms.keys().sorted() and nodes.header.term_count == terms.size

  needed = model.beginnings(terms)
  found = nodes_by_string(edit nodes)
  expect Set.of(found.keys()) == needed and nodes.header.node_count == needed.size

  var followers = Map<NodeId, Set<NodeId>>()
  for string, entry in found {
    if string.is_empty() { continue }
    fallback =
      model.longest_ending(string, ending => needed.has(ending)) else panic("the root is one")
    expect entry.node.fallback == found[fallback].id
    followers.get_or_insert(entry.node.fallback, Set()).add(entry.id)

    term = model.longest_ending(string, ending => ending.utf8() is some(text) and terms.has(text))
    expect entry.node.shorter_term == term.map(ending => found[ending].id)
  }

  for _, entry in found {
    firsts: List<NodeId?> = if entry.id == root {
      nodes.header.root_followers.map((_, id) => some(id))
    } else {
      [entry.node.first_follower]
    }

    linked = firsts.flat_map(first => links.followers_from(edit nodes, first))
    expect linked.sorted() == (followers.get(entry.id) else Set()).keys().sorted()
  }
}

test "after each edit, the saved glossary is the one that its terms call for" (edits: List<Edit>) {
  arena.create("g")
  var terms = Set<Text>()
  for change in edits {
    before = copy terms
    var tally = Tally {}
    arena.transact(location(), (edit nodes) => match change {
      :add(words) => {
        tally = add(edit nodes, words.map(word => Term(word.text())))
        for word in words { terms.add(word.text()) }
      }
    })

    expect tally.terms == (terms.size - before.size).abs()
    expect tally.nodes == (model.beginnings(terms).size - model.beginnings(before).size).abs()
    var saved = arena.open_to_read(location())
    expect_holds(edit saved, terms)
  }
}

test "a new term redirects only the links for which it's a longer ending" {
  arena.create("g")
  arena.transact(location(), (edit nodes) => {
    expect add(edit nodes, ["she", "ashes"]) == Tally { terms: 2, nodes: 8, redirected: 0 }

    // "sh" and "she" get new fallbacks. "ash" and "ashe" keep those two, which are longer.
    expect add(edit nodes, ["he"]) == Tally { terms: 1, nodes: 2, redirected: 2 }
    expect_holds(edit nodes, Set.of(["she", "ashes", "he"]))
  })
}
