import random
import system { FakeDisk }
import ./arena
import ./audit
import ./fixtures { location }
import ./model { Word }
import ./node { NodeId }
import ./page { Damaged }
import ./tree { Entry }
import ./walks

with Fs, Disk, FileInfo, FileControl = FakeDisk.new()

// Each number in a removal picks a term that's there, and its words may or may not be.
type Edit = add(List<Word>) | remove(List<u8>, List<Word>)

// Every node in the tree, by its string.
fn nodes_by_string(edit nodes: Arena) -> Map<List<u8>, Entry> {
  var found = Map<List<u8>, Entry>()
  var pending: List<(List<u8>, Entry)> = [([], tree.entry(edit nodes, root))]
  while pending.pop() is some((string, entry)) {
    expect not found.has(string)
    found[string] = entry
    for below in tree.children(edit nodes, entry) {
      pending.push((string + [below.node.letter], below))
    }
  }

  found
}

fn expect_holds(edit nodes: Arena, terms: Set<Text>) {
  audit.verify(edit nodes)

  var listed = List<Text>()
  tree.each_term(edit nodes, term => listed.push(term.utf8_lossy()))
  expect listed == terms.keys().sorted() and nodes.header.term_count == terms.size

  needed = model.beginnings(terms)
  found = nodes_by_string(edit nodes)
  expect Set.of(found.keys()) == needed and nodes.header.node_count == needed.size

  var followers = Map<NodeId, Set<NodeId>>()
  for string, entry in found {
    if string.is_empty() { continue }
    fallback =
      model.longest_ending(string, ending => needed.has(ending)) else panic("the root is one")
    expect entry.node.fallback == found[fallback].id
    followers.get_or_insert(entry.node.fallback, Set()).add(entry.id)

    term = model.longest_ending(string, ending => ending.utf8() is some(text) and terms.has(text))
    expect entry.node.shorter_term == term.map(ending => found[ending].id)
  }

  for _, entry in found {
    firsts: List<NodeId?> = if entry.id == root {
      nodes.header.root_followers.map((_, id) => some(id))
    } else {
      [entry.node.first_follower]
    }

    linked = firsts.flat_map(first => walks.followers_from(edit nodes, first))
    expect linked.sorted() == (followers.get(entry.id) else Set()).keys().sorted()
  }
}

test "after each edit, the saved glossary is the one that its terms call for" (edits: List<Edit>) {
  arena.create("g")
  var terms = Set<Text>()
  for change in edits {
    before = copy terms
    var tally = Tally {}
    arena.transact(location(), (edit nodes) => match change {
      :add(words) => {
        tally = add(edit nodes, words.map(word => Term(word.text())))
        for word in words { terms.add(word.text()) }
      }
      :remove(picks, words) => {
        var unwanted = words.map(word => word.text())
        if not terms.is_empty() {
          unwanted += picks.map(pick => terms.keys()[pick % terms.size])
        }

        tally = remove(edit nodes, unwanted.map(term => Term(term)))
        terms.retain(term => not unwanted.has(term))
      }
    })

    expect tally.terms == (terms.size - before.size).abs()
    expect tally.nodes == (model.beginnings(terms).size - model.beginnings(before).size).abs()
    var saved = arena.open_to_read(location())
    expect_holds(edit saved, terms)
  }
}

test "an edit redirects just the links that have to move" (words: List<Word>, word: Word) {
  term = Term(word.text())
  others = words.map(other => other.text()).filter(other => other != term)
  arena.create("g")
  arena.transact(location(), (edit nodes) => {
    _ = add(edit nodes, others.map(other => Term(other)))
    moved = model.links_moved_by(term, Set.of(others))
    expect add(edit nodes, [term]).redirected == moved
    expect remove(edit nodes, [term]).redirected == moved
  })
}

test "a new term redirects only the links for which it's a longer ending" {
  arena.create("g")
  arena.transact(location(), (edit nodes) => {
    expect add(edit nodes, ["she", "ashes"]) == Tally { terms: 2, nodes: 8, redirected: 0 }

    // "sh" and "she" get new fallbacks. "ash" and "ashe" keep those two, which are longer.
    expect add(edit nodes, ["he"]) == Tally { terms: 1, nodes: 2, redirected: 2 }
    expect_holds(edit nodes, Set.of(["she", "ashes", "he"]))
  })
}

test "removing a term keeps the nodes that others need" {
  arena.create("g")
  arena.transact(location(), (edit nodes) => {
    _ = add(edit nodes, ["he", "hers", "her", "hero", "she"])
    expect remove(edit nodes, ["h", "herself", "x"]) == Tally {}
    expect remove(edit nodes, ["her"]) == Tally { terms: 1, nodes: 0, redirected: 0 }
    expect remove(edit nodes, ["hers"]) == Tally { terms: 1, nodes: 1, redirected: 0 }
    expect remove(edit nodes, ["hero"]) == Tally { terms: 1, nodes: 2, redirected: 0 }
    expect remove(edit nodes, ["he"]) == Tally { terms: 1, nodes: 2, redirected: 2 }
    expect_holds(edit nodes, Set.of(["she"]))
  })
}

test "edits reach every glossary of words of up to three a's and b's" {
  set_time_limit(120s)
  var words = List<Term>()
  for size in 1..=3 {
    for bits in 0..1 << size {
      words.push(Term(bits.to_radix(2, size).replace("0", "a").replace("1", "b")))
    }
  }

  // A Gray code passes through all 16,384 sets of those words, by changing one word at a time.
  arena.create("g")
  arena.transact(location(), (edit nodes) => {
    var terms = Set<Text>()
    for step in 1..1 << words.size {
      word = words[u32(step).trailing_zeros()]
      if terms.has(word) {
        _ = remove(edit nodes, [word])
        terms.retain(term => term != word)
      } else {
        _ = add(edit nodes, [word])
        terms.add(word)
      }

      expect_holds(edit nodes, terms)
    }
  })
}

test "a node with many children loses them in any order" (seed: u32) {
  var rng = random.new(seed), terms = List.filled_by(96, i => Term("x{Char(u8(32 + i))}"))
  rng.shuffle(edit terms)
  arena.create("g")
  arena.transact(location(), (edit nodes) => {
    _ = add(edit nodes, terms)
    while not terms.is_empty() {
      rng.shuffle(edit terms)
      expect remove(edit nodes, terms.split_off(terms.size - 12)).terms == 12
      expect_holds(edit nodes, Set.of(terms.map(term => Text(term))))
    }
  })
}

test "reverse links that form a loop fail an edit, and don't hang it" {
  arena.create("g")
  expect arena.transact(location(), (edit nodes) => {
    _ = add(edit nodes, ["ba"])
    id = nodes_by_string(edit nodes)[concat(["ba"])].id
    nodes.update(id, (edit node) => node.next_follower = id)
    _ = add(edit nodes, ["a"])
  }) fails Damaged { problem: "the reverse links form a loop" }
}
