import system { FakeDisk }
import ./arena
import ./edits
import ./fixtures { location }
import ./scan { Scanner }

with Fs, Disk, FileInfo, FileControl = FakeDisk.new()

type Field =
  | first_child
  | zero_sibling
  | one_sibling
  | fallback
  | shorter_term
  | first_follower
  | next_follower
  | previous_follower
  | depth
  | is_term

// A small glossary that has every kind of link, and some free slots.
fn with_sample(work: fn(edit Arena)) {
  arena.create("g")
  arena.transact(location(), (edit nodes) => {
    _ = edits.add(edit nodes, ["he", "she", "zz", "his", "hers", "e"])
    _ = edits.remove(edit nodes, ["zz"])
    verify(edit nodes)
    work(edit nodes)
  })
}

fn altered(node: Node, field: Field, value: u32) -> Node {
  link = NodeId.of(value)
  match field {
    :first_child => Node { ..node, first_child: link }
    :zero_sibling => Node { ..node, zero_sibling: link }
    :one_sibling => Node { ..node, one_sibling: link }
    :fallback => Node { ..node, fallback: link else root }
    :shorter_term => Node { ..node, shorter_term: link }
    :first_follower => Node { ..node, first_follower: link }
    :next_follower => Node { ..node, next_follower: link }
    :previous_follower => Node { ..node, previous_follower: link }
    :depth => Node { ..node, depth: value }
    :is_term => Node { ..node, is_term: not node.is_term }
  }
}

// The wrong values have good checksums, as they would after a bug in a repair.
test "any wrong link is reported, and doesn't hang or crash a reader" {
  with_sample(
    (edit nodes) => for id in root..=nodes.header.slot_count {
      :used(original) = nodes.slot(id) else continue
      for field in Field.all {
        for value in 0..=nodes.header.slot_count + 1 {
          wrong = altered(original, field, value)
          if wrong == original { continue }

          nodes.update(id, (edit node) => node = wrong)
          expect verify(edit nodes) fails Damaged { .. }
          var scanner = Scanner.new(edit nodes)
          scanner.feed(edit nodes, "ushers his e", _ => {}) catch Damaged(_) {}
          tree.each_term(edit nodes, _ => {}) catch Damaged(_) {}
          nodes.update(id, (edit node) => node = original)
        }
      }
    }
  )
}

test "a wrong header or a leaked slot is reported" {
  with_sample((edit nodes) => {
    match each(0..6) {
      0 => nodes.header.term_count -= 1
      1 => nodes.header.node_count += 1
      2 => nodes.header.first_free = none
      3 => nodes.header.first_free = root
      4 => _ = nodes.header.root_followers.swap_remove('h')
      else => _ = nodes.allocate(Node { depth: 1 })
    }

    expect verify(edit nodes) fails Damaged { .. }
  })
}
