// An edit reads and writes the pages that it's about, however many others there are.
import io
import system { FakeDisk }
import ./arena
import ./edits { Term }
import ./fixtures { create_with, location }
import ./model { Word }
import ./page { page_size }

with Fs, Disk, FileInfo, FileControl = FakeDisk.new()

type Edit = add(Term) | remove(Term)
type Step = add(Word) | remove(pick: u8)
type Steps = List<Step> where it.size <= 8

// In pages. `read` leaves out the journal, which is read back twice for each page that's written,
// and the read of page 0 by which the journal is matched to the page file.
data Cost { read: Int, written: Int }

const roomy_cache = 1000  // It holds every page, so none is read twice.

// Terms that fill about 40 pages. Each is an "x", some digits and then the ending.
fn crowd(ending: Str) -> List<Text> { List.filled_by(400, n => "x{n.zero_pad(3)}0123456{ending}") }

fn pages_read() -> Int { Disk.read_at_yielding.calls.size + Disk.read_at.calls.size }

fn cost_of(change: Edit) -> Cost {
  (reads, writes) = (pages_read(), Disk.write_at.calls.size)
  arena.transact(location(roomy_cache), (edit nodes) => match change {
    :add(term) => _ = edits.add(edit nodes, [term])
    :remove(term) => _ = edits.remove(edit nodes, [term])
  })

  // Each page goes to the journal and then to its place, and the journal has an end mark.
  new_writes = Disk.write_at.calls[writes..]
  expect new_writes.all(call => call.args.data.size == page_size)
  written = new_writes.size / 2
  journal_reads = if written > 0 { 2 * written + 2 } else { 0 }
  Cost { read: pages_read() - reads - journal_reads, written }
}

test "an edit leaves alone the pages of terms that have nothing to do with it" (steps: Steps) {
  create_with(crowd(""), roomy_cache)
  expect io.read("g/glossary.pages").size > 25 * page_size

  var terms = List<Term>()
  for step in steps {
    cost = match step {
      :add(word) => {
        terms.push(Term(word.text()))
        cost_of(:add(Term(word.text())))
      }
      :remove(pick) => {
        if terms.is_empty() { continue }
        cost_of(:remove(terms.remove(pick % terms.size)))
      }
    }

    // The header, the root's page, and the two pages that the words' nodes can be in.
    expect 2 <= cost.read <= 4 and cost.written <= 4
  }
}

test "an edit that changes nothing writes nothing" {
  create_with(["he", "hers"] + crowd(""), roomy_cache)
  change = each(Edit.add("he"), :remove("her"), :remove("she"))
  expect cost_of(change) == Cost { read: 2, written: 0 }
}

test "a repair stops at a node that has a longer ending" {
  // The whole crowd ends with "ca", which shields it from what happens to "a" and "ab".
  create_with(["a", "ca", "cab"] + crowd("ca"), roomy_cache)
  for change in [Edit.add("ab"), :remove("a"), :add("a"), :remove("ab")] {
    cost = cost_of(change)
    expect cost.read <= 3 and 2 <= cost.written <= 3
  }
}

test "a search for links to redirect doesn't write the pages that it looks at" {
  create_with(["a"] + crowd("a"), roomy_cache)
  cost = cost_of(:add("ab"))
  expect cost.read > 25 and cost.written == 3
}
