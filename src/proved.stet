// The parts' claims, put together. The program doesn't call any of this.
import ./arena { Arena, Header }
import ./edits { Term, is_among }
import ./mirror { branch_of, chain_of, mark_of }
import ./node { Node, NodeId, root }
import ./proofs/searches
import ./rules { Occurrence }
import ./scan { Scanner }

// Edits keep a glossary sound, and a new one starts that way.
pub proof fn a_new_glossary_is_sound(arena: Arena) {
  require arena.header == Header {}, arena.places.is_empty(), arena.ranks.is_empty()
  require arena.branches == SpecMap<NodeId, mirror.Branch>().with_entry(root, branch_of(Node {}))
  require arena.chains == SpecMap<NodeId, mirror.Chain>().with_entry(root, chain_of(Node {}))
  require arena.marks.mark(root) == mark_of(Node {})
  claim arena.is_sound() and every string: List<u8> { not arena.has_term(string) }

  prove arena.shape().spells_strings()
  prove arena.shape().is_tree()
  prove arena.lists().are_sound()
  prove arena.is_linked()
}

// After any edits, a scan reports a string at an offset if it's a term that's there, and only then.
pub fn edit_and_scan(
  edit arena: Arena,
  added: [Term],
  removed: [Term],
  pieces: [List<u8>],
) -> Scanner {
  spec before = old arena
  claim if succeeds and arena.reads_agree and before.is_sound() {
    every string: List<u8> {
      every offset: Int {
        is_term =
          (before.has_term(string) or is_among(added, string)) and not is_among(removed, string)
        result.reported.has(Occurrence { offset, term: string })
          == (is_term and appears_at(pieces.flat_map(piece => piece), string, offset))
      }
    }
  }

  _ = edits.add(edit arena, added)
  _ = edits.remove(edit arena, removed)
  spec edited = arena
  prove if arena.reads_agree and before.is_sound() { arena.is_machine() }

  var scanner = Scanner.new(edit arena)
  for done, piece in pieces {
    invariant arena.has_only_read(edited)
      and scanner.script == pieces[..done].flat_map(each => each)
    invariant if arena.reads_agree and before.is_sound() { scanner.is_exact(arena) }

    scanner.feed(edit arena, piece, _ => {})
  }

  proof if arena.reads_agree and before.is_sound() {
    searches.search_finds_just_terms(arena.shape(), arena.marks, scanner.script, scanner.reported)
  }

  scanner
}
