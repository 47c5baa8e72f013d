// Edits that are cut off one after another, so that a fault also hits the recovery from the last.
import io
import system { FakeDisk }
import ./arena
import ./audit
import ./edits { Term }
import ./fixtures { OlderJournal, SmallCache, location, scanned }
import ./model { Word }
import ./page { Damaged, page_size }
import ./tree

with Fs, Disk, FileInfo, FileControl = FakeDisk.new()

type Changes = Int where 0 <= it <= 24  // how many changes to the disk get through before a fault
type Fault = kill(Changes) | power_cut(Changes, seed: u8) | disk_error(Changes)

// It removes each of its terms that's there, and adds each that isn't.
data Attempt { toggled: List<Text>, cache_pages: SmallCache, fault: Fault, is_then_read: Bool }

const long_term = "c".repeat(120) + "ab"  // Its nodes don't fit in one page.
const script = "abcab{long_term}éba"

// Returns whether the edit was reported as saved.
fn try_edit(toggled: [Text], cache_pages: SmallCache) -> Bool {
  arena.transact(
    location(cache_pages),
    (edit nodes) => for term in toggled {
      if edits.remove(edit nodes, [Term(term)]).terms == 0 {
        _ = edits.add(edit nodes, [Term(term)])
      }
    },
  ) catch io.Error(_) {
    return false
  }

  true
}

fn toggle(terms: Set<Text>, toggled: [Text]) -> Set<Text> {
  var after = copy terms
  for term in toggled {
    if not after.add(term) { _ = after.swap_remove(term) }
  }

  after
}

// The terms that a reader finds. Its links have to be sound, and its scans exact.
fn saved_terms() -> Set<Text> {
  var nodes = arena.open_to_read(location(4)), terms = Set<Text>()
  audit.verify(edit nodes)
  tree.each_term(edit nodes, term => _ = terms.add(term.utf8_lossy()))
  expect scanned(edit nodes, script, piece_size: script.size) == model.search(terms, script)
  terms
}

// Makes each attempt on a glossary that has one of the `possible` sets of terms.
fn expect_survives(attempts: [Attempt], possible: [Set<Text>]) {
  [attempt, ..] = attempts else {
    // An edit with no fault finishes any recovery, and a power cut then loses nothing.
    expect try_edit([], 4) and io.list_names("g") == ["glossary.pages"]
    seen = saved_terms()
    Disk.restart(0)
    expect possible.has(seen) and saved_terms() == seen
    return
  }

  match attempt.fault {
    :kill(changes) => Disk.snapshot_at = changes
    :power_cut(changes, _) => Disk.power_loss_after = changes
    :disk_error(changes) => Disk.failing_changes = [changes]
  }

  is_saved = try_edit(attempt.toggled, attempt.cache_pages) and not Disk.has_snapshot()
  if attempt.fault is :power_cut(_, seed) { Disk.restart(seed) }
  (Disk.snapshot_at, Disk.failing_changes) = (-1, [])

  edited = possible.map(terms => toggle(terms, attempt.toggled))
  outcomes = if is_saved { edited } else { edited + possible }
  with Fs, Disk, FileInfo, FileControl = Disk.at_snapshot() {
    if attempt.is_then_read {
      seen = saved_terms()
      expect outcomes.has(seen)
      expect_survives(attempts[1..], [seen])
    } else {
      expect_survives(attempts[1..], outcomes)
    }
  }
}

data Drawn {
  words: List<Word>,
  toggles_long_term: Bool,
  cache_pages: SmallCache,
  fault: Fault,
  is_then_read: Bool,
} where words.size <= 4

type FewDrawn = List<Drawn> where it.size <= 6

test "each of a run of faulty edits is all or nothing, and lasts once it's saved or seen" (
  drawn: FewDrawn,
) {
  attempts = drawn.map(draw => Attempt {
    toggled: draw.words.map(word => word.text())
      + if draw.toggles_long_term { [long_term] } else { [] },
    cache_pages: draw.cache_pages,
    fault: draw.fault,
    is_then_read: draw.is_then_read,
  })

  arena.create("g")
  expect try_edit(["ab", "b"], 4)
  expect_survives(attempts, [Set.of(["ab", "b"])])
}

fn fault_after(changes: Changes) -> Fault {
  each(Fault.kill(changes), :power_cut(changes, u8(changes % 4)), :disk_error(changes))
}

test "a second fault at any point in the recovery from a first loses nothing" {
  set_time_limit(120s)
  arena.create("g")
  expect try_edit(["ab", "b"], 4)

  // The first edit adds a page, and the second frees its slots.
  first = Attempt {
    toggled: [long_term, "a"],
    cache_pages: 4,
    fault: fault_after(each(0..20)),
    is_then_read: false,
  }

  second = Attempt { ..first, toggled: [long_term, "ba"], fault: fault_after(each(0..12)) }
  expect_survives([first, second], [Set.of(["ab", "b"])])
}

// Makes an edit whose checkpoint fails, and returns the journal that it leaves.
fn edit_leaving_journal(toggled: [Text]) -> List<u8> {
  Disk.resize.answer_next(:failed(:full))
  expect try_edit(toggled, 4)
  io.read("g/glossary.journal")
}

test "a backup that's restored beside a later edit's journal isn't mixed with it" {
  arena.create("g")
  expect try_edit(["ab", long_term], 4)
  backup = io.read("g/glossary.pages")
  expect try_edit([long_term], 4)
  _ = edit_leaving_journal(["a"])

  io.save("g/glossary.pages", backup)
  expect arena.open_to_read(location(4)) fails Damaged { .. }
  expect try_edit(["b"], 4) fails Damaged { .. }
  expect io.read("g/glossary.pages") == backup

  io.remove("g/glossary.journal")
  expect saved_terms() == Set.of(["ab", long_term])
}

data Version { pages: List<u8>, terms: Set<Text> }
data Step { before: Version, journal: List<u8>, after: Version }

// It edits any one of the earlier versions, so their history may branch, as it does after a
// restore.
data Branch { from: u8, toggled: Word, also_toggled: Word?, toggles_long_term: Bool }
type FewBranches = List<Branch> where it.size <= 5

fn current_version() -> Version {
  Version { pages: io.read("g/glossary.pages"), terms: saved_terms() }
}

fn step_from(before: Version, toggled: [Text]) -> Step {
  io.save("g/glossary.pages", before.pages)
  journal = edit_leaving_journal(toggled)
  expect try_edit([], 4)
  Step { before, journal, after: current_version() }
}

// Beside this page file, the step's journal is read through, and then copied by the next edit.
fn expect_finished(pages: [u8], step: Step) {
  io.save("g/glossary.pages", pages)
  io.save("g/glossary.journal", step.journal)
  expect saved_terms() == step.after.terms
  expect try_edit([], 4) and current_version() == step.after
}

// Neither a reader nor an edit opens this pair of files, or changes either.
fn expect_refused(pages: [u8], journal: [u8]) {
  io.save("g/glossary.pages", pages)
  io.save("g/glossary.journal", journal)
  expect arena.open_to_read(location(4)) fails Damaged { .. }
  expect try_edit([], 4) fails Damaged { .. }
  expect io.read("g/glossary.pages") == pages
  expect io.read("g/glossary.journal") == journal
}

// Puts a journal beside each version of the page file in turn.
fn expect_only_fits_its_own(step: Step, versions: [Version]) {
  for version in versions {
    if version == step.before or version == step.after {
      expect_finished(version.pages, step)
    } else {
      expect_refused(version.pages, step.journal)
    }
  }
}

// Returns every version of a new glossary that's edited so, and the steps between them.
fn history_of(branches: [Branch]) -> (List<Version>, List<Step>) {
  arena.create("g")
  var versions: List<Version> = [current_version()], steps = List<Step>()
  for branch in branches {
    var toggled: List<Text> = [branch.toggled.text()]
    if branch.also_toggled is some(word) { toggled.push(word.text()) }
    if branch.toggles_long_term { toggled.push(long_term) }
    step = step_from(versions[branch.from % versions.size], toggled)
    versions.push(step.after)
    steps.push(step)
  }

  (versions, steps)
}

test "a journal is used with the version before or after its edit, and with no other" (
  branches: FewBranches,
) {
  (versions, steps) = history_of(branches)
  for step in steps { expect_only_fits_its_own(step, versions) }
}

const sector_size = 512

type InPage = Int where 0 <= it < page_size
type Sector = Int where 0 <= it < page_size / sector_size

// Something that happens to page 0.
type Damage =
  | flipped(from_end: InPage, bit: u8)
  | sector_filled(Sector, byte: u8)
  | all_filled(byte: u8)
  | cut_short(by: InPage)
  | misplaced  // page 1 is written over it

fn Damage.done_to(self, take pages: List<u8>) -> List<u8> {
  match self {
    :flipped(from_end, bit) => pages[page_size - 1 - from_end] ^= 1 << (bit % 8)
    :sector_filled(sector, byte) => pages[sector * sector_size..][..sector_size].fill(byte)
    :all_filled(byte) => pages[..page_size].fill(byte)
    :cut_short(by) => pages.truncate(page_size - 1 - by)
    :misplaced => pages.copy_items(page_size, 0, page_size)
  }

  pages
}

// Page 0 still shows its version, if it has kept either its checksum or all that that covers.
fn is_recognizable(damaged: [u8], intact: [u8]) -> Bool {
  at = page_size - 4
  damaged.size >= page_size
    and (damaged[at..page_size] == intact[at..page_size] or damaged[..at] == intact[..at])
}

test "however page 0 is damaged, a journal is only used if the page shows that it belongs" (
  branches: FewBranches,
  damage: Damage,
) {
  set_time_limit(120s)
  (versions, steps) = history_of(branches)
  for step in steps {
    for version in versions {
      damaged = damage.done_to(version.pages)
      belongs = version == step.before or version == step.after
      if belongs and is_recognizable(damaged, version.pages) {
        expect_finished(damaged, step)
      } else {
        expect_refused(damaged, step.journal)
      }
    }
  }
}

test "zeros in page 0's last sector hide its version, unless only its checksum was there" {
  arena.create("g")
  step = step_from(current_version(), ["a"])
  zeros = Damage.sector_filled(7, 0)
  expect_finished(zeros.done_to(step.before.pages), step)  // A new glossary has no stamp.
  expect_refused(zeros.done_to(step.after.pages), step.journal)
}

test "versions that have the same header are told apart" {
  arena.create("g")
  expect try_edit(["abc", "a"], 4)
  first = current_version()
  second = step_from(first, ["a", "ab"]).after
  expect_only_fits_its_own(step_from(second, ["b"]), [first, second])
}

test "a journal that doesn't belong isn't let in by damage to page 0" {
  arena.create("g")
  empty = current_version()
  var backup = step_from(empty, ["ab", long_term]).after.pages
  later = step_from(step_from(current_version(), [long_term]).after, ["a"])
  other = step_from(empty, ["ba"])

  backup[100] ^= 1
  expect_refused(backup, each(later.journal, other.journal))
}

test "a backup that's restored beside a journal from the first release isn't mixed with it" {
  arena.create("g")
  backup = step_from(current_version(), ["ab", long_term]).after
  later = step_from(step_from(backup, [long_term]).after, ["a"])
  expect_refused(backup.pages, OlderJournal.without_version.forged_from(later.journal))

  io.remove("g/glossary.journal")
  expect saved_terms() == backup.terms
}

test "an older journal is used as today's is if it records a version, and otherwise never" (
  branches: FewBranches,
  damage: Damage,
) {
  set_time_limit(120s)
  (versions, steps) = history_of(branches)
  for step in steps {
    without_flag = OlderJournal.without_flag.forged_from(step.journal)
    expect_only_fits_its_own(Step { ..step, journal: without_flag }, versions)

    without_version = OlderJournal.without_version.forged_from(step.journal)
    for version in versions {
      expect_refused(version.pages, without_version)
      expect_refused(damage.done_to(version.pages), without_version)
    }
  }
}

test "a journal mends a page 0 that its checkpoint tore, whichever sectors were written" {
  set_time_limit(120s)
  arena.create("g")
  step = step_from(current_version(), ["ab"])
  for written in 0..256 {
    var torn = copy step.before.pages
    for at in 0..page_size {
      if ((written >> (at / sector_size)) & 1) == 1 { torn[at] = step.after.pages[at] }
    }

    expect_finished(torn, step)
  }
}

test "a journal mends a page 0 whose write stopped short, even inside its checksum" {
  arena.create("g")
  step = step_from(current_version(), ["ab"])
  for written in [20, 512, 2048] + List.filled_by(20, left => page_size - left) {
    expect_finished(concat([step.after.pages[..written], step.before.pages[written..]]), step)
  }
}

test "a backup that's copied over the page file during an edit isn't mixed with it" {
  arena.create("g")
  backup = io.read("g/glossary.pages")
  expect try_edit(["ab"], 4)
  expect arena.transact(location(4), (edit nodes) => {
    _ = edits.add(edit nodes, ["b"])
    io.open_to_write("g/glossary.pages").write_at(0, backup)
  }) fails Damaged { .. }

  expect io.read("g/glossary.pages") == backup
}
