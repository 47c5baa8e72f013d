// The redo journal, which makes an edit of many pages all or nothing.
//
// An edit writes a copy of each page that it changes to a draft. To commit, it adds an end mark,
// syncs the draft and renames it to be the journal. A checkpoint then copies those pages into the
// page file, and removes the journal. So a draft means nothing after a crash, and a journal is
// always whole: one that isn't has been damaged, and is reported instead of dropped.
//
// A *version* is one state of the whole page file, and each edit makes a new one. A journal only
// makes sense with the version that it was written for, and a restored backup may be another. A
// version is known by the checksum of its page 0, so each edit has to make that page unlike any
// other version's.
import io
import ./page {
  Damaged, PageNumber, blank_page, checksum_of, offset_of, page_size, read_sealed, seal,
  sealed_number, was_sealed_with,
}

// The end mark is a page with a number that no real page has.
const end_mark_number: PageNumber = 0xffff_ffff

data EndMark {
  page_count: u32,  // of the pages before it in the journal
  old_page_count: u32,
  old_version: u32?,  // the program's first release recorded none
}

// Where its fields are. Each has four bytes, and the rest of the payload is zeros.
const page_count_at = 0
const old_page_count_at = 4
const old_version_at = 8

// This field is 1 if a version is recorded, which tells a version of 0 from none. Earlier releases
// left it as 0, so any other version counts without it.
const version_flag_at = 12

fn EndMark.encode(self) -> List<u8> {
  claim result.size == page_size and decode_end_mark(result) == self

  var page = blank_page()
  page.store_le32(page_count_at, @page_count)
  page.store_le32(old_page_count_at, @old_page_count)
  page.store_le32(old_version_at, @old_version else 0)
  page.store_le32(version_flag_at, u32(@old_version is not none))
  page
}

fn decode_end_mark(page: [u8]) -> EndMark {
  require page.size == page_size

  version = page.load_le32(old_version_at)
  has_version = version != 0 or page.load_le32(version_flag_at) == 1
  EndMark {
    page_count: page.load_le32(page_count_at),
    old_page_count: page.load_le32(old_page_count_at),
    old_version: if has_version { version } else { none },
  }
}

// A draft, or a committed journal.
pub type Journal {
  file: io.File,
  positions: Map<PageNumber, u32>,  // where each page's copy is in the file
  old_page_count: u32,              // the size of the page file before this edit
  old_version: u32,                 // and its version then
}

pub const pages_name = "glossary.pages"
const draft_name = "glossary.draft"
pub const journal_name = "glossary.journal"

// Begins a draft, with the page file's permissions. Any earlier one has to have been discarded.
pub fn start_draft(folder: io.Folder, old_page_count: u32, old_version: u32) -> Journal {
  file = folder.create_new(draft_name, replacing: pages_name)
  Journal { file, positions: Map(), old_page_count, old_version }
}

pub fn discard_draft(folder: io.Folder) { folder.remove(draft_name, durable: false) }

// Seals a page and puts it in the draft, in place of any earlier copy.
pub fn Journal.write(edit self, number: PageNumber, edit page: [u8]) {
  require page.size == page_size, number != end_mark_number

  next = u32(@positions.size)
  position = @positions.get_or_insert(number, next)
  seal(edit page, number)
  @file.write_at(offset_of(position), page)
}

// Reads the edit's copy of a page, or returns false if the edit didn't change that page.
pub fn Journal.read(self, number: PageNumber, edit page: [u8]) -> Bool {
  claim if succeeds { result == @positions.has(number) }
  claim if succeeds and result { page.size == page_size and sealed_number(page) == number }

  position = @positions.get(number) else return false
  if read_sealed(@file, position, edit page) != number {
    fail Damaged { problem: "the journal's copy of page {number} fails its checksum" }
  }

  true
}

// The size that the page file has once this edit is in it.
pub fn Journal.page_count(self) -> u32 {
  highest = @positions.keys().max() else return @old_page_count
  max(@old_page_count, highest + 1)
}

// Makes a draft the journal. The rename is the moment at which the edit happens.
pub fn Journal.commit(take self, folder: io.Folder) {
  // The draft is on the disk, with nothing written after the sync, before it becomes the journal.
  claim before io.Folder.rename(_, _, _) {
    any io.File.sync(synced) returned _ { synced.name == old @file.name }
  }

  claim before io.File.write_at(_, _, _) { io.File.sync never called }
  claim if succeeds { io.Folder.rename(durable: true) returned _ }

  count = u32(@positions.size)
  var mark = EndMark {
    page_count: count,
    old_page_count: @old_page_count,
    old_version: @old_version,
  }.encode()

  seal(edit mark, end_mark_number)
  @file.write_at(offset_of(count), mark)
  @file.sync()
  (take @file).close()
  folder.rename(draft_name, journal_name)
}

spec fn lists_all_read(positions: Map<PageNumber, u32>) -> Bool {
  every read_sealed(_, position, _) returned sealed {
    sealed is some(number) and (number == end_mark_number or positions.get(number) == position)
  }
}

// The names in the folder have been put on the disk.
spec fn is_synced(folder: io.Folder) -> Bool {
  any io.Folder.sync(synced, path) returned _ { synced.name == folder.name and path == "" }
}

// Opens the committed journal, if there is one, and verifies all of it.
pub fn open(folder: io.Folder) -> Journal? {
  claim if succeeds and result is not none { is_synced(folder) }

  // It lists every page before the end mark, each by the number that it was sealed with.
  claim if succeeds and result is some(found) {
    lists_all_read(found.positions) and any read_sealed(_, position, _) returned number {
      number == end_mark_number and position == found.positions.size
    }
  }

  file = folder.open(journal_name) catch io.Error { reason: :missing, .. } { return none }

  // Whoever renamed the journal may have been killed before its name was on the disk. Nobody may
  // see its edit, or copy it, while a power cut could still undo it.
  folder.sync()

  var positions = Map<PageNumber, u32>(), page = blank_page()
  loop {
    position = u32(positions.size)
    number = read_sealed(file, position, edit page)
      else fail Damaged { problem: "the journal is cut short or fails its checksum" }
    if number == end_mark_number { break }
    if positions.has(number) {
      fail Damaged { problem: "the journal has page {number} twice" }
    }

    positions[number] = position
  }

  mark = decode_end_mark(page)
  if Int(mark.page_count) != positions.size {
    fail Damaged { problem: "the journal's end mark doesn't match its pages" }
  }

  old_version = mark.old_version else fail Damaged {
    problem: "{journal_name} doesn't record which page file it's for. Finish its edit with the version of this program that began it, or remove the journal if you restored a backup",
  }

  Journal { file, positions, old_page_count: mark.old_page_count, old_version }
}

// Fails unless page 0 shows that the page file is the version from before this edit, or that the
// edit is being copied to it. A checkpoint that's cut off may have torn that page.
pub fn Journal.check_belongs_to(self, pages: io.File) {
  var found = blank_page(), newer = blank_page()
  if pages.read_at(offset_of(0), edit found) == page_size {
    if was_sealed_with(found, @old_version) { return }
    if @read(0, edit newer) and was_sealed_with(found, checksum_of(newer)) { return }
  }

  if sealed_number(found) != 0 {
    fail Damaged {
      problem: "page 0 fails its checksum, and doesn't show that {journal_name} was written for it",
    }
  }

  fail Damaged {
    problem: "{journal_name} is for another version of its page file. If you restored a backup that has no journal, remove this one",
  }
}

spec fn was_matched(pages: io.File) -> Bool {
  any Journal.check_belongs_to(_, checked) returned _ { checked.name == pages.name }
}

spec fn was_written(number: PageNumber) -> Bool {
  any io.File.write_at(_, at, _) returned _ { at == offset_of(number) }
}

// Moves a committed edit into the page file, if there is one. It's safe to repeat after any
// failure.
pub fn checkpoint(folder: io.Folder, pages: io.File) {
  // The page file only changes while a whole journal is safely on the disk.
  claim before io.File.resize(_, _) { open returned some(_) and is_synced(folder) }
  claim before io.File.write_at(_, _, _) { open returned some(_) and is_synced(folder) }

  // It's never cut or written to for another version's journal.
  claim before io.File.resize(file, _) { was_matched(file) }
  claim before io.File.write_at(file, _, _) { was_matched(file) }

  // The journal is only removed once all that was written to the page file is on the disk.
  claim before io.Folder.remove(_, _) {
    any io.File.sync(synced) returned _ { synced.name == pages.name }
  }

  claim before io.Folder.remove(_, _) { io.File.write_at never failed }
  claim after io.File.sync(_) returned _ { io.File.write_at never called }

  // Each write is of a whole page that was read from the journal, and goes to that page's place.
  claim before io.File.write_at(file, at, bytes) {
    file.name == pages.name
      and any Journal.read(_, number, page) returned true {
        bytes == page and at == offset_of(number) and sealed_number(bytes) == number
      }
  }

  // No page is left out: the journal is only removed once each of its pages has been written.
  claim open.calls.size <= 1
  claim before io.Folder.remove(_, _) {
    any open returned some(committed) {
      every number, _ in committed.positions { was_written(number) }
    }
  }

  // A journal that's there is finished, and nothing is cut off but what its edit added.
  claim if succeeds { open returned _ }
  claim if succeeds {
    after open returned some(_) { io.Folder.remove returned _ }
  }

  claim before io.File.resize(_, size) {
    io.File.write_at never called
      and any open returned some(committed) { size == offset_of(committed.old_page_count) }
  }

  committed = open(folder) else return
  committed.check_belongs_to(pages)

  // After a failed sync, blocks that were new to a file may never be saved, even if they're written
  // again. Cutting them off first makes them new again.
  pages.resize(offset_of(committed.old_page_count))
  var page = blank_page()
  numbers = committed.positions.keys().sorted()
  for done, number in numbers {
    invariant every i in 0..done { was_written(numbers[i]) }

    if not committed.read(number, edit page) { panic("the journal has the pages that it lists") }
    pages.write_at(offset_of(number), page)
  }

  pages.sync()
  folder.remove(journal_name)
}
