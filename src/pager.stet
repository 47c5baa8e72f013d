// A folder's pages, seen through a cache of bounded size and under a lock.
//
// An edit never writes to the page file. Changed pages stay in the cache, or spill to the journal's
// draft when it's full, so an edit of any size is one commit. A reader writes nothing: if a crash
// has left a journal, it reads through that, and the next edit finishes the checkpoint.
import io
import system
import ./journal { Journal, pages_name }
import ./page { Damaged, PageNumber, checksum_of, page_size, read_sealed, seal, sealed_number }

pub type CacheSize = Int where 1 <= it < 1 << 32  // in pages

pub data Location { folder: Path, cache_pages: CacheSize }

pub table FolderProblem | message: LogLine {
  no_glossary           | "there's no glossary in that folder, so create one first"
  already_exists        | "that folder already has a glossary"
}

pub FolderProblem is Shown {
  fn text(self) -> LogLine { @message }
}

// What the cache knows about one page's worth of its memory.
type Frame { number: PageNumber? = none, is_dirty: Bool = false, was_used: Bool = false }

pub type Pager {
  folder: io.Folder,
  cache_pages: CacheSize,
  lock: io.Lock,
  file: io.File,
  journal: Journal?,  // an editor's draft, or the committed journal that a reader found
  saved_page_count: u32,
  saved_version: u32 = 0,  // the checksum that page 0 had when it was opened
  frame_of: List<u32?>,    // for every page, the frame that holds it
  frames: List<Frame> = [],
  memory: List<u8> = [],  // the frames' bytes, end to end
  clock_hand: Size = 0,
}

const patience = 10s

// Each try at a lock begins by polling it often, so the later tries are long.
const later_try = 1h

// A command's wait for other commands, which it mentions once if that goes on.
type Wait { since: MonotonicTime, was_mentioned: Bool = false }

fn Wait.new() -> Wait { Wait { since: Clock.monotonic() } }

// Locks a folder, however long that takes.
fn Wait.lock(edit self, folder: io.Folder, is_shared: Bool) -> io.Lock {
  loop {
    left = patience - (Clock.monotonic() - @since)
    limit = if @was_mentioned { later_try } else { left.clamp(0s, patience) }
    return folder.lock(limit, shared: is_shared) catch io.Error { reason: :busy, .. } {
      if not @was_mentioned {
        Log.line("glossary: waiting for another command on this glossary")
      }

      @was_mentioned = true
      continue
    }
  }
}

// Makes the folder if it's missing, and a page file in it that has these pages.
pub fn create(path: Path, take pages: List<List<u8>>) {
  folder = io.Folder.open_or_create(path)
  var wait = Wait.new()
  _lock = wait.lock(folder, is_shared: false)
  if folder.exists(journal.journal_name) { fail FolderProblem.already_exists }

  for number in 0..pages.size { seal(edit pages[number], u32(number)) }
  folder.save_new(pages_name, pages.flat_map(page => page)) catch io.Error { reason: :exists, .. } {
    fail FolderProblem.already_exists
  }
}

// Locks the folder that's at a path. If another takes its place during the wait, it locks that one.
fn lock_folder(path: Path, is_edit: Bool) -> (io.Folder, io.Lock) {
  var wait = Wait.new()
  loop {
    folder = if is_edit { io.Folder.open_to_edit(path) } else { io.Folder.open_to_read(path) }
    lock = wait.lock(folder, is_shared: not is_edit)
    if folder.stat() is some(locked) and io.stat(path) is some(now) and now.is_same_file(locked) {
      return (folder, lock)
    }
  }
}

fn open_locked(path: Path, is_edit: Bool) -> (io.Folder, io.Lock, io.File) {
  {
    (folder, lock) = lock_folder(path, is_edit)
    file = if is_edit {
      folder.open_to_write(pages_name, create: false)
    } else {
      folder.open(pages_name)
    }

    (folder, lock, file)
  } catch io.Error { reason: :missing, .. } {
    fail FolderProblem.no_glossary
  }
}

fn Pager.new(
  take folder: io.Folder,
  cache_pages: CacheSize,
  take lock: io.Lock,
  take file: io.File,
) -> Pager {
  committed = journal.open(folder)
  if committed is some(found) { found.check_belongs_to(file) }
  count = if committed is some(found) { found.page_count() } else { whole_pages_in(file) }
  if count == 0 { fail Damaged { problem: "the page file is empty" } }

  frame_of = List<u32?>.filled(count, none)
  var pager = Pager {
    folder,
    cache_pages,
    lock,
    file,
    journal: committed,
    saved_page_count: count,
    frame_of,
  }

  pager.saved_version = pager.read(0, checksum_of)
  pager
}

fn whole_pages_in(file: io.File) -> u32 {
  u32.of(file.size() / page_size) else fail Damaged { problem: "the page file is too long" }
}

// Opens the pages beside other readers. It waits for an edit that's under way.
pub fn open_to_read(location: Location) -> Pager {
  (folder, lock, file) = open_locked(location.folder, is_edit: false)
  Pager.new(folder, location.cache_pages, lock, file)
}

// Opens the pages for one edit, once nobody else is using them, and recovers from any crash.
pub fn open_to_edit(location: Location) -> Pager {
  (folder, lock, file) = open_locked(location.folder, is_edit: true)
  journal.checkpoint(folder, file)
  journal.discard_draft(folder)
  Pager.new(folder, location.cache_pages, lock, file)
}

// Saves all that was written. If that fails, either all of it is saved or none is.
pub fn Pager.commit(take self) {
  {
    for frame in 0..@frames.size { @spill(frame) }
    if @journal.take() is some(draft) { draft.commit(@folder) }
  } catch e {
    @abandon()
    fail e
  }

  journal.checkpoint(@folder, @file) catch io.Error(e) {
    Log.line("the edit is saved, but stays in the journal until the next one: {e}")
  }
}

// Gives up an edit. This only frees the draft's space early, since the next edit discards it too.
pub fn Pager.abandon(take self) {
  journal.discard_draft(@folder) catch _ {}
}

pub fn Pager.page_count(self) -> Size { @frame_of.size }

// Whether an edit has anything to commit.
pub fn Pager.has_changes(self) -> Bool {
  @journal is not none or @frames.any(frame => frame.is_dirty)
}

pub inline fn Pager.read<T: Owned>(edit self, number: PageNumber, look: fn([u8]) -> T) -> T {
  start = @frame_with(number) * page_size
  look(@memory[start..start + page_size])
}

// Lets `change` edit a page. Nothing is saved before `commit`.
pub inline fn Pager.write(edit self, number: PageNumber, change: fn(edit [u8])) {
  frame = @frame_with(number)
  @frames[frame].is_dirty = true
  start = frame * page_size
  change(edit @memory[start..start + page_size])
}

// Adds a page of zeros at the end.
pub fn Pager.add_page(edit self) {
  frame = @vacate_frame()
  start = frame * page_size
  @memory[start..start + page_size].fill(0)
  @frames[frame] = Frame { number: u32(@frame_of.size), is_dirty: true }
  @frame_of.push(u32(frame))
}

inline fn Pager.frame_with(edit self, number: PageNumber) -> Int {
  frame = @frame_of[number] else @load(number)
  @frames[frame].was_used = true
  frame
}

fn Pager.load(edit self, number: PageNumber) -> u32 {
  // A page only enters the cache if it has passed its checksum, and has the right number.
  claim if succeeds {
    sealed_number(@memory[result * page_size..][..page_size]) == number
  }

  frame = @vacate_frame()
  start = frame * page_size
  edit page = @memory[start..start + page_size]
  is_in_journal = @journal is some(newer) and newer.read(number, edit page)
  if not is_in_journal and read_sealed(@file, number, edit page) != number {
    fail Damaged { problem: "page {number} fails its checksum" }
  }

  @frames[frame] = Frame { number }
  @frame_of[number] = u32(frame)
  u32(frame)
}

// Returns a frame that holds no page. Once the cache is full, the clock algorithm picks a page that
// hasn't been used lately to give way.
fn Pager.vacate_frame(edit self) -> Int {
  if @frames.size < @cache_pages {
    @frames.push(Frame {})
    @memory.grow_by(page_size, 0)
    return @frames.size - 1
  }

  while replace(edit @frames[@clock_hand].was_used, false) { @advance_clock() }
  frame = @clock_hand
  @advance_clock()
  @spill(frame)
  if @frames[frame].number.take() is some(number) { @frame_of[number] = none }
  frame
}

fn Pager.advance_clock(edit self) { @clock_hand = (@clock_hand + 1) % @frames.size }

// Writes a frame's page to the draft, if it has changed.
fn Pager.spill(edit self, frame: Int) {
  Frame { number: some(number), is_dirty: true, .. } = @frames[frame] else return
  if @journal is none {
    @journal = journal.start_draft(@folder, @saved_page_count, @saved_version)
  }

  edit draft = @journal else panic("the draft was just started")
  start = frame * page_size
  draft.write(number, edit @memory[start..start + page_size])
  @frames[frame].is_dirty = false
}
