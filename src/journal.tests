import system { FakeDisk }

with Fs, Disk, FileInfo, FileControl = FakeDisk.new()

fn folder() -> io.Folder { io.Folder.open_to_edit("g") }
fn page_of(byte: u8) -> List<u8> { List.filled(page_size, byte) }

// Makes a page file of two pages, and a draft that changes the second and adds a third.
fn draft_edit(take first: List<u8> = page_of(1)) -> Journal {
  io.make_folders("g")
  seal(edit first, 0)
  io.save("g/pages", first + page_of(2))
  var draft = start_draft(folder(), 2, checksum_of(first))
  for (number, byte) in [(2, 8), (1, 6), (1, 7)] {
    var page = page_of(u8(byte))
    draft.write(u32(number), edit page)
  }

  draft
}

fn recover() {
  checkpoint(folder(), io.open_to_write("g/pages", create: false))
}

fn first_bytes() -> List<u8> { io.read("g/pages").chunks(page_size).map(page => page[0]) }

test "a draft reads back its latest copy of a page, and changes nothing else" {
  draft = draft_edit()
  var page = blank_page()
  expect draft.read(1, edit page) and page[0] == 7
  expect not draft.read(0, edit page)

  recover()
  expect first_bytes() == [1, 2]
}

test "a checkpoint moves a committed edit into the page file" {
  draft_edit().commit(folder())
  expect first_bytes() == [1, 2]

  recover()
  expect first_bytes() == [1, 7, 8]
  expect io.list_names("g") == ["pages"]
}

// Journals that were left on a disk depend on this layout.
test "an end mark's bytes" {
  var draft = draft_edit()
  (draft.old_page_count, draft.old_version) = (5, 0x0a0b_0c0d)
  draft.commit(folder())

  mark = io.read("g/glossary.journal")[2 * page_size..]
  expect sealed_number(mark) == 0xffff_ffff
  expect mark[..16].load_le32s(word => word) == [2, 5, 0x0a0b_0c0d, 1]
  expect mark[16..page_size - 8].all(byte => byte == 0)
}

test "a checkpoint that lost power is finished by the next one" {
  draft_edit().commit(folder())
  Disk.power_loss_after = each(0..8)
  recover() catch io.Error(_) {}
  Disk.restart(each(0..10))

  recover()
  expect first_bytes() == [1, 7, 8]
}

test "a damaged journal is reported, and none of it is copied" {
  draft_edit().commit(folder())
  var bytes = io.read("g/glossary.journal")
  position = each(0..3) * page_size
  match each(0..5) {
    0 => bytes[position + 100] ^= 1
    1 => bytes.truncate(position)
    2 => bytes.truncate(position + 100)
    3 => bytes.copy_items(position, (position + page_size) % (3 * page_size), page_size)
    else => bytes.remove_range(position, position + page_size)
  }

  io.save("g/glossary.journal", bytes)
  expect recover() fails Damaged { .. }
  expect first_bytes() == [1, 2]
}

test "a page 0 whose checksum happens to be 0 is a version like any other" {
  var first = page_of(1)
  first.store_le32(4, 0xe125_320f)
  draft = draft_edit(first)
  expect draft.old_version == 0
  draft.commit(folder())

  own = io.read("g/pages")
  var other = page_of(3)
  seal(edit other, 0)
  io.save("g/pages", other + page_of(2))
  expect recover() fails Damaged { .. }

  io.save("g/pages", own)
  recover()
  expect first_bytes() == [1, 7, 8]
}
