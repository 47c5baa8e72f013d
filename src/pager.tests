import file_details
import system { FakeDisk }
import tasks
import ./fixtures { SmallCache, location }
import ./page { blank_page, payload_size }

with Fs, Disk, FileInfo, FileControl = FakeDisk.new()

type Step = set(page: u8, value: u8) | grow | get(page: u8)
data Transaction { steps: List<Step>, gives_up: Bool }

fn first_bytes(folder: Path = "g") -> List<u8> {
  var pager = open_to_read(Location { ..location(), folder })
  List.filled_by(pager.page_count(), number => pager.read(u32(number), page => page[0]))
}

// Sets the first byte of four pages, and adds those that are missing.
fn set_four_pages(value: u8) {
  var pager = open_to_edit(location())
  for number in 0..4 {
    if number == pager.page_count() { pager.add_page() }
    pager.write(u32(number), (edit page) => page[0] = value)
  }

  pager.commit()
}

test "pages act like a list, and an edit that gives up leaves no trace" (
  cache_pages: SmallCache,
  transactions: List<Transaction>,
) {
  create("g", [blank_page()])
  var saved: List<u8> = [0]
  for transaction in transactions {
    var model = copy saved, pager = open_to_edit(location(cache_pages))
    for step in transaction.steps {
      match step {
        :set(page, value) => {
          pager.write(u32(page % model.size), (edit bytes) => bytes[0] = value)
          model[page % model.size] = value
        }
        :grow => {
          pager.add_page()
          model.push(0)
        }
        :get(page) =>
          expect pager.read(u32(page % model.size), bytes => bytes[0]) == model[page % model.size]
      }
    }

    expect pager.frames.size <= cache_pages
    if transaction.gives_up {
      pager.abandon()
    } else {
      pager.commit()
      saved = model
    }

    expect first_bytes() == saved
    expect io.list_names("g") == ["glossary.pages"]
  }
}

type Position = Int where 0 <= it < payload_size
data Write { page: u8, at: Position, value: u8 }

// The proofs about nodes take this for granted.
test "every byte of every page reads back as it was last written" (
  cache_pages: SmallCache,
  edits: List<List<Write>>,
) {
  var model = List.filled_by(6, number => List.filled(page_size, u8(number + 1)))
  create("g", model)
  for writes in edits {
    var pager = open_to_edit(location(cache_pages))
    for Write { page, at, value } in writes {
      pager.write(page % 6, (edit bytes) => bytes[at] = value)
      model[page % 6][at] = value
    }

    expect_pages(edit pager, model)
    pager.commit()
    var saved = open_to_read(location(cache_pages))
    expect_pages(edit saved, model)
  }
}

fn expect_pages(edit pager: Pager, model: [List<u8>]) {
  for number, expected in model {
    expect pager.read(u32(number), page => page[..payload_size] == expected[..payload_size])
  }
}

test "a new page is blank, even in a frame that held another" {
  create("g", [List.filled(page_size, 9)])
  var pager = open_to_edit(location(1))
  _ = pager.read(0, page => page[0])
  pager.add_page()
  expect_pages(edit pager, [List.filled(page_size, 9), blank_page()])
}

test "a spilled page that's damaged in the draft is reported" {
  create("g", [blank_page(), blank_page()])
  var pager = open_to_edit(location(1))
  pager.write(0, (edit page) => page[0] = 7)
  _ = pager.read(1, page => page[0])

  io.open_to_write("g/glossary.draft").write_at(9, [1])
  expect pager.read(0, page => page[0]) fails Damaged {
    problem: "the journal's copy of page 0 fails its checksum",
  }
}

test "an edit that loses power is all or nothing, and lasts if it succeeded" {
  create("g", [blank_page(), blank_page()])
  Disk.power_loss_after = each(0..24)
  succeeded = {
    set_four_pages(7)
    true
  } catch io.Error(_) {
    false
  }

  Disk.restart(each(0..6))
  seen = first_bytes()
  expect seen == [7, 7, 7, 7] or (not succeeded and seen == [0, 0])

  open_to_edit(location()).commit()
  expect first_bytes() == seen
  expect io.list_names("g") == ["glossary.pages"]
}

test "a page that's altered, or in another's place, is reported" {
  create("g", [blank_page(), blank_page()])
  var bytes = io.read("g/glossary.pages")
  if each(false, true) {
    bytes[page_size + 9] ^= 4
  } else {
    bytes.copy_items(0, page_size, page_size)
  }

  io.save("g/glossary.pages", bytes)

  expect first_bytes() fails Damaged { problem: "page 1 fails its checksum" }
}

test "a glossary is only made on request, and never over another" {
  expect first_bytes() fails FolderProblem.no_glossary
  expect set_four_pages(1) fails FolderProblem.no_glossary

  create("g", [blank_page()])
  set_four_pages(1)
  expect create("g", [blank_page()]) fails FolderProblem.already_exists
  expect first_bytes() == [1, 1, 1, 1]
}

test "an edit whose checkpoint fails is read from the journal, until the next edit moves it" {
  create("g", [blank_page()])
  Disk.resize.answer_next(:failed(:full))
  set_four_pages(7)
  expect io.list_names("g") == ["glossary.journal", "glossary.pages"]

  before = copy Fs.files
  expect first_bytes() == [7, 7, 7, 7]
  expect Fs.files == before

  open_to_edit(location()).commit()
  expect io.list_names("g") == ["glossary.pages"]
  expect first_bytes() == [7, 7, 7, 7]
}

test "a journal that has lost its page file isn't adopted by a new glossary" {
  create("g", [blank_page()])
  Disk.resize.answer_next(:failed(:full))
  set_four_pages(7)
  io.remove("g/glossary.pages")
  expect create("g", [blank_page()]) fails FolderProblem.already_exists
}

test "an edit stays with its own glossary when another takes the folder's name" {
  create("g", [blank_page()])
  create("other", [List.filled(page_size, 9)])
  var pager = open_to_edit(location())
  pager.write(0, (edit page) => page[0] = 7)

  io.rename("g", "moved")
  io.rename("other", "g")
  Disk.resize.answer_next(:failed(:full))  // This leaves the journal where it was committed.
  pager.commit()
  expect first_bytes() == [9]
  expect first_bytes("moved") == [7]
}

test "an edit that's waiting when its folder is replaced waits for the new one's readers" {
  create("g", [blank_page()])
  create("other", [List.filled(page_size, 9)])
  _ = tasks.all(
    () => {
      _ = tasks.sleep(1s)
      set_four_pages(7)
    },
    () => {
      old_reader = open_to_read(location())
      _ = tasks.sleep(2s)
      expect io.swap("g", "other")
      var new_reader = open_to_read(location())
      _ = take old_reader
      _ = tasks.sleep(2s)
      expect new_reader.read(0, page => page[0]) == 9
    },
  )

  expect first_bytes() == [7, 7, 7, 7] and first_bytes("other") == [0]
}

test "the draft and the journal have the page file's permissions" {
  create("g", [blank_page(), blank_page()])
  mode = each(0o600, 0o660)
  file_details.chmod("g/glossary.pages", mode)
  var pager = open_to_edit(location(1))
  for number in 0..2 { pager.write(u32(number), (edit page) => page[0] = 7) }
  expect file_details.metadata("g/glossary.draft", follow: false)?.mode == mode

  Disk.resize.answer_next(:failed(:full))
  pager.commit()
  expect file_details.metadata("g/glossary.journal", follow: false)?.mode == mode
}
