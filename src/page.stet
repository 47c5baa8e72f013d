// The unit of storage. A page is a payload, then its own number, then a checksum of both, so a page
// that is torn, altered or written to the wrong place is noticed when it's read.
import crc
import io
import system

pub const page_size = 4096
pub const payload_size = page_size - 8
const number_at = payload_size
const checksum_at = page_size - 4

pub type PageNumber = u32

// What was read from the disk can't be what the engine wrote.
pub data Damaged { problem: Text }

pub Damaged is Shown {
  fn text(self) -> LogLine { "the glossary is damaged: {system.unquoted_line(@problem)}" }
}

pub fn blank_page() -> List<u8> {
  claim result.size == page_size

  List.filled(page_size, u8(0))
}

// Where the page at this position in a file begins.
pub fn offset_of(position: u32) -> Int {
  claim result == 4096 * position

  Int(position) * page_size
}

// Puts a page's number and its checksum in it, just before it's written.
pub fn seal(edit page: [u8], number: PageNumber) {
  require page.size == page_size
  claim page[..payload_size] == (old page)[..payload_size]
  claim sealed_number(page) == number

  page.store_le32(number_at, number)
  page.store_le32(checksum_at, crc.crc32c(0, page[..checksum_at]))
}

pub fn checksum_of(page: [u8]) -> u32 {
  require page.size == page_size

  page.load_le32(checksum_at)
}

// Returns the number that a page was sealed with, or none if it has changed since.
pub fn sealed_number(page: [u8]) -> PageNumber? {
  require page.size == page_size

  if checksum_of(page) != crc.crc32c(0, page[..checksum_at]) { return none }
  page.load_le32(number_at)
}

// Reads the page at a position in a file. Returns its number, or none if it's cut short or damaged.
pub fn read_sealed(file: io.File, position: u32, edit page: [u8]) -> PageNumber? {
  require page.size == page_size
  claim if succeeds and result is some(number) { sealed_number(page) == number }

  if file.read_at(offset_of(position), edit page) < page_size { return none }
  sealed_number(page)
}

// Whether a page was sealed with this checksum, even if it has been damaged since. It shows that
// for as long as it has either the checksum or all the bytes that the checksum covers.
pub fn was_sealed_with(page: [u8], checksum: u32) -> Bool {
  require page.size == page_size

  // A page that's intact answers to its own checksum, and to no other.
  claim if sealed_number(page) is not none { result == (checksum == checksum_of(page)) }

  checksum == checksum_of(page) or checksum == crc.crc32c(0, page[..checksum_at])
}

// If a write stops at any byte, the page still shows either its old checksum or its new one.
pub proof fn torn_pages_are_known(before: [u8], after: [u8], written: Int) {
  require before.size == page_size, sealed_number(before) is not none
  require after.size == page_size, sealed_number(after) is not none
  require 0 <= written <= page_size

  spec torn = after[..written] + before[written..]
  claim was_sealed_with(torn, checksum_of(before)) or was_sealed_with(torn, checksum_of(after))
}

test "a sealed page gives its number back, until any byte changes" (
  number: PageNumber,
  position: u16,
  change: u8,
) {
  var page = blank_page()
  page[7] = 42
  seal(edit page, number)
  expect sealed_number(page) == number

  page[Int(position) % page_size] ^= change
  expect (sealed_number(page) is none) == (change != 0)
}

test "a page that was never written isn't sealed" { expect sealed_number(blank_page()) is none }
