// What a script's bytes say about its characters and its columns.

pub const max_character_bytes = 4

pub const byte_order_mark = "\u{feff}"
pub const utf16_byte_order_marks: List<List<u8>> = [[0xff, 0xfe], [0xfe, 0xff]]

pub fn starts_character(byte: u8) -> Bool { (byte & 0xc0) != 0x80 }

// Counts the columns of a script's current line, from 1.
pub type Columns { count: Int }

// A byte-order mark is scanned like any other character, but editors don't give it a column.
pub fn Columns.new(has_byte_order_mark: Bool) -> Columns {
  Columns { count: if has_byte_order_mark { -1 } else { 0 } }
}

pub fn Columns.add(edit self, byte: u8) { @count += Int(starts_character(byte)) }

pub fn Columns.start_line(edit self) { @count = 0 }

// The column in which this many of the latest characters start. What comes before the first column,
// as that mark does, is taken to be in it.
pub fn Columns.start_of_last(self, characters: Int) -> Int { max(@count - characters + 1, 1) }
