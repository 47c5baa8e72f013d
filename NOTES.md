# Notes

## Rules that must always hold
1. A scan prints exactly the occurrences that trying every term at every place would give, by the rules
   of its options, overlaps included. Each is printed once, in order and by the end of its line, however
   the script arrives in pieces.
2. A scan that nothing else stops exits with 0 just when its script is valid UTF-8 with no NUL, however
   the script arrives in pieces. It prints the same occurrences whatever its exit code.
3. A scan writes nothing to the folder, and its memory doesn't grow with the script.
4. Every fallback link points to the longest valid ending, after any edit or recovery.
5. Removing a term frees only nodes that no other term needs, and it frees all of those.
6. An edit is saved whole or not at all, and one that was reported as saved, or that a reader has
   seen, survives a crash or a power cut.
7. Commands that run at the same time act as if one ran after the other.
8. A damaged page is reported, and is never used for an answer. A scan that meets one has printed no
   line that the whole scan wouldn't.
9. A journal is only used with the version of the page file that it was written for, even if page 0 is
   damaged. A page 0 that a crash tore is mended by its own journal.
10. An export that isn't refused makes the same edit, with the same summary, as a file of its first
    column alone.
11. A line with no tab is read as one whole term, quotes and all, once its ending and the byte-order
    marks at its start are dropped. If it's then blank, it's skipped, even if it has a carriage return.
12. Any term that `add` accepts is printed by `list` as a line that `--from` reads back as that same
    term, wherever the line is in the file.

## Other rules that a user would notice
**Terms**
- A term is non-empty UTF-8 text with no line break, so no occurrence spans two lines.
- Blank means only Unicode white space, U+200B to U+200D, U+2060 and U+FEFF.
- A line of a file of terms ends with LF or CR LF. Its cells lie between its tabs, once its leading
  byte-order marks are dropped. A row whose first cell is blank is still refused for a flaw in another.
- One bad term refuses the whole edit. The first is named, and the command line comes before the file.
- Adding a term that's there, or removing one that isn't, is counted in the summary and succeeds.
- `list` is in the order of the terms' bytes.

**Scans**
- A scan lists occurrences in the order that they end, and the longest first where they end together.
  Terms that match the same text are in the order of their bytes. It succeeds whether or not it finds
  any.
- A position is where an occurrence starts in the script. Lines and columns count from 1, and offsets
  from 0. Only LF ends a line. A column counts code points, apart from a byte-order mark at the script's
  start.
- A byte that isn't valid UTF-8 matches nothing, not even U+FFFD, and isn't a word character. It has a
  column, unless it's from 0x80 to 0xBF.
- With any option, an occurrence may wait for more of its line: for the next character, and with
  `--longest` until no longer term could cover it.
- A script with a UTF-16 byte-order mark is refused at once, with nothing printed. Any other is scanned
  as bytes to its end. A character that's cut off by that end isn't valid. If such a scan also meets a
  failure that exits with 1, only that is reported.

**Commands and files**
- An option that's given twice is refused, so an edit takes one `--from`.
- Readers run side by side, and a waiting edit doesn't hold up new ones. So it waits for as long as a
  scan's input or output is stalled, or scans keep overlapping.
- A command keeps to the folder that it locked, even if that's moved. One that's still waiting for the
  lock goes on to the folder that has taken its place.
- The journal gets the page file's permissions. The folder may be a symbolic link, but its files can't.
- If an edit is committed but can't be copied to the page file, as on a full disk, it succeeds with a
  warning, and leaves its journal.
- A scan or a list that meets a damaged page stops there, so what it printed is incomplete.
- Freed slots are used again, but the page file never shrinks. It holds up to 2^32 - 1 nodes.
