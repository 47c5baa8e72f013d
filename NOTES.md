# Notes

## Open questions about the spec
- **Should today's edits first stamp a page file that only the first version has edited?** Such a file
  has no random stamp in page 0, so two of them with the same header count as one version, which falls
  short of rule 7. Say that the first version removed one term and added another after a backup, and
  neither changed any nodes. If today's first edit then leaves its journal, that's taken for the backup's
  too. Stamping would take a commit of its own before that edit, so for now README.md gives the limit.

## Rules that must always hold
1. A scan with no option finds exactly the occurrences that a search for each term would, overlaps
   included.
2. Every fallback link points to the longest valid ending, after any edit or recovery.
3. Removing a term frees only nodes that no other term needs, and it frees all of those.
4. An edit is saved whole or not at all, and one that was reported as saved, or that a reader has
   seen, survives a crash or a power cut.
5. Commands that run at the same time act as if one ran after the other.
6. A damaged page is reported, and is never used for an answer.
7. A journal is only used with the version of the page file that it was written for, even if page 0 is
   damaged. A page 0 that a crash tore is mended by its own journal.
8. A scan that nothing else stops exits with 0 just when its script is valid UTF-8 with no NUL, however
   the script arrives in pieces. It prints the same occurrences whatever its exit code.
9. Any term that `add` accepts is printed by `list` as a line that `--from` reads back as that same
   term, wherever the line is in the file.
10. With any of `--loose`, `--words` and `--longest`, a scan prints exactly the lines that trying every
    term at every place by their rules would give, each once and in order, however the script arrives
    in pieces. If it meets a damaged page, it has printed no line that the whole scan wouldn't.
11. A scan writes nothing to the folder, and its memory doesn't grow with the script.
12. An export that isn't refused makes the same edit, with the same summary, as a file of its first
    column alone.
13. A file of terms with no tab in it is read exactly as it was before exports were taken.
14. No occurrence waits past the end of its line to be printed, with or without options.

## Other rules that a user would notice
- A plain scan matches exact bytes, even inside a word. Case, accents and Unicode normalization all
  count, so "Mana" doesn't find "mana".
- `--loose` matches characters that are the same under simple case folding, ’ with ', and a space with
  U+00A0 and U+202F. Each line gains the script's spelling, and positions are the script's own.
- `--words` drops an occurrence that starts or ends between two word characters of the script. Those
  are letters, marks and decimal digits, apart from Han, Hiragana, Katakana, Hangul, Thai, Lao, Khmer,
  Myanmar, U+3099, U+309A, U+30FC, U+FF70, U+FF9E, U+FF9F, U+FE00 to U+FE0F and U+E0100 to U+E01EF.
- `--longest` drops an occurrence that lies wholly inside a longer one that the other options keep.
- A byte that isn't valid UTF-8 matches nothing, not even U+FFFD, and isn't a word character.
- With any of those options, a line may wait for more of the script: for the next character, and with
  `--longest` until no longer term could cover it.
- A term is non-empty UTF-8 text with no line break, so no occurrence spans two lines.
- In a file of terms, a line's term is what comes before its first tab. CR LF and all the byte-order
  marks at a line's start are dropped. A line whose term is then blank is skipped. Blank means only
  Unicode white space, U+200B to U+200D, U+2060 and U+FEFF. Spaces around a term are part of it.
- A line that isn't UTF-8, or has a carriage return inside it, refuses the edit, whichever column that's
  in, and even if the first is blank. But a blank line with no tab is skipped even if it has a carriage
  return, by rule 13. A NUL or a byte-order mark after the tab does no harm.
- A line that has a tab refuses the edit if any cell begins with `"` and has an odd number of them, or
  if its first cell begins with `"` and has `""` after that. Cells lie between tabs, once the line's
  leading byte-order marks are dropped, and the first may be blank. All other quotes are ordinary.
- One bad term refuses the whole edit. The first is named, and the command line comes before the file.
- If an older glossary has a term that's blank, begins with a mark or has a tab, `list | remove --from -`
  leaves it. Its line names the term without that mark, and only as far as the tab.
- An older term with a NUL can't be removed if it also begins with a mark or has a tab, since no line of
  a file names it and a command line can't hold the NUL. Load the other terms into a new glossary.
- An option that's given twice is refused, so an edit takes one `--from`.
- Adding a term that's there, or removing one that isn't, is counted in the summary and succeeds.
- A scan lists occurrences in the order that they end, and the longest first where they end together.
  Terms that match the same text are in the order of their bytes. It succeeds whether or not it finds
  any.
- A position is where an occurrence starts. Lines and columns count from 1, and offsets from 0. Only
  LF ends a line. A column counts code points, apart from a byte-order mark at the script's start. An
  older glossary's term that begins with that mark is in column 1. A byte that isn't valid UTF-8 has a
  column, unless it's from 0x80 to 0xBF.
- A script with a UTF-16 byte-order mark is refused at once, with nothing printed. Any other is scanned
  as bytes to its end. A character that's cut off by that end isn't valid. If such a scan also meets a
  failure that exits with 1, only that is reported.
- `list` is in the order of the terms' bytes.
- Readers run side by side, and an edit runs alone. An edit waits until there are no readers, however
  long that takes. So it's held up by a scan whose input or output is stalled, or by scans that keep
  overlapping.
- A command keeps to the folder that it locked, even if that's moved. One that's still waiting for the
  lock goes on to the folder that has taken its place.
- A journal that's beside another version of the page file, as after a backup is copied over it, stops
  every command until the journal is removed.
- If page 0 is cut short, or is damaged both in its checksum and elsewhere, not even its own journal
  mends it, and every command reports the damage.
- A journal that records no version, as the first version of the program wrote them, stops every command
  too, even beside its own page file.
- The journal gets the page file's permissions. The folder may be a symbolic link, but its files can't.
- If an edit is committed but can't be copied to the page file, as on a full disk, it succeeds with a
  warning. Readers see it through the journal, and the next edit finishes the copy.
- A scan or a list that meets a damaged page stops there and exits with 1, so what it printed is
  incomplete. A page that's intact but out of date passes its checksum, and can make a scan
  wrong. `check` only finds it if it disagrees with the other pages.
- Freed slots are used again, but the page file never shrinks. It holds up to 2^32 - 1 nodes.
