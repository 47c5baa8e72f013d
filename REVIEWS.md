# Reviews

## 2027-01-08
I read the code and its claims, and tried the built program. It gave the right answers for 400
generated edits, 89 of them killed, with caches from one page up, and for a million terms in random
order, in Latin and in Chinese letters. So did odd folder and term names, a folder reached through a
link or inside another, scripts from pipes and links, and a scan appended to its own script. I found
no fault in the links or the scans themselves.

### Bugs, worst first
All six have since been fixed.
1. **A journal is applied to any page file.** Back up `g`, remove "mana potion", and let a later edit
   leave its journal, as a kill or a full disk does. Then restore with `cp backup/* g/`. Commands
   should see one whole glossary or refuse, by rules 1 and 2. But a scan missed "mana potion" and
   exited with 0, and the next edit made the mixture permanent. `check` found wrong links.
2. **An edit writes into a folder that it hasn't locked.** While `g add --from FILE` runs, do
   `mv g old; mv other g`, and kill the edit once it has committed. It should be in one glossary or in
   none. But its journal landed in `other`, whose own terms were gone. An edit that was waiting for
   the lock during such a swap also ran in the middle of a scan of the new `g`, against rule 5.
3. **`add --from a --from b` ignores `a`,** and succeeds. It should take both files, or refuse.
4. **A term on the command line can be saved as other bytes.** `add $'caf\xe9'` isn't UTF-8, so it
   should be refused, as it is in a file. It was saved with U+10FEE9 for its last letter, which no
   script has. A real U+10FEE9 was saved as four other characters.
5. **A private glossary's journal isn't private.** After `chmod 600 g/glossary.pages`, only its owner
   should be able to read its terms. But the journal had mode 644, and a crash leaves it there.
6. **`add`, `check` and `stats` exit with 101 if their output can't be written,** as with
   `> /dev/full`. README.md gives 1, and 101 is also the code for a panic.

### For the owner to decide
Each of these follows from a choice that README.md or NOTES.md names, and could hurt a user.
All six have since been decided. Scripts in other encodings, joined files and blank terms are fixed.
The other three stay as limits, which README.md and NOTES.md give.
- **A script in another encoding passes in silence.** With "café" and "魔法" as terms, scripts in
  Windows-1252, Shift JIS, big-endian UTF-32 or UTF-16 with no byte-order mark had no hits, and exited
  with 0. So did "café" with a combining accent. A file of terms in UTF-16 with no mark added terms
  full of NULs. A scan could refuse or warn of invalid UTF-8 and NULs, at the cost of binary scripts.
- **Joined files of terms hide a term.** If `a` and `b` begin with byte-order marks, as Windows often
  saves them, `cat a b | glossary g add --from -` makes the second mark part of a term, which is then
  not found. The mark could be dropped from every line, and refused at the start of a term.
- **An edit can wait for ever.** Three loops of overlapping scans kept an `add` out for all of their
  20 s. And `glossary g list | xargs glossary g remove` hangs on a large glossary, since each end
  waits for the other, though `remove --from -` works. If edits went first, one stalled scan would
  hold up every other scan as well. To cure both, readers would need snapshots.
- **An edit can cost more than a rebuild.** Adding 46,000 lowercase words to a million capitalized
  terms took 61 s, and 2,000 of them 26 s, though loading them all afresh took 8 s. Terms that repeat
  one letter take quadratic time: "b" and 20,000 a's, and then just the a's, took 21 s. A cure needs
  an index of the reverse links by letter, and so a new file format.
- **A page that's intact but out of date gives wrong scans, and `check` can miss it.** After
  `add abc a`, `remove a` and `add ab`, I put back the first version of page 1. A scan of "ab" found
  "a", and `check` said ok. A disk that drops a write, a backup taken during an edit, or one that's
  copied over the page file during a scan, can all mix versions so. A cure needs a tree of checksums,
  and so a new file format.
- **`list` doesn't always read back.** `add " "` makes a term that `--from` skips as a blank line, so
  `list | remove --from -` leaves it. Blank terms could be refused.

## 2027-01-08, after the scan options and exports
I read the code and its claims, and compared the built program with a model of my own. They agreed on
20,000 edits from generated exports, 3,500 of them refused, and on 166,000 scans with every mix of
options. Those had odd case pairs, marks, invalid bytes and input that came a few bytes at a time. They
also agreed on a million-row export, with each mix of options. All of 245 killed edits were whole or
absent, and 300 cut or altered page files and journals gave no wrong line. I also tried 60 commands at
once, a 200 MB row, links, pipes, closed standard streams, terms that look like options, and a scan
appended to its own script.

### Bugs
Just one, and it's small. It has since been fixed.
1. **A first line of one character is held back.** After `add X`, run
   `(echo X; sleep 5) | glossary g scan --words`. It should print `1:1	0	X` at once, since NOTES.md
   says that no line waits past the end of its line. It printed nothing until the input ended. The same
   happened with `--loose --longest`, and with no option. "X" with CR LF, and "Ash" with LF, were
   answered at once. Nothing is lost, but a caller that sends that line and waits for its answer hangs.

### For the owner to decide
Each of these follows from a limit that README.md or NOTES.md names, and could hurt a user.
The first two have since been fixed.
- **A quoted cell gives wrong terms, with no warning.** Spreadsheets often quote a cell that has a line
  break or a quotation mark. I took a row for Elixir whose note was `"Restores:`, `HP` and `and MP"`, on
  three lines. `add --from` also added `HP` and `and MP"`, and `remove --from` with just that row
  removed `HP`. The cell `"The ""Ash"" King"` was added with all its quotes, so a scan missed
  The "Ash" King. All of these exited with 0. Should a row with an unclosed quote be refused?
- **A journal from elsewhere can replace a glossary whose page 0 is damaged.** I put another
  glossary's journal beside a page file of 9,000 terms, and it was refused. But once I had changed one
  byte of page 0, a scan of those terms printed only 226 lines, and exited with 0. The next edit, which
  removed nothing, cut the page file from 4.5 MB to 2.7 MB, and `check` said ok. It takes two faults,
  such as a damaged backup that's copied in beside a journal.
- **Removing an old whole-row term removes the good term instead.** I loaded the row `Elixir	Élixir`
  with the earlier version, and again with this one. Piping `list`'s lines that have a tab to
  `remove --from -` said "terms removed 1". But the row stayed, and `Elixir` was gone. README.md warns
  of it, but the command doesn't.
- **A sorted export loads more slowly than README.md says.** It gives 10 to 30 s for a million terms.
  A million in mixed case took 16 s when shuffled, and 59 s in the order that `list` prints. Another
  million took 21 s shuffled, 39 s from A to Z, and 62 s in `list`'s order.

## 2027-01-08, where the last review didn't look
I read the code, and tried the built program. It gave no wrong answer in any of these:
- **Faults:** 6,200 runs in which one real system call failed or was met by a signal. Each edit was
  whole or absent, no command that exited with 0 was wrong, and the next edit and `check` passed. Also
  a limit on file size, and a folder, a pipe or a link in place of the draft or the journal.
- **Characters:** 1.1 million terms, one for each character that a term can have, read back from `list`.
  `--loose` matched them as another library's case tables for Unicode 17 say. `--words` was right on
  both sides of every character of Unicode 14.
- **Size:** a million terms each in Cyrillic, Devanagari, Chinese, Hangul and katakana loaded in 9 to 39 s,
  sorted or shuffled. Also removing a million, glossaries larger than the cache, and scripts of 4.4 GB,
  as one line and as 4.4 billion.
- **Waiting:** input, output and a lock that stalled for 11 minutes, a terminal, non-blocking pipes, a
  connection that was reset, and an edit beside scans that ran one straight after another.
- **Replacing:** a folder or a link to it that was swapped while an edit read its terms, waited or ran.
  Also glossaries that three earlier versions left when killed, and README.md's way to cut down old rows.

### Bugs
I found no new one. The last review's, the first line that's held back, was still there, and has
since been fixed.

### For the owner to decide
Each of these could hurt a user, though an owner could fairly want it.
The journal with no version and the waiting command's message have since been fixed.
- **A backup made of hard links changes with the glossary.** README.md says to copy the whole folder,
  and NOTES.md only rules out symbolic links. After `add Mana`, `cp -al g backup` and `g remove Mana`,
  a scan of `backup` missed Mana, and exited with 0. The two folders don't share a lock either. When I
  edited both at once, one edit failed each time, and its folder then said that it was damaged. Should
  README.md warn of this, or an edit refuse such a page file?
- **`--words` misses a term after an escape or a placeholder.** Scripts in JSON or PO files write a line
  break as a backslash and an n. With the term Ash, `scan --words` printed nothing for `Thanks!\nAsh` or
  `%sAsh`, and exited with 0. That follows the rule, but README.md's limits don't give this case.
- **`--loose` misses Turkish terms in another case,** as README.md says. It didn't find Işık in "ışık"
  or "IŞIK", or İksir in "İKSİR". Nor did it find Greek Δράκος in "ΔΡΑΚΟΣ", since capitals drop the accent.
- **A journal from before versions were recorded still spoils a restore,** as README.md says. I repeated
  the first review's first bug with a journal from the first version. A scan with today's program missed
  a term of the backup, and exited with 0. `check` reported damage. Is that exception still needed?
- **A command that waits for 10 s tells the user to kill the other one.** It prints the library's
  "waiting for the lock on g: end the run that has it", with advice about WASI. A healthy load of a
  million terms can take that long, and whoever follows the advice cancels it.
- **A million terms can take several times README.md's 200 MB.** With one to three words each, Latin
  terms of 23 characters on average took 480 MB, and Devanagari ones of 16 took 890 MB. Loading those
  took as much memory.
