# glossary

This program checks scripts against a large glossary that changes every day, as a localization studio's
does. It finds every term of the glossary in one pass over a script, and says where each one is.

The glossary is an Aho-Corasick machine in a file: a tree of letters, in which each node has a fallback
link to its longest ending that begins some term. An edit repairs just the links that it affects, so
the glossary doesn't have to be rebuilt, and it's saved whole or not at all.

It's proved that a scan with no option finds exactly what a search for each term would, and that edits
keep the links right. A scan's options, the reading of exports and recovery from a crash are mostly only
tested. [What's proved, and what's only tested](#whats-proved-and-whats-only-tested) has the details.

## A first day
Build the program with `stet build -o glossary`. Each command begins with the name of a glossary's
folder, which here is `game`.

First, load a spreadsheet's tab-separated export. The terms are in its first column.

    $ printf 'Mana Potion\tPotion de mana\nMana\tMana\nElixir\tÉlixir\n' > export.tsv
    $ ./glossary game create
    $ ./glossary game add --from export.tsv
    terms added 3, already there 0, nodes made 17, links redirected 0

Then scan a script. Each line of the answer gives the line and the column where a term starts, its byte
offset, and the term, with tabs between them.

    $ printf 'Take this Mana Potion.\nThe Elixir is for Ash.\n' > act1.txt
    $ ./glossary game scan act1.txt
    1:11	10	Mana
    1:11	10	Mana Potion
    2:5	27	Elixir

Last, make the day's edits. The next scan sees them.

    $ ./glossary game add Ash Potion
    terms added 2, already there 0, nodes made 9, links redirected 6
    $ ./glossary game remove Elixir Mana
    terms removed 2, not there 0, nodes freed 6, links redirected 0
    $ ./glossary game scan act1.txt
    1:11	10	Mana Potion
    1:16	15	Potion
    2:19	41	Ash

## The commands
| Command | What it does |
|-|-|
| `create` | Makes an empty glossary |
| `add TERM...`, `remove TERM...` | Adds or removes terms, in one commit. `--from FILE` also takes a term from each line of a file, and `-` is standard input |
| `scan [SCRIPT]` | Prints each occurrence of a term in a script, or in standard input. It takes `--loose`, `--words` and `--longest` |
| `list` | Prints every term |
| `check` | Verifies every page and every link |
| `stats` | Prints the numbers of terms, nodes, free slots and pages |

The exit code is 0 for success, 2 for a wrong command line or unusable input, and 1 for a file that
can't be read or written, or is damaged. An edit that fails or is killed has made all of its change
or none, and it's safe to run again.

An edit waits for any other command on its glossary, and a reader waits for an edit. After about 10 s,
the one that's waiting says so on standard error, just once, and goes on waiting.

To feed one command's output to an edit, use `--from -`. With `xargs`, the two can wait for each
other for ever.

## Loading a spreadsheet's export
With `--from`, `add` and `remove` take each line's term from before its first tab. The rest of the line
isn't stored. A line with no tab is one term, so a plain list loads too.

A row whose first column is empty or blank is skipped, and spaces around a term are part of it. Any
byte-order marks at the start of a line are dropped. A line that isn't UTF-8, or a row with a carriage
return inside it, refuses the whole edit, whichever column that's in.

`add` also refuses a term that's blank, or has a tab, a NUL or a byte-order mark in it. A NUL or a mark
in a row's later columns does no harm.

A spreadsheet puts quotes around a cell that has a line break, a tab or a quote in it. A file can't show
whether its quotes are of that kind, so they're never interpreted. Instead, a line that has a tab
refuses the whole edit if:
- any of its cells begins with `"` and has an odd number of them, as in `"Restores:`, or
- its first cell begins with `"` and has `""` after that, as in `"The ""Ash"" King"`.

To load such a row's term, take the row out, with any later lines of its cells. Then give the term as
scripts spell it, on a line that has no tab or on the command line:

    $ ./glossary game add 'The "Ash" King'
    terms added 1, already there 0, nodes made 14, links redirected 0

**The limits**
- All other quotes are ordinary characters. A cell that's exported as `"Ash"` keeps them in its term.
- A line with no tab is never refused for its quotes. So an export of just one column isn't checked,
  and its `"The ""Ash"" King"` is taken with all six.
- A first cell that spans lines usually isn't caught either, since its first line has no tab. Nor is a
  cell that spans lines without quotes. Each of their lines is read as a row, and may give a term.
- A heading is a row like any other, so its first cell becomes a term. To leave it out, use
  `tail -n +2 export.tsv | ./glossary game add --from -`.

## Finding terms as a translator reads them
A scan with no option matches exact bytes, even inside a word. Case, accents and Unicode normalization
all count, so "Mana" doesn't find "mana". Three options change that, alone or together, on any glossary.

| Option | What it does |
|-|-|
| `--loose` | Ignores case, takes ’ for ', and takes U+00A0 and U+202F for a space. Each line gains a fourth field, with the script's spelling |
| `--words` | Drops an occurrence that starts or ends between two letters, combining marks or decimal digits |
| `--longest` | Drops an occurrence that lies wholly inside a longer one that the other options keep |

    $ ./glossary names create
    $ ./glossary names add Ash Art Mana "Mana Potion" "King's Road"
    terms added 5, already there 0, nodes made 27, links redirected 0
    $ echo "Ashley, give Arthur a mana potion on the King’s Road" > act2.txt
    $ ./glossary names scan --loose act2.txt
    1:1	0	Ash	Ash
    1:14	13	Art	Art
    1:23	22	Mana	mana
    1:23	22	Mana Potion	mana potion
    1:42	41	King's Road	King’s Road
    $ ./glossary names scan --loose --words act2.txt
    1:23	22	Mana	mana
    1:23	22	Mana Potion	mana potion
    1:42	41	King's Road	King’s Road
    $ ./glossary names scan --loose --words --longest act2.txt
    1:23	22	Mana Potion	mana potion
    1:42	41	King's Road	King’s Road

**The limits of these rules,** which use Unicode 17:
- `--loose` matches one character with one, by simple case folding. So ß matches ẞ but not SS, and
  the Turkish İ and ı match only themselves. Accents count, and text isn't normalized, so é doesn't
  match e with a combining accent. Other quotes, dashes and spaces match only themselves, and two
  spaces don't match one.
- `--words` knows no grammar. It finds Ash in "Ash's", "Ash-tree" and "x_Ash", and doesn't find Potion
  in "Potions". A soft hyphen or a zero-width joiner ends a word too.
- `--words` misses a term straight after a written `\n` or `%s`, as in `Thanks!\nAsh` or `%sAsh`, since
  it takes the n or the s for part of the word. Scripts in JSON or PO files often have those.
- Spaces don't show where words end in Han, Hiragana, Katakana, Hangul, Thai, Lao, Khmer or Myanmar. So
  `--words` drops nothing for touching those: 魔法 is found in 魔法使い, and HP in HPが. The same goes
  for ー, the halfwidth ｰ, ﾞ and ﾟ, the combining voicing marks U+3099 and U+309A, and the variation
  selectors U+FE00 to U+FE0F and U+E0100 to U+E01EF. So HP is found in ﾕｰｻﾞｰHP.
- `--longest` keeps occurrences that only partly overlap, and all the terms that match the same text.

## A script's encoding
A script has to be plain UTF-8, which is valid UTF-8 with no NUL byte. If it isn't, the scan still
prints all that it finds. It then exits with 2, and says where the first NUL or invalid byte is:

    glossary: line 2, offset 7: the script isn't plain UTF-8, so terms may have been missed

A script in another encoding passes if its bytes happen to be plain UTF-8, and its terms may then be
missed in silence.

## Size and speed
It's meant to serve a million terms. Their size depends on how many bytes they have in UTF-8, and on how
much of their beginnings they share, since each byte that isn't shared takes a node of 38 bytes. A Latin
letter is usually one byte, and a Devanagari one is three. A load takes about as much memory as its file.

| A million terms of | Take about |
|-|-|
| 12 bytes each, made from 50,000 words | 180 MB |
| 19 Latin letters | 400 MB |
| 16 Devanagari letters | 846 MB |

A load's time depends on the order of its terms, since that decides how many links have to be redirected.
One million took 11 s when shuffled, and 28 s in the order that `list` prints. Others have taken up to
62 s in that order. On a small virtual machine, a commit of 2,000 more took under a second, and a scan
read about 1 MB a second.

With options, against a million terms, a one-line script takes about 0.05 s. A script of 10 MB that
was made of nothing but terms and their words took this long, on a faster machine than that one:

| No option | `--words` | `--longest` | `--loose` | All three |
|-|-|-|-|-|
| 3.4 s | 3.9 s | 3.6 s | 16 s | 8 s |

`--loose` has to follow each of the glossary's spellings of a text. When it had every word in three
cases, the last two took 43 s and 19 s. The options used under 20 MB beside the page cache. That
depends on the glossary's longest term and its spellings, and doesn't grow with the script or its lines.

An edit's cost depends on how many nodes end with the part of the term that was already there. Most
take milliseconds, but a term such as "e" affects so many that it takes seconds. That adds up if many
new terms begin unlike the old ones: 2,000 lowercase words took 26 s to add to a million capitalized
terms, which is longer than loading them all afresh.

`--cache-pages N` bounds the page cache, at 1 GiB by default. A bulk load that's many times the cache
works, but is about ten times slower.

## Backups and crashes
To back up a glossary, copy its whole folder between edits. To restore it, move the folder aside and
move a copy of the backup into its place. Don't copy over the files of a glossary that's in use.

Don't make a backup of hard links, as `cp -al` does. Edits change the page file in place, so such a
backup changes with the glossary. It doesn't share the glossary's lock either, so commands on the two
folders don't wait for each other, and can damage both.

### When a journal is refused
An edit that's cut off may leave `glossary.journal` beside `glossary.pages`. Readers see the edit through
it, and the next edit finishes it. But if the page file's first page, page 0, doesn't show that the
journal was written for it, every command that opens the glossary exits with 1, and changes neither file.

| The message | What to do |
|-|-|
| `is for another version of its page file` | If you restored a backup, or the journal is another glossary's, remove the journal |
| `doesn't record which page file it's for` | See [Earlier versions](#earlier-versions) |
| `page 0 fails its checksum` | Restore the whole folder from a backup. Removing the journal won't help |

A damaged page 0 still shows which journal is its own if it has kept its checksum, which is its last four
bytes, or all the rest. A crash that leaves some of its sectors old and some new keeps the checksum of
one or the other, so the journal mends it. If it has lost both, as when a disk fills its last sector with
zeros or garbage, or the file ends inside it, even its own journal is refused.

## What's proved, and what's only tested
**Proved of edits, and of scans with no option,** for every glossary, term and script, on the code that runs:
- A scan finds exactly the occurrences that a search for each term would, with the right text and
  byte offset, each once and in order, however the script is cut into pieces.
- After an add or a remove, every fallback link points to the longest valid ending. The reverse
  links and the links to shorter terms are right too.
- An add or a remove changes just the terms that it names.
- A remove frees a node if no remaining term needs it, and only then. A new node never takes the
  slot of one that's in use.

**Where those proofs stop**
- They assume that a slot reads back as it was last written, through the cache, the journal and the
  disk. That's only tested. If a page is put back as it was before an edit, scans can be wrong with
  no warning, and `check` may not notice.
- They assume that the glossary was sound to begin with. An empty one is proved sound, and each edit
  is proved to leave it so. That the next command opens just what was created or last saved is only
  tested, so the links are only tested after a *recovery*.
- They're about edits and scans that finish. That none fails, panics or hangs on a sound glossary is
  only tested.
- They're about bytes, so a term isn't found where a script spells it with other bytes. Reading the
  terms and the script, counting lines and columns, and printing each occurrence are only tested.

**Proved of a scan's options**

Only two parts are proved. That a scan with options finds the right terms, and prints them with the
right positions, is only tested. So are the rules of `--loose` and `--words`.
- However a script is cut into pieces, it's split at the same places into characters and invalid
  bytes, each with the right line and offset. Which character each is, and its column, are only tested.
- Of the occurrences that it's given, `--longest` keeps just those that lie inside no longer one, each
  once and in order. That they're given in order, and none too late, is checked on every call. Picking
  the longest of those that end together, and printing all that it keeps, are only tested.

**Proved of a script's encoding**
- The check finds no flaw just when the bytes that it's given are valid UTF-8 with no NUL, however
  they're cut into pieces. Otherwise it gives the line and the offset of the first flaw.
- That it's given the whole script, and that its answer becomes the message and the exit code, is
  only tested.

**Proved of terms**
- A term that passes `add`'s check is neither skipped nor changed as a line of a file.
- A line with no tab is never refused for its quotes. Which other lines are is only tested.
- A row of an export gives the same term as its first column alone, or both are skipped. No line gives
  a term with a tab.
- The rest is only tested: splitting a file into lines, dropping byte-order marks, which lines are
  skipped or refused, which terms pass, that `add` checks each one, and what `list` prints. So it's only
  tested that a whole export makes the same edit as its first column, and that a line with no tab is
  one whole term.

**Proved of the files**
- A node's bytes read back as the same node, and no two nodes' slots overlap. The fields of a journal's
  last page read back too.
- An edit is written to a draft, which is synced to the disk before it becomes the journal.
- A journal is only copied to the page file once it's safely on the disk, and each of its pages goes
  to that page's own place.
- The code that copies a journal only removes it once all its pages are written and the page file is
  synced.
- These are about the order of the steps. That the draft gets every changed page, that nothing else
  removes the journal, and that the steps are enough to survive a crash, are only tested.

**Checked on every call:** each page's checksum and number as it's read from the disk, and that a
journal was written for this version of the page file. It's proved that no page enters the cache, and
no journal is copied to the page file, without its check. The checks themselves are only tested.

It's also proved that a write of page 0 that stops at any byte leaves a page that shows its old or its new
checksum. That its journal then mends it is only tested, as are tears that keep any mix of sectors. So
is the refusal of a journal that doesn't record its page file, or that a damaged page 0 doesn't vouch for.

**Only tested**
- Edits are all or nothing, and last, under simulated kills, power cuts and disk failures. That
  includes edits that spill or reuse slots, and faults during the recovery from earlier ones.
- Commands that run at once act as if one ran after the other, even if their folder is replaced. One
  that has to wait says so once, after 10 s.
- An edit reads and writes only a few pages unless many nodes end with a beginning of its term, and
  an edit that changes nothing writes nothing.
- The counts that edits and `stats` print, `list`, and that freed slots are used again.
- `check` reports any one wrong link in a sample glossary.
- The whole program agrees with a slow model: on generated edits and scripts, including invalid
  UTF-8, and on a million terms. So do the links of all 16,384 glossaries whose terms have up to
  three letters, each an a or a b.
- A scan prints each occurrence by the time that its line ends, without waiting for more input.
- With each mix of options, a scan prints what trying every term at every place would: on generated
  terms and scripts that arrive in pieces, after edits, and on a million terms. It writes nothing,
  its memory doesn't grow, and a damaged page makes it print no wrong line.

## Earlier versions
Glossaries that earlier versions of this program wrote still open. These things differ for them.

**They may have terms that `add` now refuses,** and scans still find those.
- To remove one that's blank, has a tab or begins with a byte-order mark, name it on the command line,
  where `remove` takes it as typed. `list | remove --from -` leaves it, since its line names the term
  without that mark, and only as far as the tab.
- One with a NUL has to be named in a file. So it can't be removed if it also has a tab or begins with a
  mark, and the other terms have to be loaded into a new glossary.
- If a term has a tab, so does the fourth field of `--loose`, and the line has more than three tabs.
- A term that begins with the byte-order mark at a script's start is in column 1.

**They may have an export's whole rows as terms.** Don't pass those to `remove --from`, which would leave
them and remove the terms in their first columns. Name them on the command line, or cut them all down by
loading a new glossary:

    ./glossary new create
    ./glossary old list | ./glossary new add --from -

**A journal that the first version left is refused,** even beside its own page file, because it
`doesn't record which page file it's for`. Finish the edit by running it again with that version. But if
you restored a backup, remove the journal.

**Page files that only the first version has edited** are told apart by their headers alone. So the
journal of this version's first edit to one also passes for another with the same header, such as a
backup with as many terms and nodes, and scans can then be wrong. Restoring whole folders avoids that.

## The code
The modules are in src/, and are listed here from the bottom up. NOTES.md has the rules that they keep.

| Layer | Modules |
|-|-|
| Storage | `page` (checksums), `journal` (commit and recovery), `pager` (cache and locks), `node` and `arena` (slots and the free list) |
| The machine | `tree` (children), `walks` (reverse links), `links` (fallback repair), `edits` and `audit` |
| A plain scan | `script_bytes` (characters and columns), `encoding` (checking a script) and `scan` |
| A scan with options | `decoder` (splitting a script), `matcher` (finding terms, by the rules in `characters`) and `longest`, which `finder` joins |
| The commands | `command_line`, `term_text` (the rules for a term or a line), `term_input` (gathering terms), `scan_command` and `main` |

A module's tests are beside it. Those in src/end_to_end/ run the whole program on a simulated machine,
with a file for each subject, and the scripts in test/ run the built program. src/model.tests is the slow
model, and src/fixtures.tests has the helpers that several modules' tests share.

For the proofs, start with `proved` and the claims on `edits.add` and `edits.remove`. They use the
words of `rules`, about the copy of the nodes in `mirror`, and the lemmas are in src/proofs/. None of
that is built into the program. `stet doc FILE --code` prints a file without it.
