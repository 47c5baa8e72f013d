# glossary

Finds every term of a large glossary in a script, in one pass. The glossary is an Aho-Corasick
machine in a paged file. Adding or removing terms repairs just the fallback links that they affect,
in one journaled commit.

Build it with `stet build -o glossary`. Each command begins with the glossary's folder:

    $ ./glossary terms create
    $ ./glossary terms add she
    terms added 1, already there 0, nodes made 3, links redirected 0
    $ ./glossary terms add he hers
    terms added 2, already there 0, nodes made 4, links redirected 2
    $ echo ushers | ./glossary terms scan
    1:2	1	she
    1:3	2	he
    1:3	2	hers
    $ ./glossary terms remove hers he
    terms removed 2, not there 0, nodes freed 4, links redirected 2

| Command | What it does |
|-|-|
| `create` | Makes an empty glossary |
| `add TERM...`, `remove TERM...` | One commit. `--from FILE` also takes a term from each line, and `-` is standard input |
| `scan [SCRIPT]` | Prints `LINE:COLUMN`, the byte offset and the term, with tabs between |
| `list` | Prints every term |
| `check` | Verifies every page and every link |
| `stats` | Prints the numbers of terms, nodes, free slots and pages |

The exit code is 0 for success, 2 for a wrong command line or unusable input, and 1 for a file that
can't be read or written, or is damaged. An edit that fails or is killed has made all of its change
or none, and it's safe to run again. To back up a glossary, copy its whole folder between edits.

## Size and speed
A million terms of one to three words take about 200 MB. On a small virtual machine, loading them
took 10 to 30 s, a commit of 2,000 more took under a second, and a scan read about 1 MB a second.

An edit's cost depends on how many nodes end with the part of the term that was already there. Most
take milliseconds, but a term such as "e" affects so many that it takes seconds. `--cache-pages N`
bounds the page cache, at 1 GiB by default. A bulk load that's many times the cache works, but is
about ten times slower.

## What's proved, and what's only tested
**Proved**
- A node's bytes read back as the same node, and no two nodes' slots overlap.
- A commit syncs its draft, with no write after that, before the draft becomes the journal.
- A checkpoint only changes the page file once it has opened a journal and synced its name. It only
  removes the journal after syncing all that it wrote. That it copies the right pages is only tested.

**Checked on every call:** a page's checksum and number as it's read from the disk, and that a node
that's being freed isn't a term and has no children.

**Only tested**
- Scans agree with a search for each term: on generated glossaries, and on one of a million terms.
- After each edit, every fallback link, reverse link and node is what a slow model calls for: on
  generated edits, and on all 16,384 glossaries of words of up to three a's and b's.
- Edits are all or nothing, and last, under simulated kills, power cuts and disk failures.
- Commands that run at once act as if one ran after the other.
- `check` reports any one wrong link in a sample glossary.

## The code
From the bottom up, in src/: `page` (checksums), `journal` (commit and recovery), `pager` (cache and
locks), `node` and `arena` (slots and the free list), `tree` (children), `links` (fallback repair),
then `edits`, `scan` and `audit`, and `main`. NOTES.md has the rules and the open questions.
