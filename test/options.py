#!/usr/bin/env python3
"""Runs a scan's options through the built program, on a million terms and on very long lines."""
import itertools
import os
import random
import subprocess
import time

PROGRAM = os.environ["PROGRAM"]
ALL = ["--loose", "--words", "--longest"]
rng = random.Random(1)
SYLLABLES = [c + v for c in "bdfgklmnprstv" for v in ["a", "e", "i", "o", "u", "é", "'"]] + list("魔法剣士")
WORDS = ["".join(rng.choices(SYLLABLES, k=rng.randint(1, 4))) for _ in range(50_000)]


def make(folder, terms):
    subprocess.run([PROGRAM, folder, "create"], check=True)
    subprocess.run([PROGRAM, folder, "add", "--from", "-"], input="\n".join(terms).encode(), check=True)


def scan(folder, script, options):
    """The lines that a scan prints."""
    start = time.monotonic()
    done = subprocess.run([PROGRAM, folder, "scan", *options], input=script.encode(), stdout=subprocess.PIPE, check=True)
    print(f"{time.monotonic() - start:6.2f} s  {folder}, {len(script):,} characters, {' '.join(options)}")
    return done.stdout.decode().split("\n")[:-1]


def fold(text):
    """Enough for the letters that are used here."""
    return text.lower().replace("’", "'").replace("\u00a0", " ")


def search(terms_by_form, line, options):
    """What a scan of one line should print."""
    def splits_word(at):
        return 0 < at < len(line) and all(c.isalpha() and c not in "魔法剣士" for c in line[at - 1:at + 1])

    folded, found = fold(line), []
    for end in range(1, len(line) + 1):
        for start in range(max(end - 20, 0), end):
            for term in terms_by_form.get(folded[start:end], []):
                if "--loose" in options or term == line[start:end]:
                    found.append((start, end, term))
    if "--words" in options:
        found = [each for each in found if not splits_word(each[0]) and not splits_word(each[1])]
    if "--longest" in options:
        covered = {(a, b) for start, end, _ in found for a in range(start, end) for b in range(a + 1, end + 1)
                   if b - a < end - start}
        found = [each for each in found if each[:2] not in covered]
    offsets = [0, *itertools.accumulate(len(c.encode()) for c in line)]
    return [f"1:{start + 1}\t{offsets[start]}\t{term}" + (f"\t{line[start:end]}" if "--loose" in options else "")
            for start, end, term in found]


def files_in(folder):
    return {entry.name: (entry.stat().st_size, entry.stat().st_mtime_ns) for entry in os.scandir(folder)}


def peak_kilobytes(pid):
    with open(f"/proc/{pid}/status") as file:
        return next(int(line.split()[1]) for line in file if line.startswith("VmHWM"))


terms = set(WORDS) | {word.capitalize() for word in WORDS[:20_000]}
while len(terms) < 1_000_000:
    missing = 1_000_000 - len(terms)
    terms.update(f"{a} {b}".title() for a, b in zip(rng.choices(WORDS, k=missing), rng.choices(WORDS, k=missing)))
ordered = sorted(terms)
assert max(map(len, ordered)) <= 20
terms_by_form = {}
for term in ordered:
    terms_by_form.setdefault(fold(term), []).append(term)
make("g", ordered)
saved = files_in("g")

# This line takes more steps than the matcher remembers.
STYLES = [str, str, str.lower, str.upper, lambda text: text.replace("'", "’").replace(" ", "\u00a0")]
line = "".join(rng.choice(STYLES)(term) + rng.choice(["", " ", " ", ", "]) for term in rng.choices(ordered, k=6000))
for count in [1, 2, 3]:
    for options in itertools.combinations(ALL, count):
        assert scan("g", line, options) == search(terms_by_form, line, options), options
assert scan("g", line[:100], ALL) == search(terms_by_form, line[:100], ALL)

# One line of 19 MB, in batches of about 1 MB. Once the memory has settled, it stays as it is. That
# takes two batches, or five on a development build. Only Linux gives its peak.
BATCH_TERMS, SETTLING_BATCHES, WATCHED_BATCHES = 70_000, 7, 12
with open("found", "wb") as found:
    child = subprocess.Popen([PROGRAM, "g", "scan", *ALL], stdin=subprocess.PIPE, stdout=found)
    start, peaks, size, count = time.monotonic(), [], 0, 0
    for _ in range(SETTLING_BATCHES + WATCHED_BATCHES):
        size += child.stdin.write("".join(term.upper() + ", " for term in rng.choices(ordered, k=BATCH_TERMS)).encode())
        child.stdin.flush()
        count += BATCH_TERMS
        if os.path.exists("/proc/self/status"):
            peaks.append(peak_kilobytes(child.pid))
    child.stdin.close()
    assert child.wait() == 0
print(f"{time.monotonic() - start:6.2f} s  g, {size:,} bytes, with peaks of {peaks} KB")
assert not peaks or peaks[-1] < peaks[SETTLING_BATCHES - 1] + 8000
with open("found", "rb") as found:
    assert len({row.split(b"\t")[1] for row in found}) == count
assert files_in("g") == saved

# A scan that followed each match by itself would take hours on these.
make("long", ["a" * 20_000 + "b"])
assert scan("long", "A" * 5_000_000 + "B", ["--loose"]) == [f"1:4980001\t4980000\t{'a' * 20_000}b\t{'A' * 20_000}B"]
make("cases", ["".join(letters) + "!" for letters in itertools.product("aA", repeat=14)])
assert len(scan("cases", "a" * 5_000_000 + "!", ["--loose"])) == 2**14
make("nested", ["a" * size for size in range(1, 1001)])
assert len(scan("nested", ("a" * 1000 + " ") * 5000, ["--longest"])) == 5000
