#!/usr/bin/env python3
"""Runs a million terms through the built program, and compares its scans with a plain search."""
import os
import random
import subprocess
import time

PROGRAM = os.environ["PROGRAM"]
rng = random.Random(1)
SYLLABLES = [c + v for c in "bdfgklmnprstv" for v in ["a", "e", "i", "o", "u", "en", "é"]] + list("魔法剣士")
WORDS = ["".join(rng.choices(SYLLABLES, k=rng.randint(1, 4))) for _ in range(50_000)]


def phrase(most_words):
    return " ".join(rng.choices(WORDS, k=rng.randint(1, most_words)))


def save(name, lines):
    with open(name, "w", encoding="utf-8") as file:
        file.writelines(line + "\n" for line in lines)


def run(*arguments):
    start = time.monotonic()
    output = subprocess.run([PROGRAM, "g", *arguments], check=True, stdout=subprocess.PIPE).stdout
    print(f"{time.monotonic() - start:6.2f} s  {' '.join(arguments)}")
    return output.decode()


def pages_moved():
    """The pages that this process and its finished children have read, and have written."""
    with open("/proc/self/io") as file:
        counts = dict(line.split(": ") for line in file)
    return int(counts["rchar"]) // 4096, int(counts["wchar"]) // 4096


def search(terms, lines):
    longest = max(map(len, terms))
    found, offset = [], 0
    for number, line in enumerate(lines, 1):
        for end in range(1, len(line) + 1):
            for start in range(max(end - longest, 0), end):
                if line[start:end] in terms:
                    at = offset + len(line[:start].encode())
                    found.append(f"{number}:{start + 1}\t{at}\t{line[start:end]}\n")
        offset += len(line.encode()) + 1
    return "".join(found)


terms = set(WORDS)
while len(terms) < 1_000_000:
    missing = 1_000_000 - len(terms)
    terms.update(map(" ".join, zip(rng.choices(WORDS, k=missing), rng.choices(WORDS, k=missing))))
ordered = sorted(terms)
added = sorted({phrase(3) for _ in range(2000)} - terms)
removed = rng.sample(ordered, 2000)
script = [phrase(12) for _ in range(2000)] + added[:500] + removed[:500]
for name, lines in [("terms", ordered), ("added", added), ("removed", removed), ("script", script)]:
    save(name, lines)

run("create")
run("add", "--from", "terms")
assert run("scan", "script") == search(terms, script)

# A flaw is placed rightly after many reads, and the scan goes on past it.
with open("script", "rb") as file:
    plain = file.read()
flawed = subprocess.run([PROGRAM, "g", "scan"], input=plain + b"\0\n" + plain, capture_output=True)
assert flawed.returncode == 2
assert flawed.stderr.decode().startswith(f"glossary: line {len(script) + 1}, offset {len(plain)}: ")
assert flawed.stdout.decode() == search(terms, script + ["\0"] + script)

# A term that few nodes end with costs a tiny share of the pages. Only Linux keeps these counts.
if os.path.exists("/proc/self/io"):
    assert os.path.getsize("g/glossary.pages") > 30_000 * 4096
    for command in ["add", "remove"]:
        before = pages_moved()
        run(command, ordered[500_000] + " again")
        read, written = (now - then for now, then in zip(pages_moved(), before))
        print(f"{read} pages read, {written} written")
        assert 2 <= read <= 200 and 2 <= written <= 50

# A day's edits. The first has a cache too small for it, and is killed once it has committed.
edit = subprocess.Popen([PROGRAM, "g", "add", "--from", "added", "--cache-pages", "256"])
while edit.poll() is None and not os.path.exists("g/glossary.journal"):
    time.sleep(0.001)
edit.kill()
edit.wait()
terms.update(added)
assert run("scan", "script") == search(terms, script)

run("remove", "--from", "removed")
terms.difference_update(removed)
assert run("scan", "script") == search(terms, script)
assert run("check") == "ok\n"
assert run("list").splitlines() == sorted(terms)

# The rest go by an export, one of whose rows takes many reads. An open quote at its end stops it.
rows = [f'{term}\t{term.upper()}\t"note ""{number}"""\r' for number, term in enumerate(terms)]
save("open", rows + ['Elixir\t"Restores:'])
refused = subprocess.run([PROGRAM, "g", "remove", "--from", "open"], capture_output=True)
assert refused.returncode == 2
assert refused.stderr.decode().startswith(f"glossary: line {len(rows) + 1} has a quoted cell")
save("rest", ["\t" + "long note\t" * 1_000_000] + rows)
assert run("remove", "--from", "rest").startswith(f"terms removed {len(terms)}, not there 0,")
assert run("stats").startswith("terms 0\nnodes 1\n")
assert run("check") == "ok\n"
assert os.listdir("g") == ["glossary.pages"]
