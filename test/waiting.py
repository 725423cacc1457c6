#!/usr/bin/env python3
"""Times the built program's deals: an ordinary one is quick, and a slow one soon says so."""
import glob
import os
import select
import subprocess
from itertools import combinations

NOTICE = "asking-price: still dealing, which may take a minute or two\n"


def command(options, folder="week"):
    return [os.environ["PROGRAM"], "cards", *options.split(), "--seed", "1", "--out", folder]


def deal(options, seconds, folder="week"):
    words = command(options, folder)
    return subprocess.run(words, capture_output=True, encoding="utf-8", timeout=seconds)


def check_says_it_is_slow(options):
    with subprocess.Popen(command(options), stderr=subprocess.PIPE, encoding="utf-8") as process:
        has_spoken, _, _ = select.select([process.stderr], [], [], 5)
        said = process.stderr.readline() if has_spoken else ""
        process.kill()
    assert said == NOTICE, f"{options} said {said!r} in its first 5 seconds"


# As the lowest price rises, grades 1 and 2 go from common to rare, and then run out.
for size in 3, 4, 5:
    for low in 10, 40, 60, 70, 80, 83, 84, 100, 200, 500:
        assert deal(f"--deal {size} --min-price {low}", 10).returncode == 0

for options in "", "--deal 2", "--deal 3":
    assert deal(options, 10).stderr == "", options

# An ordinary request for an older class, though no hand has a card for it at grade 1 or 2.
older = deal("--deal 5 --min-price 100", 10, "older")
assert older.stderr == "" and len(glob.glob("older/*.card.svg")) == 5

# Five cards of four tags, under every choice of operations. Some of these have no pack.
for count in 1, 2, 3, 4:
    for ops in combinations(["add", "subtract", "multiply", "divide"], count):
        limits = ["", "--up-to 5", "--up-to 12", "--up-to 1000000"]
        if "multiply" in ops or "divide" in ops:
            limits += ["--tables 11", "--tables 2-12", "--tables 7 --up-to 25"]
        for limit in limits:
            ended = deal(f"--ops {','.join(ops)} {limit}", 10)
            assert ended.returncode == (1 if "nothing was saved" in ended.stderr else 0)

young = deal("--deal 5 --ops add,subtract --up-to 50", 10)
assert (young.returncode, young.stderr) == (0, "")

for options in "--grade 1 --max-ways 1", "--max-price 9", "--count 2000":
    check_says_it_is_slow(f"--deal 5 {options}")

# This prime is out of reach, but it takes solving all 2,002 hands to find that out.
refused = deal("--deal 5 --min-price 900001 --max-price 900001", 300)
*notices, refusal = refused.stderr.splitlines(keepends=True)
assert notices == [NOTICE] and "found 0 of 5 cards" in refusal
assert (refused.returncode, refused.stdout) == (1, "")
