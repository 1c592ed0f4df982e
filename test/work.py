#!/usr/bin/env python3
# Anyone can paste into a search box, so the work has to follow the size of the text, whatever its
# shape. `stet eval --cost` counts work, so a slow or busy machine gets the same answer.
import re
import subprocess
import sys

setup = """
fn use_search(text: Str) -> Int { Parser<Int>.new(max_nesting: 1000).parse(text).terms.size }
"""

# Each has two texts, as Stet code, and how many times the first one's work the second may take.
comparisons = [
    ('"a ".repeat(20000)', '"(a ".repeat(1000) + "a ".repeat(20000)', 1.5),
]

texts = list(dict.fromkeys(text for first, second, _ in comparisons for text in (first, second)))
report = subprocess.run(
    ["stet", "eval", "searchbox.stet", "--cost"],
    input=setup + "".join(f"use_search({text})\n" for text in texts),
    stdout=subprocess.PIPE,
    encoding="utf-8",
    check=True,
).stdout

# A call that panics or hangs has no count of terms, and mustn't pass for a cheap one.
units = re.findall(r"=> \d+\n +cost: (\d+) units of work", report)
if len(units) != len(texts):
    sys.exit(f"not every search was finished:\n{report}")

work = dict(zip(texts, map(int, units)))
too_slow = [
    f"{second} takes {work[second] / work[first]:.1f} times the work of {first}"
    for first, second, limit in comparisons
    if work[second] > limit * work[first]
]

if too_slow:
    sys.exit("\n".join(too_slow))
