#!/usr/bin/env python3
# Anyone can paste into a search box, so the work has to follow the size of the text, whatever its
# shape. `stet eval --cost` counts work, so a slow or busy machine gets the same answer.
import re
import subprocess
import sys
from itertools import product

# This does all that an application does with a search.
setup = """
fn use_search(text: Str) -> Int {
  var parser = Parser<Int>.new(max_nesting: 1000)
  parser.declare_ordered("size", read_size, is_less)
  search = parser.parse(text)
  shorter = search.without_term(0) else ""
  narrower = parser.with_filter(text, "size", :equals("1")) catch :too_deep { "" }
  Int(search.query.matches(_ => true)) + shorter.size + narrower.size
}
fn read_size(typed: Str) -> Int? { typed.to_int() }
fn is_less(a: Int, b: Int) -> Bool { a < b }
"""


def nested(opener, body, closer, depth):
    return f'"{opener}".repeat({depth}) + "{body}".repeat(10000) + "{closer}".repeat({depth})'


# Each has two texts, as Stet code, and how many times the first one's work the second may take.
comparisons = []

# A paste takes about as much work inside many groups as inside one, however they're joined.
for before, (opener, closer), after, body in product(
    ["", "a ", "a OR ", "a OR b "],
    [("(", ")"), ("-(", ")"), ("NOT NOT (", ")"), ("-(-(", "))")],
    [None, "", " c", " OR c"],
    ["a ", "a OR "],
):
    shape = (before + opener, body, "" if after is None else closer + after)
    comparisons.append((nested(*shape, depth=1), nested(*shape, depth=200), 1.5))

# Four times the text takes about four times the work, whatever is repeated.
fragments = ["a", " ", "(", ")", r'\"', r"\\", "-", " OR ", "NOT ", "size:", "2..1", r"\u{301}"]
for first, second in product(fragments, repeat=2):
    comparisons.append((f'"{first}{second}".repeat(2000)', f'"{first}{second}".repeat(8000)', 6))

texts = list(dict.fromkeys(text for first, second, _ in comparisons for text in (first, second)))
report = subprocess.run(
    ["stet", "eval", "searchbox.stet", "--cost"],
    input=setup + "".join(f"use_search({text})\n" for text in texts),
    stdout=subprocess.PIPE,
    encoding="utf-8",
).stdout

# A call that panics or hangs has no result, and mustn't pass for a cheap one.
units = re.findall(r"=> \d+\n +cost: (\d+) units of work", report)
if len(units) != len(texts):
    sys.exit(f"not every search was finished:\n{report}")

work = dict(zip(texts, map(int, units)))
too_slow = [
    f"{second} takes {work[second] / work[first]:.1f} times the work of {first}"
    for first, second, limit in comparisons
    if work[second] > limit * work[first]
]

if too_slow:
    sys.exit("\n".join(too_slow))
