#!/usr/bin/env python3
# Anyone can paste into a search box, so the work has to follow the size of the text, whatever its
# shape. `stet eval --cost` counts work, so a slow or busy machine gets the same answer.
import re
import subprocess
import sys
from itertools import product

# This does all that an application does with a search.
setup = """
fn use_search(text: Str) -> Int {
  var parser = Parser<Int>.new(max_nesting: 200)
  parser.declare_ordered("size", read_size, is_less)
  search = parser.parse(text)
  shorter = search.without_term(0) else ""
  narrower = parser.with_filter(text, "size", :equals("1")) catch :too_deep { "" }
  Int(search.query.matches(_ => true)) + shorter.size + narrower.size
}
fn use_sidebar(text: Str) -> Int {
  var parser = Parser<Int>.new(max_nesting: 200)
  parser.declare("n", read_size)
  wider = parser.tick(text, "n", "3") catch :too_deep { "" }
  narrower = parser.untick(text, "n", "1")
  is_ticked = parser.is_ticked(text, "n", "3")
  parser.parse(text).terms.size + wider.size + narrower.size + Int(is_ticked)
}
fn read_size(typed: Str) -> Int? { typed.to_int() }
fn is_less(a: Int, b: Int) -> Bool { a < b }
"""


# Returns a paste inside one opener, and inside as many as leave room for a new filter's brackets.
def nested(opener, body, closer):
    for depth in (1, 199 // opener.count("(")):
        yield f'"{opener}".repeat({depth}) + "{body}".repeat(10000) + "{closer}".repeat({depth})'


# Each has two calls, as Stet code, and how many times the first one's work the second may take.
comparisons = []

# A paste takes about as much work inside many groups as inside one, however they're joined.
for before, (opener, closer), after, body in product(
    ["", "a ", "a OR ", "a OR b "],
    [("(", ")"), ("-(", ")"), ("NOT NOT (", ")"), ("-(-(", "))")],
    [None, "", " c", " OR c"],
    ["a ", "a OR "],
):
    shape = (before + opener, body, "" if after is None else closer + after)
    comparisons.append((*(f"use_search({text})" for text in nested(*shape)), 1.5))

# Four times the text takes about four times the work, whatever is repeated.
fragments = ["a", " ", "(", ")", r'\"', r"\\", "-", " OR ", "NOT ", "size:", "size: ", "2..1", r"\u{301}"]
for first, second in product(fragments, repeat=2):
    calls = (f'use_search("{first}{second}".repeat({count}))' for count in (2000, 8000))
    comparisons.append((*calls, 6))

# The same goes for one long list, and for many filters that are each edited or removed.
values = [",", ",1", ",2", r',\"1\"', r'..\"1\",\"2\"', ",x"]
filters = [" n:1", " n:2", " n:1,2", " (n:1 a)", " OR n:1", " -n:1"]
filters += [r' n:2,\"1\"-a', r' n:\"1\"-n:1', " n: 1", " n: 1,2", " n: n:1 2", " n: ) 2", " n: 2"]
for first, second in product(values + filters, repeat=2):
    calls = (f'use_sidebar("n:2" + "{first}{second}".repeat({count}))' for count in (500, 2000))
    comparisons.append((*calls, 6))

for opener, body in product(["(", "(a ", "(n:1 ", "-(-("], ["n:1 ", "n:1 a ", "n:1,2 "]):
    shape = (opener, body, ")" * opener.count("("))
    comparisons.append((*(f"use_sidebar({text})" for text in nested(*shape)), 1.5))

calls = list(dict.fromkeys(call for first, second, _ in comparisons for call in (first, second)))
report = subprocess.run(
    ["stet", "eval", "searchbox.stet", "--cost"],
    input=setup + "".join(f"{call}\n" for call in calls),
    stdout=subprocess.PIPE,
    encoding="utf-8",
).stdout

# A call that panics or hangs has no result, and mustn't pass for a cheap one.
units = re.findall(r"=> \d+\n +cost: (\d+) units of work", report)
if len(units) != len(calls):
    sys.exit(f"not every search was finished:\n{report}")

work = dict(zip(calls, map(int, units)))
too_slow = [
    f"{second} takes {work[second] / work[first]:.1f} times the work of {first}"
    for first, second, limit in comparisons
    if work[second] > limit * work[first]
]

if too_slow:
    sys.exit("\n".join(too_slow))
