# Reviews

## 2027-01-07, of 42f920e, with stet 20270105-b000e3838
One bug: a program that imports the package can't be released. I found no wrong answer, panic or slow input.

### Bug: `stet release` fails in a program that uses the package
**Input.** Make a project with `stet new app tool`, empty its src/ and test/, and remove the starter's `limits` block from package.stet. Run `stet add PATH/TO/THIS/FOLDER acme/searchbox`, as README.md says. Put this in src/main.stet, and run `stet release`:

    import acme/searchbox { Parser }

    fn main() { Console.print("{Parser<Int>.new().parse("a b").terms.size}") }

**Right answer.** A release that prints 2. SPEC.md asks for "a package that other programs import", and a release is how a Stet program ships. The program has no claim of its own, and the same project without the package releases.

**What happened.** After about five minutes, no release was built:

    release: FAILED: 2 claims aren't proved (deps/acme.searchbox/core/proofs/terms.stet:167, deps/acme.searchbox/core/search.stet:323).

It couldn't prove `typed.size <= 1 << 48` for the first, or `text.size <= 1 << 48` for the second. README.md's own example, with a `main` that parses, removes and ticks, fails likewise, at core/proofs/terms.stet:167 and core/edits.stet:146. `stet run`, `stet test` and `stet build` work in such a program. In this repository, `stet prove` passes, with those claims among the ones that it proves.

### For the owner to decide
These follow the documented rules, but could hurt a user.
- **An inch mark opens a phrase.** `27" monitor OR 32" tv` is all of `27`, the phrase ` monitor OR 32` and `tv`, with no repair. With one mark, as in `27" tv -used`, the exclusion becomes part of a phrase, and that's reported. A catalog will get such searches.
- **A bracket ends a word or a value,** with no repair. `-foo(bar)` excludes `foo` but requires `bar`, and `label:c++(17)` is the label `c++` and the word `17`.
- **A dash before a field that takes no value excludes only its name.** `-status:(open OR closed)` requires the word `open` or `closed`, and `size: -5` excludes the word `5`. Each is reported, as `missing_value`.
- **Ticking an excluded value finds nothing.** Ticking `bug` in `-label:bug` gives `-label:bug label:bug`.
- **The AND that an edit adds** (NOTES.md's open question) kept the meaning in every case that I tried. It dangles in `label: AND ""`, as noted there.

### What I tried
All of it went through a program that imports the package, with fields for statuses, any text and whole numbers, and one with an accent in its name.
- 4.3 million checks on random searches, at nesting limits of 0, 1, 2 and 32. Each removal, added filter, tick and untick was compared with a separate model that edits the tree, and each filter with a space with the same search without it. The searches had curly and open quotes, backslashes, Unicode spaces, empty fields and pieces that touch, and values such as `OR`, `-5`, `a:` and an empty one. None differed.
- About 100 searches by hand: URLs, paths, inch marks, code, other dashes and quotes, and the edges of the rule on spaces.
- 55 shapes of 4 MB each, including empty fields, long lists, combining marks in a name and 1000 nested groups. The slowest parse took 0.9 s, and the slowest edit 1.5 s.
- README.md's example, the demo, a refused declaration, and declaring a field while an earlier search is kept.

### What's called proved
The claims that a filter reads back as it was added share `Condition.convert` with the code, and it has no claim. In a copy where it turns `less_than` into `at_most`, the claims of `read_values`, `read_term`, `checked_filter`, `with_filter` and `added_filter_reads_back` were all still proved. The committed code is right, and tests/ranges.tests covers it.
