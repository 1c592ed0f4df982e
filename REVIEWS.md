# Reviews

## 2027-01-07, of 42f920e, with stet 20270105-b000e3838
One bug: a program that imports the package can't be released. I found no wrong answer, panic or slow input.

### Bug: `stet release` fails in a program that uses the package
**Input.** Make a project with `stet new app tool`, empty its src/ and test/, and remove the starter's `limits` block from package.stet. Run `stet add PATH/TO/THIS/FOLDER acme/searchbox`, as README.md says. Put this in src/main.stet, and run `stet release`:

    import acme/searchbox { Parser }

    fn main() { Console.print("{Parser<Int>.new().parse("a b").terms.size}") }

**Right answer.** A release that prints 2. SPEC.md asks for "a package that other programs import", and a release is how a Stet program ships. The program has no claim of its own, and the same project without the package releases.

**What happened.** After about five minutes, no release was built:

    release: FAILED: 2 claims aren't proved (deps/acme.searchbox/core/proofs/terms.stet:167, deps/acme.searchbox/core/search.stet:323).

It couldn't prove `typed.size <= 1 << 48` for the first, or `text.size <= 1 << 48` for the second. README.md's own example, with a `main` that parses, removes and ticks, fails likewise, at core/proofs/terms.stet:167 and core/edits.stet:146. `stet run`, `stet test` and `stet build` work in such a program. In this repository, `stet prove` passes, with those claims among the ones that it proves.

### For the owner to decide
These follow the documented rules, but could hurt a user.
- **An inch mark opens a phrase.** `27" monitor OR 32" tv` is all of `27`, the phrase ` monitor OR 32` and `tv`, with no repair. With one mark, as in `27" tv -used`, the exclusion becomes part of a phrase, and that's reported. A catalog will get such searches.
- **A bracket ends a word or a value,** with no repair. `-foo(bar)` excludes `foo` but requires `bar`, and `label:c++(17)` is the label `c++` and the word `17`.
- **A dash before a field that takes no value excludes only its name.** `-status:(open OR closed)` requires the word `open` or `closed`, and `size: -5` excludes the word `5`. Each is reported, as `missing_value`.
- **Ticking an excluded value finds nothing.** Ticking `bug` in `-label:bug` gives `-label:bug label:bug`.
- **The AND that an edit adds** (NOTES.md's open question) kept the meaning in every case that I tried. It dangles in `label: AND ""`, as noted there.

### What I tried
All of it went through a program that imports the package, with fields for statuses, any text and whole numbers, and one with an accent in its name.
- 4.3 million checks on random searches, at nesting limits of 0, 1, 2 and 32. Each removal, added filter, tick and untick was compared with a separate model that edits the tree, and each filter with a space with the same search without it. The searches had curly and open quotes, backslashes, Unicode spaces, empty fields and pieces that touch, and values such as `OR`, `-5`, `a:` and an empty one. None differed.
- About 100 searches by hand: URLs, paths, inch marks, code, other dashes and quotes, and the edges of the rule on spaces.
- 55 shapes of 4 MB each, including empty fields, long lists, combining marks in a name and 1000 nested groups. The slowest parse took 0.9 s, and the slowest edit 1.5 s.
- README.md's example, the demo, a refused declaration, and declaring a field while an earlier search is kept.

### What's called proved
The claims that a filter reads back as it was added share `Condition.convert` with the code, and it has no claim. In a copy where it turns `less_than` into `at_most`, the claims of `read_values`, `read_term`, `checked_filter`, `with_filter` and `added_filter_reads_back` were all still proved. The committed code is right, and tests/ranges.tests covers it.

## 2027-01-07, a second review, of ff1a977, with stet 20270105-b000e3838
One new bug: the package can't be published. I found no wrong answer or slow input, and one panic, in a gap that README.md names. The code hasn't changed since the review above, and I didn't try its bug again.

### Bug: `stet publish` refuses the package
**Input.** In a fresh clone named searchbox, run `stet publish DIR 1.0.0`, where DIR is an empty folder.

**Right answer.** A release in DIR that others can add. SPEC.md asks for "a package that other programs import", and `stet release` passes in this repository and names `stet publish` as the next step.

**What happened.** It wrote nothing. Two runs, in two clones, took eight and four minutes and ended alike:

    proofs   searchbox's claims can't all be proved here.
        why| core/search.stet:178: not proved: no proof was found. …
        why| core/search.stet:192: not proved: no proof was found. …
    Nothing was written. Its claims aren't proved with the files that its users get. …
    publish: FAILED.

These aren't the claims that fail in an importer's release, so check both after a fix. `stet add` of the folder still works.

### For the owner to decide
These follow the documented rules, but could hurt a user.
- **A high nesting limit isn't safe in Wasm or JavaScript.** Under `stet test --wasm`, `Parser<Int>.new(800).parse("(".repeat(800) + "a")` panics with `Depth`. So does `-(a OR b ` repeated 1000 times under `--js`, at a limit of 1000. The same searches passed on both at limits of 32 to 500. README.md's proofs suppose enough stack, but its table of calls says that any limit up to 1000 keeps the tree shallow enough.
- **A space after a list's comma turns an exclusion round.** `-label: bug, ui` excludes the label `bug`, and requires the word `ui`. It's reported, as `stray_comma`. People who put a space after a colon are likely to put one there too.
- **A space in a range gives another filter,** with no repair. `size:10 .. 20` is a size of exactly 10 and the words `..` and `20`, and `size:10.. 20` has no upper end.
- **Single quotes and guillemets don't quote,** with no repair. `label:'help wanted'` is the label `'help` and the word `wanted'`, and `-«dark mode»` requires the word `mode»`.
- **A negative number excludes,** with no repair. `freezer -20` leaves out the freezers that mention 20.
- **An invisible character in pasted text is part of a word,** with no repair. After U+FEFF, `status:open` is a word, and after U+200F, `-draft` doesn't exclude.
- **Memory is up to about 150 times the text.** Parsing 4 MB of `a a a …` peaked at 620 MB. README.md gives the time for 4 MB, but doesn't tell a server to limit the text's size.

### What I tried
- 200,000 searches written from a known tree, with each kind of filter, quote mark and spacing. The tree and the kinds of repair were right in all. The fields included odd names: `OR`, `a,b`, `x..y`, `n>`, `c\`, and `größe` typed as `GRÖSSE`.
- 600,000 edits in chains of ten, each on the last one's text, starting from searches that were cut short or damaged. Each removal, added filter, tick and untick gave the tree that a separate model did.
- About 100 searches by hand, in other search engines' syntax, with other languages' punctuation, and with invisible characters.
- The package as JavaScript and as Wasm: its tests of spaces, ticking and messy text, deep nesting, and 3.7 MB of text with accents and emoji. It also ran in a page, in the simulated browser. There was no real browser to try.
- A server with one parser for all requests, and a reader that holds a list. It gave the same answers to 2000 requests, 16 at a time, some with 1000 nested groups.
- Values that are a Bool, a float, an optional, a list and an empty record.
- The peak memory of parsing and ticking, on 15 shapes of 4 MB.
