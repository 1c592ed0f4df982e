# Notes

## Rules that must always hold
1. Whatever I type, I get a query, at any limit that the package accepts and wherever it runs. The parser never fails, crashes or hangs.
2. Nothing that I typed is dropped or completed without a repair that says where. If my search is well formed, it means what it says, and has no repairs.
3. A name that the application didn't declare never becomes a filter, and never takes the word after it. It's searched as I typed it.
4. Removing a term, or ticking or unticking a value, leaves all my other terms and values in the same order, and with the same meaning. A removal also leaves them spelled as they were.
5. Adding a filter narrows my whole search by just that filter, whatever is in the box or in the filter's values.
6. The colors come in order, never overlap or split a character, and leave out nothing but whitespace.
7. The work grows in step with the length of what I type, however it's nested, and however many values or filters it has.
8. A dash that touches the closing quote or bracket before it never excludes anything.
9. Whatever is in the box, a value that I've just ticked is ticked, and one that I've just unticked isn't.
10. A filter with a space after its colon means just what it means without the space, and the space is always reported.
11. The invisible characters that README.md lists act on my search, and on every edit of it, just as other whitespace does.
12. The package can be published, and a program that imports it can be released. In that program, `stet prove deps` proves all that's proved here.

## Other rules
Words, quotes and operators:
- A quote mark ends a word and opens a phrase, unless it starts a filter's value, or one of a list's. Any of `"`, `“`, `”` and `„` closes any other.
- A quote that's left open runs to the end of the text, without trailing whitespace. A phrase of only whitespace counts as empty.
- Inside quotes, a backslash before anything but a quote mark or a backslash is literal. Outside them, it always is.
- A dash excludes only what it touches. `e-mail` and `--verbose` are words, and `-OR` excludes the word OR.
- What follows a hyphen is read as it would be after a space, so `"a"-OR b` is `"a" OR b`, and the NOT in `(a)-NOT b` excludes `b`.
- A NOT applies only to what comes right after it. If that's missing or dropped, so is the NOT.
- Of several operators in a row, the first OR is kept, or else the first AND.

Fields and their values:
- A field's name can't be empty, start with a dash, or hold whitespace, a colon, a quote mark or a bracket.
- An undeclared name is no repair, so a mistyped one only shows in the coloring.
- A term with an undeclared name or a bad value is searched with its quotes, as one phrase, so a dash excludes the whole of `color:"dark red"`. A quote that's left open is closed first, and a last backslash is doubled to allow that, so `path:"C:\` looks for `path:"C:\\"`.
- A field takes no group. `status:(open OR closed)` is a `missing_value`, followed by words.
- A value after a space is taken whole or not at all, so `status: open,"x"` has no filter. Empty quotes and a word with two dashes are values there too, as in `label: ""` and `label: --verbose`. Of such a term's repairs, `space_before_value` comes first.
- Empty quotes are a value, so `label:""` gives the reader an empty text, and the comma in `label:a,""` isn't spare.
- On a field with no order, `<` and `>` are part of the value.
- A comma carries a term on in the same way whether or not the value before it is quoted, and on any field. So `label:"a",b:"c"` and `label:a,b:"c"` are each one unreadable term, and so are `title:a,"b c"` and `title:"a",b` if `title` is ordered.
- A range's dots are the first two together that aren't in quotes, so `title:a..b...c` is from `a` to `b...c`. After a quoted low end and three dots, a quote starts a new phrase, so `title:"a"..."b"` is the unreadable `title:"a"...`, and then the phrase `b`.

Edits:
- Removing a term also removes its own NOTs and brackets, and what lies between it and one neighbor. A hyphen after it goes too, so removing `"b"` from `a "b"-OR c` leaves `a OR c`. Removing the only term empties the box.
- Adding a filter first makes the closing and dropping repairs in the text, trims it, and puts brackets around a bare OR. It doesn't look for the same filter, or replace another on that field.
- No filter can be added to a search with a group that's too deep, or to one whose OR would need brackets past the limit.
- An empty list on an ordered field is refused for the field's order, and not for being empty.
- A filter in brackets, or under two NOTs that cancel, is required if the query says so. Ticking never looks at an excluded filter, so ticking `bug` in `-label:bug` gives `-label:bug label:bug`.
- A value is also the same as one that's spelled just like it, even if the reader makes something of it that doesn't equal itself, such as a NaN. Otherwise it could never be ticked.
- If an edited filter would run into what follows it, a space goes between them, in place of any hyphen. So ticking `ui` in `label:"a"-themed` gives `label:"a",ui themed`.
