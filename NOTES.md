# Notes

## Open questions about the spec
- **Is an undeclared field name a repair?** We say no. The spec calls `colour:red` ordinary text, and a notice would also appear for every `12:30` or web address. So a mistyped name only shows in the coloring.
- **What if a declared field's reader refuses a value?** The term is searched as text, and that's reported. Dropping it would show results that the person didn't ask for.
- **Which binds tighter, AND or OR?** AND, so `a b OR c` is `(a b) OR c`. Some web search engines do the opposite.
- **How deep may a tree be?** The spec gives no limit, but an application walks the tree by recursion, and a line of `(((((` mustn't crash it. So there's a limit that the application can change, and a group beyond it is searched as text.

## Rules that must always hold
1. Whatever I type, I get a query. The parser never fails, crashes or hangs.
2. Nothing that I typed is dropped or completed without a repair that says where. If my search is well formed, it means what it says, and has no repairs.
3. A name that the application didn't declare never becomes a filter. It's searched as I typed it.
4. Removing a filter leaves all my other terms spelled as they were, in the same order, and with the same meaning.
5. Adding a filter narrows my whole search by just that filter, whatever is in the box or in the filter's value.
6. The colors come in order, never overlap or split a character, and leave out nothing but whitespace.
