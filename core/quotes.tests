fn content_of(text: Str) -> Text? { read_quoted(text)?.content }

test content_of {
  `plain`          => none
  `"two words" on` => "two words"
  `“curly”`        => "curly"
  `„unten“`        => "unten"
  `"a \"b\" \\ c"` => `a "b" \ c`
  `"C:\temp"`      => `C:\temp`
  `"never closed`  => "never closed"
  `"ends in \`     => `ends in \`
}

type Mark = quote | backslash | letter

test "adding the closer closes a quote, and leaves its content alone" (marks: List<Mark>) {
  typed = `"` + marks.map(mark => [`"`, `\`, "é"][Int(mark)]).join("")
  quoted = read_quoted(typed) else panic("it starts with a quote mark")
  closed = typed[..quoted.size] + quoted.closer
  expect read_quoted(closed + " more")
    == Quoted { content: quoted.content, size: closed.size, closer: "" }
}

test "whatever is quoted reads back the same" (content: Text, more: Text) {
  expect read_quoted(quote(content) + more)
    == Quoted { content, size: quote(content).size, closer: "" }
}
