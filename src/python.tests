// Returns the source of each expression that's declared as trusted in an assignment's value.
fn trusted_in(source: Str) -> List<Text> {
  script = Parser.parse(source)
  [:assign(_, value)] = script.body else panic("the source is one assignment")
  candidates: List<Expression> = match value.shape {
    :call(_, arguments) => arguments.map(argument => argument.source)
    else => [value]
  }

  candidates.filter(each => each.shape is :trusted(_)).map(each => script.excerpts[each.id].text)
}

test "an expression has its line and its source" {
  script = Parser.parse("\npage = f'''<p>é\n\{story[\"title\"]!r:>\{width}}</p>'''")
  [:assign(_, Expression { shape: :formatted([_, field, _]), .. })] = script.body else panic("no")
  expect script.excerpts[field.source.id] == Excerpt { line: 3, text: "story['title']" }
  expect field.is_repr and field.format == ">\{}"
}

test "a comment trusts a whole value, or the argument that it follows" {
  expect trusted_in("a = b.c  # html: trusted") == ["b.c"]
  expect trusted_in("a = f(b,  # html: trusted, by the editor\n  c)") == ["b"]
  expect trusted_in("a = f(  # html: trusted\n  b)") == ["f(  # html: trusted…"]
  expect trusted_in("a = b  # trusted users only") == []
  expect trusted_in("a = '# html: trusted'") == []
}

test "a script isn't run" { expect Parser.parse("raise SystemExit(3)").body.size == 2 }

test "a script may name its encoding" {
  script = Parser.parse(concat(["# coding: latin-1\na = '", [0xe9], "'"]))
  expect script.body is [:assign(_, Expression { shape: :text("é"), .. })]
}

test "what Python can't parse is refused" {
  expect Parser.parse("a = 1\nb = (") fails Unreadable { line: 2, .. }
  expect Parser.parse(concat(["a = 1\n\n\nb = '", [0xff], "'"])) fails Unreadable { .. }
  expect Parser.parse(concat(["a", [0]])) fails Unreadable { .. }
  expect Parser.parse("a = {"-".repeat(100_000)}b") fails Unreadable { .. }
}

test "a long sum is flat" {
  script = Parser.parse("a = b{" + b".repeat(2000)}")
  expect script.body is [:assign(_, Expression { shape: :operation(:add, terms), .. })]
    and terms.size == 2001
}
