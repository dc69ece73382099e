import /src/checking { check }

test "a loop's pieces are checked where they go" {
  expect check("p = '<ul>'\nfor s in stories: p += f'<li>\{escape(s.title)}\{s.author}'")
    == "escape(s.title): ok; s.author: not_escaped"
  expect check(`'<ul>' + ''.join(f'<a href="/{quote(s)}">{s}' for s in tags if s)`)
    == "quote(s): ok; s: not_escaped"
  expect check(`t = ', '.join([escape(s) for s in tags]); '<p>' + escape(t)`)
    == "escape(t): escaped_again"
}

test "a loop may run any number of times" {
  loop_line = each("for s in stories:", "while more:")
  expect check("t = x\n{loop_line} t = escape(t)\n'<p>' + t") == "t: escaped_again not_escaped"
  expect check("p = '<p>'\n{loop_line} p += '<a title=\"'\np + escape(x)")
    == "escape(x): branches_differ"
}

test "a value that takes many passes to arrive is still found" {
  loop_line = each("for s in stories:", "while more:")
  start = "p = '<p>'; a = b = c = d = escape(x)\n{loop_line}\n  p += a\n"
  expect check("{start}  a, b, c, d = b, c, d, s") == "a: not_escaped"
  expect check("{start}  a, b, c, d = b, c, d, escape(s)") == "a: ok"
}

test "a late value is found whichever character it differs in" {
  (before, good, late, problem) = each(
    (`<a href="/?q=`, "quote(x)", "quote(x, safe='{each("+", "#", "?", "%")}')", "needs_encoding"),
    ("<!--", "x.replace('>', '&gt;')", "x.replace(':', '&#58;')", "partly_escaped"),
    ("<p>", "'Hello'", "'Q&A'", "not_escaped"),
    ("<p>", "'<br>'", "'a < b'", "not_escaped"),
  )

  start = "a = b = c = d = e = {good}\n{each("for s in stories:", "while more:")}\n"
  expect check("{start}  send('{before}' + a)\n  a, b, c, d, e = b, c, d, e, {late}")
    == "a: {problem}"
}

test "a loop over a known list runs once for each item" {
  script = "t = x\nfor step in [tidy, escape]: t = step(t)\n'<p>' + t"
  expect check(script) == "t: ok"
}

test "break, continue and else each start a route" {
  expect check("for s in all:\n  t = s\n  if c: break\n  t = escape(s)\n'<p>' + t")
    == "t: not_escaped"
  expect check("for s in all:\n  t = s\n  if c: continue\n  t = escape(s)\n'<p>' + t")
    == "t: not_escaped"
  expect check("t = x\nfor s in all:\n  t = escape(s)\n  if c: break\nelse: t = ''\n'<p>' + t")
    == "t: ok"
  expect check("t = x\nwhile True:\n  t = escape(y)\n  if c: break\n'<p>' + t") == "t: ok"
}

test "a generator's pieces are scanned in order" {
  script = "def parts():\n  yield '<a href=\"/'\n  yield from [escape(u)]\n''.join(parts())"
  expect check(script) == "escape(u): needs_encoding"
}

test "a recursive helper over outside data comes to an end" {
  script = "def tree(n): return f'<li>\{escape(n.name)}<ul>' + ''.join(tree(c) for c in n.kids)"
  expect check(script) == "escape(n.name): ok"
}
