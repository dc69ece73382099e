import /src/checking { check }

test "a handler can start before any statement of the body" {
  expect check("t = x\ntry: t = escape(t)\nexcept E: pass\n'<p>' + t") == "t: not_escaped"
  expect check("t = x\ntry: t = escape(t)\nexcept E: t = escape(t)\n'<p>' + t") == "t: ok"
  expect check("try:\n  t = x\n  t = escape(t)\nexcept E: pass\n'<p>' + t") == "t: not_escaped"
  expect check("t = x\nwith suppress(E): t = escape(t)\n'<p>' + t") == "t: not_escaped"
}

test "a handler may find a tag half written" {
  script = "p = '<p>'\ntry:\n  p += '<a href=\"'\n  p += escape(link()) + '\">'\nexcept E: pass\n"
  expect check("{script}p + escape(t)") == "escape(link()): ok; escape(t): branches_differ"
}

test "an error's own text is outside data" {
  expect check("try: f()\nexcept E as e: page = f'<p>\{e}'") == "e: not_escaped"
}

test "a raise in a helper reaches its caller's handler" {
  script = "p = ['<p>']\ndef f():\n  p.append(x)\n  if c: raise E\n  p.clear()\n"
  expect check("{script}try: r = f()\nexcept E: ''.join(p)") == "x: not_escaped"
}

test "finally runs on every way out" {
  script = "p = []\ndef f():\n  try: return escape(x)\n  finally: p.append('<a href=\"/')\n"
  expect check("{script}t = f(); ''.join(p) + t") == "t: needs_encoding"
}
