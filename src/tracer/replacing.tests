import /src/checking { blanks, check, string_count }

test "a hand-written escape is judged by what it replaces" {
  amp = `.replace("&", "&amp;")`
  less = `.replace("<", "&lt;")`
  expect check("t = x{amp}{less}; '<p>' + t") == "t: ok"
  expect check("t = x{less}{amp}; '<p>' + t") == "t: escaped_again"
  expect check("t = x{amp}; '<p>' + t") == "t: partly_escaped"
  expect check("t = x{amp}{less}; '<img alt=\"' + t") == "t: partly_escaped"
  expect check("t = escape(x, False).replace('\"', '&quot;'); '<img alt=\"' + t") == "t: ok"
  expect check(
    "t = x\nfor a, b in \{'&': '&amp;', '<': '&lt;'}.items(): t = t.replace(a, b)\n'<p>' + t"
  ) == "t: ok"
}

test "markup and entities are added after escaping, and not before" {
  expect check(`t = escape(x).replace("\n", "<br>"); "<p>" + t`) == "t: ok"
  expect check(`t = escape(x.replace("\n", "<br>")); "<p>" + t`) == "t: markup_escaped"
  expect check(`t = escape(x.replace("--", "&mdash;")); "<p>" + t`) == "t: escaped_again"
  expect check(`t = escape(x.encode("ascii", "xmlcharrefreplace").decode()); "<p>" + t`)
    == "t: escaped_again"
  expect check(`t = x.replace("\n", "<br>"); "<p>" + t`) == "t: not_escaped"
}

test "changing escaped text can undo or break it" {
  expect check(`t = escape(x).replace("&amp;", "&"); "<p>" + t`) == "t: partly_escaped"
  expect check(`t = escape(x).replace("&", "and"); "<p>" + t`) == "t: cut_entity"
  expect check(`t = escape(x).replace(a, b); "<p>" + t`) == "t: unseen_step"
  expect check(`t = escape(x).replace("\n", " "); "<p>" + t`) == "t: ok"
}

// Returns the results for a value in a link's path and in its query.
fn in_link(value: Str) -> Text {
  check(
    "from urllib.parse import quote_plus\npath = query = {value}\nf'<a href=\"/\{path}?q=\{query}'"
  )
}

test "changing encoded text can undo it" {
  expect in_link("quote(x).replace({each("'%26', '&'", "'%20', ' '")})")
    == "path: needs_encoding; query: needs_encoding"
  expect in_link("quote_plus(x).replace('+', ' ')") == "path: needs_encoding; query: needs_encoding"
  expect in_link("quote(x).replace('%2B', '+')") == "path: ok; query: needs_encoding"
  expect in_link("quote(x, safe='').replace('%2F', '/')") == "path: ok; query: ok"
}

test "a space is judged by how it's spelled in the end" {
  expect in_link("quote(x).replace('%20', '+')") == "path: needs_encoding; query: ok"
  expect in_link("quote_plus(x).replace('+', '%20')") == "path: ok; query: ok"
  expect in_link("quote(x.replace('+', ' '))") == "path: ok; query: ok"
}

test "an encoding that's respelled with entities isn't followed" {
  value = "quote_plus(x).replace({each("'+', '&#43;'", "'%', '&#37;'")})"
  expect in_link("escape({value})") == "path: unseen_step; query: unseen_step"
}

test "a placeholder is filled where it stands" {
  expect check(`'<a href="/@u">@t'.replace("@u", escape(u)).replace("@t", t)`)
    == "escape(u): needs_encoding; t: not_escaped"
  expect check("p = '<p>[t]'\nfor k, v in \{'t': x}.items(): p = p.replace('[' + k + ']', v)")
    == "v: not_escaped"
}

test "a placeholder that can't be found is uncertain" {
  expect check("p = '<p>[t]'\nfor k, v in s.items(): p = p.replace(k, escape(v))")
    == "escape(v): unseen_template"
  expect check(`f.read().replace("@y", "2027").replace("@a", a).replace("@b", b)`)
    == "a: unseen_template; b: unseen_template"
}

test "sixty optional replacements don't multiply" {
  names = List.filled_by(60, n => "[{n}]")
  steps = names.map(name => "if c: p = p.replace('{name}', t)\n").join("")
  expect blanks("t = escape(x); p = '<p>{names.join(" ")}'\n{steps}")
      .count(blank => blank.text() == "t: ok")
    == 60
}

test "one more placeholder that's filled or emptied doesn't double the work" {
  counts = [11, 12].map(size => {
    names = List.filled_by(size, n => "[{n}]")
    string_count("""
      p = '<p>{names.join(" ")}'
      for k in '{names.join(" ")}'.split(' '):
        if c: p = p.replace(k, escape(x))
        else: p = p.replace(k, '')
      """)
  })

  expect counts[1] < counts[0] * 3 / 2
}

// Each may put `v` in place of `k`, in the text `p`.
const optional_replacements: List<Text> = [
  "if k in p: p = p.replace(k, v)",
  "if c: p = p.replace(k, v)\nelse: p = p.replace(k, '')",
  "if c: p = p.replace(k, v)\nelif d: p = p.replace(k, 'None')\nelse: p = p.replace(k, '')",
  "if c: p = p.replace(k, v)\nelse: p = p.replace(k, '&nbsp;')",
  "if c:\n  if d: p = p.replace(k, v)",
  "p = p.replace(k, v) if c else p.replace(k, '')",
  "p = fill(p, k, v)",
  "try: p = p.replace(k, v)\nexcept KeyError: pass",
  "try: p = p.replace(k, v)\nexcept KeyError: p = p.replace(k, '')",
  "try:\n  p = p.replace(k, v)\n  log(k)\nexcept KeyError: p = p.replace(k, '')",
  "if c: p = p.replace('n' + k, v).replace(k, v)\nelse: p = p.replace('n' + k, '').replace(k, '')",
  "if c: p = p.replace(k, v)\nelse: p = p.replace(k, '')\np += ' '",
]

// Each has the text, with KEYS where all of its placeholders go, their spelling, and `v`.
const replaced_texts: List<(Text, Text, Text)> = [
  ("'KEYS'", "<td>@</td>", "escape(x)"),
  ("'KEYS'", "<td>@</td>", "x"),
  ("'<p>KEYS</p><p>KEYS</p>'", "@", "escape(escape(x))"),
  ("'KEYS'", "<a href=\"/s?q=@\">", "escape(x)"),
  ("'KEYS'", "@ ", "escape(x)"),
  ("open(name).read()", "", "escape(x)"),
  ("escape(x)", "", "'&#9731;'"),
  ("markupsafe.escape(x)", "", "markupsafe.Markup('&#9731;')"),
  ("x", "", "'<img src=\"snow.png\">'"),
  ("escape(x) if c else 'None'", "", "'&#9731;'"),
  ("f'<b>\{escape(x)}</b>'", "", "'&#9731;'"),
]

fn replacing_script(step: Str, text: (Text, Text, Text), is_looped: Bool, size: Int) -> Text {
  keys = List.filled_by(size, n => "[{n}]")
  steps = if is_looped {
    "for k in '{keys.join(" ")}'.split(' '):\n  {step.replace("\n", "\n  ")}"
  } else {
    keys.map(key => "k = '{key}'\n{step}").join("\n")
  }

  """
    import markupsafe
    def fill(p, k, v):
      if c: return p.replace(k, v)
      return p.replace(k, '')
    p = {text.0.replace("KEYS", keys.map(key => text.1.replace("@", "n{key}{key}")).join(""))}
    v = {text.2}
    {steps}
    print('<p>' + p)
    """
}

test "many optional replacements get the verdicts of a few, and don't multiply" {
  set_time_limit(120s)
  (step, text, is_looped) = (each(optional_replacements), each(replaced_texts), each(true, false))

  // The smaller size comes first, so that a slip doesn't use up the machine.
  for size in [11, 24] {
    script = replacing_script(step, text, is_looped, size)
    expect string_count(script) < 200 * size * size
    expect Set.of(blanks(script)) == Set.of(blanks(replacing_script(step, text, is_looped, 2)))
  }
}

test "pieces of markup that one branch fills stay together, however many there are" {
  cells = List.filled_by(6, n => "[{n}(][{n})]").join("")
  steps = List.filled_by(6, n => """
    if c: p = p.replace('[{n}(]', '<a title="').replace('[{n})]', '">')
    else: p = p.replace('[{n}(]', '<!--').replace('[{n})]', '-->')

    """)

  expect check("p = '<p>{cells}@t'\n{steps.join("")}p.replace('@t', escape(t))") == "escape(t): ok"
}
