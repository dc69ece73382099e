import /src/checking { check, problems }

test "each kind of template puts its values in the same places" {
  call = each(
    `'<a href="/{}">{}'.format(escape(u), t)`,
    `'<a href="/{0}">{t}'.format(escape(u), t=t)`,
    `'<a href="/%s">%s' % (escape(u), t)`,
    `Template('<a href="/$u">${t}').substitute(u=escape(u), t=t)`,
    `dedent('<a href="/' + '{}">{}').strip().format(escape(u), t)`,
  )

  expect check("from string import Template; from textwrap import dedent\n{call}")
    == "escape(u): needs_encoding; t: not_escaped"
}

test "a template can pick fields from its arguments" {
  call = each(
    `"<p>{a}{b}".format(**d)`,
    `"<p>{a}{b}".format_map(d)`,
    `"<p>%(a)s%(b)s" % d`,
    `"<p>{0[a]}{0[b]}".format(d)`,
  )
  expect check("d = dict(a=escape(x), b=y)\n{call}") == "d/a: ok; d/b: not_escaped"
  expect check(`"<p>{s.by.name}".format(s=story)`) == "story/by.name: not_escaped"
  expect check(`"<p>%s%s" % row`) == "row: not_escaped; row/1: not_escaped"
}

test "a format can make a number or a date, or cut text short" {
  expect check(`f"<p>{a:.2f}{b:%B %d}{escape(c):.9}{d:>9}" + "%d" % e`)
    == "a: ok; b: ok; escape(c): cut_entity; d: not_escaped; e: ok"
}

test "a template may be chosen by a branch, or filled in two goes" {
  expect check(`("<p>{}" if c else '<a href="/{}">').format(escape(x))`)
    == "escape(x): needs_encoding"
  expect check(`"<p>{}{{}}".format(escape(x)).format(y)`) == "escape(x): ok; y: not_escaped"
  expect check(
    `import string; t = string.Template("<p>$a$b").safe_substitute(a=1); string.Template(t).substitute(b=y)`
  ) == "1: ok; y: not_escaped"
}

test "a blank whose template can't be seen is uncertain" {
  expect check(`open(p).read().format(title=t)`) == "t: unseen_template"
  expect check(`template % escape(t)`) == "escape(t): unseen_template"
  expect check(`(("<p>%s" if c else "<p>") + "%s") % t`) == "t: unseen_template"
  expect check(`send(subject.format(name))`) == ""
  expect check(`"<p>" + escape(greeting).format(name)`) == "escape(greeting): ok; name: not_escaped"
}

test "a translated template's blanks aren't passed over" {
  expect check(`from gettext import gettext as _; _("<h1>Today: {t}</h1>").format(t=t)`)
    == "t: unseen_template"
}

// Each of these has a placeholder, and a way to put `x` in its place in the template `T`.
const fillers: List<(Text, Text)> = [
  ("\{}", "T.format(x)"),
  ("\{t}", "T.format_map(\{'t': x})"),
  ("\{}", "(lambda fill: fill(x))(T.format)"),
  ("\{}", "''.join(map(T.format, [x]))"),
  ("%s", "T % x"),
  ("$t", "Template(T).substitute(t=x)"),
  ("@", "T.replace('@', x)"),
  ("@", "re.sub('@', x, T)"),
  ("@", "re.sub('@', lambda match: x, T)"),
  ("@", "re.compile('@').sub(x, T)"),
]

test "a raw value in a template is reported, whatever was done to the template first" {
  (placeholder, fill) = each(fillers)
  change = each(
    "T",
    "gettext(T)",
    "minify(gettext(T))",
    "minify(T + escape(y))",
    "re.sub(' +', ' ', T)",
    "T[1:]",
    "T.translate(table)",
    "pick([T])",
    "load(T)['body']",
  )

  start = "import re; from string import Template\nx = story.title; T = ' <h1>{placeholder}'"
  found = problems("{start}\nT = {change}\nsend({fill})")
  expect found.has(:not_escaped) or found.has(:unseen_template)
}

test "a template's method can be kept and called later" {
  expect check(`item = "<li>{}".format; item(escape(x)); item(y)`)
    == "escape(x): ok; y: not_escaped"
}

test "text that has had its tags taken out is plain, and text that has had some put in isn't" {
  taken_out = each("re.sub('<br>', ' ', x)", "x.split('<!--more-->')[0]")
  expect check("import re; t = escape({taken_out}); '<p>' + t") == "t: ok"
  put_in = each("x.replace('\\n', '<br>')", "re.sub('\\n', '<br>', x)")
  expect check("import re; t = escape({put_in}); '<p>' + t") == "t: markup_escaped"
}

test "a value between the halves of a template that's cut in two is in the place of the cut" {
  script = `head, foot = '<a href="/s?q=@">Search</a>'.split("@"); head + escape(x) + foot`
  expect check(script) == "escape(x): needs_encoding"
}

test "a template that's taken apart and put together gives the verdict of one that's whole" {
  (before, after) = each(
    ("<p>", "</p>"),
    ("<img alt=\"", "\">"),
    ("<a href=\"/s?q=", "\">go</a>"),
    ("<script>", "</script>"),
  )

  join = each(
    "a, b = T.split('@'); a + t + b",
    "a, b = T.rsplit('@', 1); a + t + b",
    "a, _, b = T.partition('@'); a + t + b",
    "a, _, b = T.strip().rpartition('@'); a + t + b",
    "p = T.split(sep='@'); p[0] + t + p[-1]",
    "f'\{t}'.join(T.split('@'))",
  )

  start = "t = {each("x", "escape(x)", "quote(x)")}\n"
  expect check("{start}T = '{before}@{after}'; {join}")
    == check("{start}'{before}' + t + '{after}'")
}

test "an unknown element is markup if its attribute has single quotes" {
  expect check(`f"<mj-image alt='{title}' />"`) == "title: not_escaped"
}

test "a headline that's cut to a length given by an argument is still checked" {
  expect check(`"<h1>{:.{}}".format(escape(t), 40)`) == "escape(t): cut_entity"
  expect check(`"<h1>%.*s" % (40, t)`) == "t: not_escaped"
}

test "a width or a length has the same effect in every notation, however it's given" {
  (fixed, given) = each(
    (`"{:9}{}".format(t, u)`, each(`"{:{}}{}".format(t, n, u)`, `"%*s%s" % (n, t, u)`)),
    (
      `"{:.9}{}".format(t, u)`,
      each(
        `f"{t:.{n}}{u}"`,
        `"{:.{}}{}".format(t, n, u)`,
        `"{0:<{n}.{n}s}{1}".format(t, u, n=n)`,
        `"%.*s%s" % (n, t, u)`,
        `"%-*.*s%s" % (n, n, t, u)`,
      ),
    ),
    (`"{:9d}{}".format(t, u)`, each(`"{:{}d}{}".format(t, n, u)`, `"%0*d%s" % (n, t, u)`)),
  )

  start = "t = {each("x", "escape(x)")}; u = y; n = len(x)\n'<p>' + "
  expect check(start + given) == check(start + fixed)
}

test "a tag is markup even if its < is added to a template" {
  page = each(`"<" + f'a href="{x}">'`, `("<" + 'a href="{}">').format(x)`)
  expect check(page) == "x: not_escaped"
}

test "padding needs the escaping that any value does" {
  padded = each("str(len(x)).rjust(5, f)", "escape(x).center(5, f)")
  (fill, expected) = each(("y", "t: not_escaped"), (each("escape(y)", "' '", "'0'"), "t: ok"))
  expect check("f = {fill}; t = {padded}; '<p>' + t") == expected
  expect check(`t = escape(f"{len(x):{f}>5}"); '<p>' + t`) == "t: ok"
  expect check(`t = format(escape(x), f"0>{n}.5"); '<p>' + t`) == "escape(x): cut_entity"
}

test "a template's padding is on its own side" {
  start = `u = f"/s?q={quote(x)}"; f = escape(y); '<a href="' + `
  expect check("{start}u.ljust(9, f)") == "quote(x): ok; u.ljust(9, f): needs_encoding"
  expect check("{start}u.rjust(9, f)") == "quote(x): ok; u.rjust(9, f): ok"
}

test "a Markup escapes its padding, and doesn't vouch for any that's inside it" {
  start = "from markupsafe import Markup\n"
  expect check(start + `t = Markup(x).center(9, f); f"<p>{t}"`) == "t: ok"
  expect check(start + `Markup("<p>{:{}>5}").format(1, f)`) == "1: ok"
  expect check(start + `Markup(f"<p>{1:{f}>5}")`) == "1: unclear_trust"
}

test "a constant that pads is only reported outside quotes if it can do harm there" {
  expect check(`f"<td id={1:=>5}><script>{2:#>5}</script><td id={3:>>5}>"`)
    == "1: ok; 2: ok; 3: not_escaped_or_quoted"
}
