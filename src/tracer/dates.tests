import /src/checking { check, last_blank, passes }

const imports = "import datetime as dt; from datetime import date, datetime, timedelta\n"

test "text that's joined to a formatted date is still checked" {
  expect check(`t = day.isoformat() + " " + note; "<p>" + t`)
    == "day.isoformat(): ok; note: not_escaped"
  expect check(`"<p>" + day.isoformat(note)`) == "day.isoformat(note): not_escaped"
  expect check(`f'<a href="/{day.isoformat("T")}">'`) == `day.isoformat('T'): ok`
  expect check(`t = day.isoformat(timespec=unit); "<p>" + t`) == "t: ok"
  expect check(`open(p).read().format(day.isoformat())`) == ""
}

test "text that's put in a date's format is still checked" {
  page = each(`f"<p>{day:%d {note}}"`, `"<p>{:%d {}}".format(day, note)`)
  expect check(page) == "day: not_escaped"
  expect check("note = {each("escape(x)", "len(x)", "'%B'")}\n{page}") == "day: ok"
}

test "text that replaces a part of a number or a date is still checked" {
  expect check(`"<p>" + f"{n:,}".replace(",", mark)`) == "n: ok; mark: not_escaped"
  expect last_blank(`t = day.isoformat(); "<p>" + t.replace("-", mark)`).text()
    == "mark: not_escaped"
  expect last_blank(`t = day.strftime("%B"); "<p>" + t.replace("May", x)`).text()
    == "x: not_escaped"
  expect check(`f"<p>{n:,}{day.isoformat()}".replace("TITLE", x)`) == "n: ok; day.isoformat(): ok"
}

test "text isn't mistaken for a width or a date by its format" {
  expect check(`"<p>{:{}} {}".format(1, 4, note)`) == "1: ok; note: not_escaped"
  expect check(`f"<p>{note:%>9}"`) == "note: not_escaped"
}

// Returns the problems of the variable t in a link's path, where a space isn't allowed.
fn with_path(script: Str) -> Text { "{imports}{script}\n'<a href=\"/%s\">' % (t,)" }

fn in_path(script: Str) -> Text { check(with_path(script)) }

test "a known date's parts are numbers" {
  part = each("year", "second", "weekday()", "isocalendar().week", "isocalendar()[1]", "date()")
  expect in_path("t = datetime.now().{part}") == "t: ok"
  expect in_path("_, t, _ = date.today().isocalendar()") == "t: ok"
  expect check("{imports}'<p>\{0.year}'.format(date.today())") == "date.today()/year: ok"
  expect check("from math import *; from datetime import *\nf'<p>\{ceil(x)}\{date.today()}'")
    == "ceil(x): ok; date.today(): ok"
}

test "a name proves nothing" {
  source = each(
    "film.year",
    "film.date().year",
    "(film.made + timedelta(1)).year",
    "(date.today() - film.made).days",
    "(date.today() + gap).year",
    "date.today().tzinfo",
    "film.ceil(1)",
  )

  expect last_blank(with_path("t = {source}")).text() == "t: not_encoded"
  expect in_path("from almanac import date\nt = date.today().year") == "t: not_encoded"
  expect in_path("class date:\n  year = x\nt = date().year") == "t: not_encoded"
}

test "outside data is reported however many dates it's among" {
  branches = "d = film\n" + "if c: d = date.today()\n".repeat(9)
  expect in_path("{branches}t = d.year") == "t: not_encoded"
  expect in_path("{branches}t = (d - timedelta(1)).year") == "t: not_encoded"
  expect in_path("{branches.replace("film", "datetime.now()")}t = d") == "t: not_encoded"
}

test "a loop goes on until a late value has reached a date's variable" {
  (first, late) = each(
    ("date.today()", "film"),
    ("date.today()", "datetime.now()"),
    ("str(date.today())", "str(film)"),
    ("str(date.today())", "str(datetime.now())"),
  )

  expect in_path("t = a = b = c = {first}\nwhile x: t = a; a = b; b = c; c = {late}")
    == "t: not_encoded"
}

test "a date with a time is judged by its space" {
  expect check(imports + `t = datetime.now(); f'<a title="{t}" href="{t}">{t}'`)
    == "t: ok; t: ok; t: ok"
  expect in_path("t = datetime.now(){each("", " + timedelta(1) / 2")}") == "t: not_encoded"
  expect in_path(
    "t = {each("quote(str(datetime.now()))", "str(datetime.now()).replace(' ', 'T')")}"
  ) == "t: ok"
}

test "a trusted date with a time is never recommended for escaping" {
  script = "{imports}from markupsafe import Markup\nt = datetime.now()\n"
  expect check(script + `Markup(f'<a href="/{t}">')`) == "t: unclear_trust"
  expect check(script + `u = Markup(t); f'<a href="/{u}">'`) == "u: markup_in_attribute"
}

test "a plain date passes where a number does" {
  expect check(imports + `t = date.today(); f"<td id={t} {t}><script>{t}</script>"`)
    == "t: ok; t: ok; t: ok"
  expect check(imports + `open(p).read().format(date.today())`) == ""
}

test "a known date in a format is only as good as the format" {
  script = "{imports}t = date.today()\n"
  page = each(`f"<p>{t:{style}}"`, `"<p>{:{}}".format(t, style)`)
  expect check(script + page) == "t: not_escaped"
  expect check("{script}style = '%d %B'\n{page}") == "t: ok"
  expect check(script + `f"<p>{t:%B {t.day}}{t!r}{t.strftime(style)}"`)
    == "t: ok; t: not_escaped; t.strftime(style): not_escaped"
}

test "a span of time isn't a date" {
  expect check(imports + `t = date.today() - date(2027, 1, 1); f"<p>{t}{t / 2}{abs(t).days}"`)
    == "t: not_escaped; t / 2: ok; abs(t).days: ok"
}

test "a date that may be None is still known" {
  expect in_path("t = None\nif c: t = date.today()\nt += timedelta(1)") == "t: ok"
  expect check("{imports}def f(d: date, x):\n  if d is None: print(f'<p>\{x}')") == "x: not_escaped"
}

test "an annotation is read where it's written" {
  body = "print(f'<p>\{d.year}')"
  known = each(
    "def f(d: dt.date): {body}",
    "def f(date: date, d: date): {body}",
    "def f(d: date): {body}\ndate = x",
    "def f(days: list[datetime]):\n  for d in days: {body}",
    "def f(gap: timedelta):\n  d = date.today() - gap\n  {body}",
    "class A:\n  date: date = None\n  def f(self):\n    d = self.date\n    {body}",
  )

  expect check(imports + known) == "d.year: ok"
}

test "only the standard types count as an annotation" {
  start = each("from almanac import date\n", "class date: pass\n", "date = str\n", "")
  expect check("{start}def f(d: date): return f'<p>\{d.year}'") == "d.year: not_escaped"
  expect check("{imports}def f(d: date): return f'<p>\{d.year}'\nf(film)") == "d.year: not_escaped"
}

const stamps: List<Text> = [
  "datetime.now().isoformat()", "sent.isoformat()", "sent.strftime('%H%z')",
]

test "a timestamp needs encoding in any query, and nowhere else" {
  start = "{imports}t = {each(stamps)}\n"
  before = each("<p>", "<p>/s?q=", "<td id=", "<script>", `<a href="`, `<a href="/`, `<a href="#`)
  expect check("{start}'{before}' + t") == "t: ok"
  expect check("{start}'<a href=\"{each("/", "mailto:")}?q=' + t") == "t: not_encoded"
  expect check("{start}u = quote('/s?q=' + t); '<a href=\"/?u=' + u") == "u: not_encoded_inside"
  expect check("{start}u = quote(quote(t)); '<a href=\"/?u=' + u") == "u: escaped_again"
  expect check("{start}u = t.replace('+', '_'); '<a href=\"/?u=' + u") == "u: ok"
}

test "a trusted timestamp is never recommended for encoding" {
  script = "{imports}t = {each(stamps)}  # html: trusted\n'<a href=\"/?q=' + t"
  expect check(script) == "t: unclear_trust"
}

test "a timestamp doesn't hide a template's placeholders" {
  fill = each(`(t + "<p>{}").format(1, x)`, `(t + "<p>").replace("TITLE", x)`)
  expect passes("{imports}t = {each(stamps)}{each("", ".replace(':', '')")}; {fill}")
}

test "an offset is judged where it is in its format" {
  (format, expected) =
    each((each("?t=%H%:z#top", "?t=%%%z"), "t: not_encoded"), (each("?t=%%z", "%z?t=%H"), "t: ok"))
  expect in_path("t = sent.strftime('{format}')") == expected
}
