import /src/checking { findings }
import /src/verdict { Problem }

const imports = """
  import datetime as dt, typing
  from dataclasses import asdict
  from markupsafe import Markup
  class Story:
    body: Markup
    def __format__(self, _): return self.body

  """

// Each is an annotation, and a use of a value `v` that has it.
const uses: List<(Text, Text)> = [
  ("Markup", `f"<p>{v}{v or ''}{escape(v)}<a title='{v}'>"`),
  ("Markup", `Markup("<p>{}").format(v) + v`),
  ("int", `f"<td width={v} id={v + 1}>{'-' * v}<b title='{v!r}'>"`),
  ("dt.date", `f"<a href='/{v}/{v.year}?d={v.isoformat()}'>"`),
  ("dt.datetime", `f"<a href='/{v}/{(v + dt.timedelta(1)).date()}'>"`),
  ("dt.timedelta", `f"<p>{v.days}{(dt.date.today() - v).year}"`),
  ("Story", `f"<p>{v.body}{v}" + "{body}".format(**asdict(v))`),
  ("list[Markup]", `"<p>" + "".join(v)`),
  ("list[dt.date]", `f"<p>{v[0].year}"`),
  ("str", `f"<p>{v}{escape(v)}"`),
]

const spellings: List<Text> = [
  "X | None", "None | X", "Optional[X]", "typing.Optional[X]", "Union[X, None]",
  "'X'", "' X | None'", "'Optional[X]'", "Optional['X']", "Optional[X | None]",
]

// Each gives `v` the annotation T, and then uses it.
const holders: List<Text> = [
  "def f(v: T): return USE",
  "class C:\n  v: T\n  def f(self): v = self.v; return USE",
  "def f(all: list[T]): v = all[0]; return USE",
]

fn annotated(holder: Str, annotation: Str, use: Str) -> Text {
  imports + holder.replace("T", annotation).replace("USE", use)
}

test "making an annotation optional, or quoting it, changes no verdict" {
  (plain, use) = each(uses)
  holder = each(holders)
  expect findings(annotated(holder, each(spellings).replace("X", plain), use))
    == findings(annotated(holder, plain, use))
}

test "an optional value may be None" {
  annotation = each("int | None", "Optional[Markup]", "'list[int] | None'")
  expect findings(annotated(holders[0], annotation, `f"<p>{x}" if v is None else ""`))
    == [("x", :not_escaped)]
}

test "a union with text is plain text, and so is an annotation that can't be read" {
  annotation = each(
    "Markup | str",
    "Optional[str | int]",
    "'Markup | None | str'",
    "Union[int, str]",
    "'int ('",
    "''",
    "None",
    "Literal['int']",
  )
  expect findings(annotated(each(holders), annotation, `f"<p>{v}"`)) == [("v", :not_escaped)]
}

test "optional markup isn't escaped by a helper that leaves a Markup alone" {
  body = each(
    "return v if isinstance(v, C) else escape(str(v))",
    "if not isinstance(v, C): v = escape(str(v))\n  return v",
  )
  (class, expected): (Str, List<(Text, Problem)>) =
    each(("Markup", []), ("bytes", [("safe(v)", :markup_escaped)]))
  holder = "C = {class}\ndef safe(v):\n  {body}\n{holders[0]}"
  expect findings(annotated(holder, "Markup | None", `f"<p>{safe(v)}"`)) == expected
}
