fn resolve(level: Int, name: Str) -> Text? {
  paths: List<Text> = [
    "./app/mail/send.py", "app/mail/util.py", "app/util.py", "app/html/__init__.py",
    "lib/text/wrap.py",
  ]
  Modules.new(paths).resolve(0, level, name)
}

expect resolve(0, "util") == "app/mail/util"
expect resolve(0, "app.util") == "app/util"
expect resolve(0, "text.wrap") == "lib/text/wrap"
expect resolve(0, "text") == "lib/text"
expect resolve(1, "") == "app/mail"
expect resolve(2, "html") == "app/html"
expect resolve(0, each("html", "requests", "send")) is none

test "a library that's followed is hidden by a namesake only beside a script that's run" {
  library = each(
    "html",
    "urllib",
    "string",
    "textwrap",
    "markupsafe",
    "datetime",
    "math",
    "re",
    "random",
    "collections",
    "dataclasses",
    "functools",
    "itertools",
    "inspect",
    "typing",
    "cgi",
    "requests",
  )

  elsewhere = each("app/utils/{library}.py", "app/{library}/test_it.py", "old/{library}.py")
  expect Modules.new(["app/send.py", elsewhere]).resolve(0, 0, library) is none

  beside: List<Text> = ["app/send.py", "app/{library}.py"]
  expect Modules.new(beside).resolve(0, 0, library) == "app/{library}"

  package = Modules.new(beside + ["app/__init__.py"])
  expect package.resolve(0, 0, library) is none
  expect package.resolve(0, 1, library) == "app/{library}"
}
