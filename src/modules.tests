fn resolve(level: Int, name: Str) -> Text? {
  paths: List<Text> = [
    "./app/mail/send.py", "app/mail/util.py", "app/util.py", "app/html/__init__.py",
    "lib/text/wrap.py",
  ]
  Modules.new(paths).resolve(0, level, name)
}

expect resolve(0, "util") == "app/mail/util"
expect resolve(0, "app.util") == "app/util"
expect resolve(0, "text.wrap") == "lib/text/wrap"
expect resolve(0, "text") == "lib/text"
expect resolve(1, "") == "app/mail"
expect resolve(2, "html") == "app/html"
expect resolve(0, each("html", "requests", "send")) is none
