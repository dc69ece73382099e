// Scripts that import each other, or are named together.
import server/scenarios { CommandResult }
import ./running { run }

const helpers =
  "from html import *\ndef item(body): return '<li>' + body\ndef clean(s): return escape(s)\n"

test "a value is followed from one script to another" with scenarios {
  page = each(
    "from parts.helpers import item, clean as c\nitem(c(c(x)))",
    "import parts.helpers\nh = parts.helpers; h.item(h.clean(h.clean(x)))",
    "from .parts import helpers as h\nh.item(h.clean(h.clean(x)))",
    "from helpers import *\nitem(clean(clean(x)))",
  )

  files = [("news/page.py", page), ("news/parts/helpers.py", helpers), ("news/.venv/x.py", "(")]
  expect run(files, each("news", "news/parts/helpers.py news/page.py ./news/")).stdout
      .replace("./", "")
    == """
      news/parts/helpers.py:2: repeated: `body` in text is escaped more than once
        from `x` at news/page.py:2
          then `escape(s)` at news/parts/helpers.py:3
          then `escape(s)` at news/parts/helpers.py:3
        fix: remove the extra step
      1 blank checked: 0 passed, 1 reported

      """
}

test "a package with an html.py of its own still imports the library" with scenarios {
  good = "from html import escape\nprint(f'<h1>\{escape(title)}</h1>')\n"
  files = [("news/__init__.py", ""), ("news/html.py", ""), ("news/good.py", good)]
  expect run(files, "news") == CommandResult { stdout: "1 blank checked: 1 passed, 0 reported\n" }
}

const issue = "from helpers import *\nprint(item(clean(input())))\n"

test "a helper that's named twice is only judged by what its callers pass" with scenarios {
  files = [("news/issue.py", issue), ("news/helpers.py", helpers)]
  expect run(files, "news news/../news/helpers.py")
    == CommandResult { stdout: "1 blank checked: 1 passed, 0 reported\n" }
}

test "one script's escaping doesn't hide another's raw headlines" with scenarios {
  shared_data = `
    import json
    STORIES = json.load(open("stories.json"))

    `

  email_issue = `
    from html import escape
    from data import STORIES
    for s in STORIES:
        s["title"] = escape(s["title"])
        print(f"<h2>{s['title']}</h2>")

    `

  web = `
    from data import STORIES
    for s in STORIES:
        print(f"<h2>{s['title']}</h2>")

    `

  files = [
    ("news/data.py", shared_data),
    ("news/email_issue.py", email_issue),
    ("news/web.py", web),
  ]
  expect run(files, "news") == CommandResult {
    exit_code: 1,
    stdout: """
      news/web.py:3: missing: `s['title']` in text isn't escaped
        from `s['title']` at news/web.py:3
        fix: escape the value once, with html.escape
      2 blanks checked: 1 passed, 1 reported

      """,
  }
}

test "a script's escaping counts where it's run or imported, and nowhere else" with scenarios {
  archive = `
    import email_issue
    from data import STORIES
    for s in STORIES:
        print(f"<h2>{s['title']}</h2>")

    `

  shared_data = `
    import json
    STORIES = json.load(open("stories.json"))

    `

  email_issue = `
    from html import escape
    from data import STORIES
    for s in STORIES:
        s["title"] = escape(s["title"])
        print(f"<h2>{s['title']}</h2>")

    `

  web = `
    from html import escape
    from data import STORIES
    for s in STORIES:
        s["title"] = escape(s["title"])
        print(f"<h2>{s['title']}</h2>")

    `

  files = [
    ("news/archive.py", archive),
    ("news/data.py", shared_data),
    ("news/email_issue.py", email_issue),
    ("news/web.py", web),
  ]
  expect run(files, "news") == CommandResult {
    stdout: """
      3 blanks checked: 3 passed, 0 reported

      """,
  }
}

// Returns the last line of the report on some scripts, which is the same in either order.
fn summary_of(files: [(Str, Str)]) -> Text {
  names = files.map(((name, _)) => name)
  var summaries = Set<Text>()
  for order in [names, names.reversed()] {
    summaries.add(run(files, order.join(" ")).stdout.lines().last() else "")
  }

  summaries.keys().join(" or ")
}

const one_passes = "1 blank checked: 1 passed, 0 reported"
const one_is_reported = "1 blank checked: 0 passed, 1 reported"

test "a function that nothing calls sees what a script that imports it has stored" with scenarios {
  expect summary_of([
    ("page.py", "ITEMS = []\ndef show(): return '<p>' + ''.join(ITEMS)"),
    ("extra.py", "import page; page.ITEMS.append(input())"),
  ]) == one_is_reported
}

test "a method that nothing calls gets the instance that another script makes" with scenarios {
  expect summary_of([
    (
      "card.py",
      "class Card:\n  def __init__(self, t): self.t = t\n  def show(self): '<p>' + self.t",
    ),
    ("issue.py", "import card, html; card.Card(html.escape(x))"),
  ]) == one_passes
}

test "a class is known where it's inherited from, or imported with its user" with scenarios {
  base = "class Block:\n  def text(self): raise Missing\n  def show(self): '<p>' + self.text()"
  kind = "import base, html\nclass Story(base.Block):\n  def text(self): return html.escape(x)"
  expect summary_of([("base.py", base), ("kind.py", kind)]) == one_passes

  files = [
    ("story.py", "import html\nclass Story:\n  def text(self): return html.escape(x)"),
    ("page.py", "def show(story): '<p>' + story.text()"),
    ("issue.py", "import story, page"),
  ]

  expect summary_of(files) == one_passes
  expect summary_of(files[..2]) == one_is_reported
}

const escaping_script = "import data, html\nif @:\n  for s in data.ALL: s.t = html.escape(s.t)"

test "what a script only does when it's run doesn't count where it's imported" with scenarios {
  expect summary_of([
    ("data.py", "ALL = load()"),
    ("mail.py", escaping_script.replace("@", "__name__ == '__main__'")),
    ("web.py", "import data, html, mail\nfor s in data.ALL: '<p>' + html.escape(s.t)"),
  ]) == one_passes
}

test "a script that a function imports has been run once, when the function goes on"
    with scenarios {
  expect summary_of([
    ("data.py", "ALL = load()\nfor s in ALL: pass"),
    ("mail.py", escaping_script.replace("@", "True")),
    ("web.py", "import data\ndef show():\n  import mail\n  for s in data.ALL: '<p>' + s.t"),
  ]) == one_passes
}

test "scripts that import each other are followed from either" with scenarios {
  expect summary_of([
    ("app.py", "from html import escape\nfrom views import clean\n'<p>' + clean(x)"),
    ("views.py", "from app import escape\ndef clean(t): return escape(t)"),
  ]) == one_passes
}

test "a template that's handed over isn't excused by an unrelated script's rendering"
    with scenarios {
  expect summary_of([
    ("shared.py", "import jinja2\nPAGE = jinja2.Template('Hi')"),
    ("mail.py", "import shared; shared.PAGE.render()"),
    ("web.py", "import shared; serve(shared.PAGE)"),
  ]) == one_is_reported
}

test "an imported script's main block escapes nothing for its importer" with scenarios {
  shared_data = `
    import json
    STORIES = json.load(open("stories.json"))

    `

  mail = `
    from html import escape
    from data import STORIES
    if __name__ == "__main__":
        for s in STORIES:
            s["title"] = escape(s["title"])
            print(f"<h2>{s['title']}</h2>")

    `

  web = `
    import mail
    for s in mail.STORIES:
        print(f"<h2>{s['title']}</h2>")

    `

  files = [("news/data.py", shared_data), ("news/mail.py", mail), ("news/web.py", web)]
  expect run(files, "--all news") == CommandResult {
    exit_code: 1,
    stdout: """
      news/mail.py:6: ok: `s['title']` in text
      news/web.py:3: missing: `s['title']` in text isn't escaped
        from `s['title']` at news/web.py:3
        fix: escape the value once, with html.escape
      2 blanks checked: 1 passed, 1 reported

      """,
  }
}
