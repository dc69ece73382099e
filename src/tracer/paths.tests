import /src/checking { check }

fn with_files(source: Str) -> Text {
  check("import os; from pathlib import Path\n{source}", [
    ("news/parts/card.html", `<a href="/{title}">`),
    ("news/parts/card.txt", `<a href="/{title}">`),
    ("news/parts/head.HTM", `<h1>{title}`),
    ("news/sent/card.html", `<p>{title}`),
  ])
}

test "a path is followed however it's built" {
  path = each(
    `"parts/card.html"`,
    `file="parts/card.html"`,
    `f"{base}/parts/card.html"`,
    `base + "/parts/" + "card.html"`,
    `os.path.join(os.path.dirname(__file__), "parts", "card.html")`,
    `os.path.abspath(os.path.dirname("parts/x") + "/card.html")`,
    `Path(__file__).resolve().parent / "parts" / "card.html"`,
    `base / Path("parts", "card.html")`,
    `Path("parts/x").parent.joinpath("card.html").resolve()`,
    `Path("parts/x").with_name("card.txt").with_suffix(".html")`,
    `str(base / "parts") + "/card.html"`,
    `f"{base / 'parts'}/card.html"`,
  )

  expect with_files("open({path}).read().format(title=t)") == "t: not_encoded"
}

test "an HTML file that's read whole is literal text" {
  read = each(
    `text = Path(p).read_text(encoding="utf-8")`,
    `text = Path(p).read_bytes().decode()`,
    `with Path(p).open() as f: text = f.read()`,
    "def load(name): return open(name).read()\ntext = load(p)",
  )

  expect with_files("p = 'parts/card.html'\n{read}\ntext.format(title=quote(t))") == "quote(t): ok"
}

test "each file that may be read is a route" {
  fill = ".read().format(title=escape(t))"
  expect with_files("open('head.HTM'){fill}") == "escape(t): ok"
  expect with_files("open('head.HTM' if c else 'parts/card.html'){fill}")
    == "escape(t): needs_encoding"
  expect with_files("open('head.HTM' if c else p){fill}") == "escape(t): unseen_template"
}

test "any other read gives text that can't be seen" {
  read = each(
    `text = open("card.html").read()`,
    `text = open("gone.html").read()`,
    `text = open("parts/card.txt").read()`,
    `text = open(f"parts/{name}.html").read()`,
    `text = (Path("parts/card.html") / name).read_text()`,
    `text = f.read(9)`,
    `f.readline(); text = f.read()`,
    `next(f); text = f.read()`,
  )

  expect with_files("f = open('parts/card.html')\n{read}\ntext.format(title=t)")
    == "t: unseen_template"
}
