// Helpers for the tests of the tracer.
import ./endings { Ending }
import ./folders { Folders }
import ./pages
import ./python { Parser }
import ./tracer

type FakeFolders { files: Map<Text, Text> }

FakeFolders is Folders {
  fn find(self, ending: Ending) -> List<Text> { @files.keys().filter(name => ending.fits(name)) }
  fn read(self, name: Str) -> Folders.read { :text(@files[name]) }
}

fn trace_with(source: Str, files: [(Str, Str)]) -> tracer.Trace {
  script =
    Parser.parse("import html; from html import escape; from urllib.parse import quote\n{source}")
  with Folders = FakeFolders { files: Map.of(files, ((name, text)) => (copy name, copy text)) } {
    tracer.trace([script], ["a.py"])
  }
}

// Returns how many strings a script is taken to build. Time and memory grow with that.
pub fn string_count(source: Str) -> Int { trace_with(source, []).strings.count() }

// Returns each blank of a script, with its problems or "ok", as in "title: not_escaped; url: ok".
pub fn check(source: Str) -> Text { check_with(source, []) }

// The same, with the names and texts of some files.
pub fn check_with(source: Str, files: [(Str, Str)]) -> Text {
  traced = trace_with(source, files)
  var results = Map<(Int, Int, Text), Set<Text>>()
  for filling in pages.fillings(traced.strings) {
    blank = filling.blank
    edit problems = results.get_or_insert((blank.script, blank.expression, blank.field), Set())
    if filling.route.problem(filling.positions) is some(problem) { problems.add(problem.name) }
  }

  results.keys()
    .sorted()
    .map(key => {
      problems = results[key].keys().sorted().join(" ")
      field = if key.2.is_empty() { "" } else { "/{key.2}" }
      text = traced.listings[key.0].excerpts[key.1].text
      "{text}{field}: {if problems.is_empty() { "ok" } else { problems }}"
    })
    .join("; ")
}

const usual_values = "title=x, clean=escape(x), body=Markup(x), tags=y, count=3"

// Checks a constant template, which is given the usual values and any others.
pub fn rendered(template: Str, values: Str = "", options: Str = "") -> Text {
  check("""
    import jinja2; from markupsafe import Markup
    jinja2.Template(r'''{template} ''', {options}).render({usual_values}, {values})
    """)
}

pub fn autoescaped(template: Str, values: Str = "") -> Text {
  rendered(template, values, "autoescape=True")
}

// Checks page.html, which is given the usual values, and can load the other templates.
pub fn composed(page: Str, others: [(Str, Str)], setup: Str = "") -> Text {
  script = """
    import jinja2; from markupsafe import Markup
    env = jinja2.Environment(loader=jinja2.FileSystemLoader("."), autoescape=jinja2.select_autoescape())
    {setup}
    env.get_template("page.html").render({usual_values})
    """

  check_with(script, [("page.html", page)] + others)
}
