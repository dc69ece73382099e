// Helpers for the tests of the tracer.
import ./endings { Ending }
import ./folders { Folders }
import ./pages
import ./python { Parser }
import ./tracer
import ./verdict { Problem }

type FakeFolders { files: Map<Text, Text> }

FakeFolders is Folders {
  fn find(self, ending: Ending) -> List<Text> { @files.keys().filter(name => ending.fits(name)) }
  fn read(self, name: Str) -> Folders.read { :text(@files[name]) }
}

fn trace_with(source: Str, files: [(Str, Str)]) -> tracer.Trace {
  script =
    Parser.parse("import html; from html import escape; from urllib.parse import quote\n{source}")
  with Folders = FakeFolders { files: Map.of(files, ((name, text)) => (copy name, copy text)) } {
    tracer.trace([script], ["a.py"])
  }
}

// Returns how many strings a script is taken to build. Time and memory grow with that.
pub fn string_count(source: Str) -> Int { trace_with(source, []).strings.count() }

// A blank's code, and the problems of its routes in the order of their names.
pub data Blank { code: Text, problems: List<Problem> }

// Returns the names of its problems, or "ok".
pub fn Blank.verdict(self) -> Text {
  if @problems.is_empty() { "ok" } else { @problems.map(problem => problem.name).join(" ") }
}

pub fn Blank.text(self) -> Text { "{@code}: {@verdict()}" }

// Returns the blanks of a script in order. `files` has the names and texts of any that it may read.
pub fn blanks(source: Str, files: [(Str, Str)] = []) -> List<Blank> {
  traced = trace_with(source, files)
  var results = Map<(Int, Int, Text), Set<Problem>>()
  for filling in pages.fillings(traced.strings) {
    blank = filling.blank
    edit found = results.get_or_insert((blank.script, blank.expression, blank.field), Set())
    if filling.route.problem(filling.positions) is some(problem) { found.add(problem) }
  }

  results.keys().sorted().map(key => {
    code = traced.listings[key.0].excerpts[key.1].text
    Blank {
      code: if key.2.is_empty() { code } else { "{code}/{key.2}" },
      problems: results[key].keys().sorted_by(problem => problem.name),
    }
  })
}

pub fn last_blank(source: Str) -> Blank {
  blanks(source).last() else panic("the script has no blanks")
}

pub fn verdicts(source: Str) -> List<Text> { blanks(source).map(blank => blank.verdict()) }

// Returns whether the script has some blanks, and all of them pass.
pub fn passes(source: Str) -> Bool { Set.of(verdicts(source)).keys() == ["ok"] }

// Returns each problem of each blank, with that blank's code.
pub fn findings(source: Str) -> List<(Text, Problem)> {
  blanks(source).flat_map(blank => blank.problems.map(problem => (copy blank.code, problem)))
}

pub fn problems(source: Str) -> Set<Problem> { Set.of(findings(source).map(finding => finding.1)) }

// Spells out all of the blanks, to be compared whole, as in "title: not_escaped; url: ok".
pub fn check(source: Str, files: [(Str, Str)] = []) -> Text {
  blanks(source, files).map(blank => blank.text()).join("; ")
}

// Puts `t` in a link's query.
pub const in_query = `'<a href="/s?q=' + t`

const usual_values = "title=x, clean=escape(x), body=Markup(x), tags=y, count=3"

// Returns a script that renders a constant template, with the usual values and any others.
pub fn rendering(template: Str, values: Str = "", options: Str = "") -> Text {
  """
    import jinja2; from markupsafe import Markup
    jinja2.Template(r'''{template} ''', {options}).render({usual_values}, {values})
    """
}

pub fn rendered(template: Str, values: Str = "", options: Str = "") -> Text {
  check(rendering(template, values, options))
}

pub fn autoescaped(template: Str, values: Str = "") -> Text {
  rendered(template, values, "autoescape=True")
}

// Checks page.html, which is given the usual values, and can load the other templates.
pub fn composed(page: Str, others: [(Str, Str)], setup: Str = "") -> Text {
  script = """
    import jinja2; from markupsafe import Markup
    env = jinja2.Environment(loader=jinja2.FileSystemLoader("."), autoescape=jinja2.select_autoescape())
    {setup}
    env.get_template("page.html").render({usual_values})
    """

  check(script, [("page.html", page)] + others)
}
