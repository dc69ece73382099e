// Helpers for the tests of the tracer.
import ./pages
import ./python { Parser }
import ./tracer

// Returns each blank of a script, with its problems or "ok", as in "title: not_escaped; url: ok".
pub fn check(source: Str) -> Text {
  script =
    Parser.parse("import html; from html import escape; from urllib.parse import quote\n{source}")
  var results = Map<(Int, Text), Set<Text>>()
  for filling in pages.fillings(tracer.trace([script], ["a.py"])) {
    edit problems = results.get_or_insert((filling.blank.expression, filling.blank.field), Set())
    if filling.route.problem(filling.positions) is some(problem) { problems.add(problem.name) }
  }

  results.keys()
    .sorted()
    .map(key => {
      problems = results[key].keys().sorted().join(" ")
      field = if key.1.is_empty() { "" } else { "/{key.1}" }
      "{script.excerpts[key.0].text}{field}: {if problems.is_empty() { "ok" } else { problems }}"
    })
    .join("; ")
}
