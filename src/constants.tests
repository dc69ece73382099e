import ./escaping { html_escape }
import ./pages
import ./strings { Site, Strings }
import ./verdict { Problem }

fn site(expression: Int) -> Site { Site { script: 0, expression } }

// Returns the problems of a constant that's escaped so many times, in a blank after some markup.
fn constant_problems(before: Str, text: Str, escapes: Int) -> List<Problem> {
  var strings = Strings.new()
  var id = strings.literal(text, site(0))
  for _ in 0..escapes { id = strings.add(:step(html_escape(true), site(1), id)) }
  _ = strings.add(:concat([strings.literal(before, site(0)), strings.blank(site(2), id)]))
  pages.fillings(strings).filter_map(filling => filling.route.problem(filling.positions))
}

test "a constant is judged by the characters that it has" {
  expect constant_problems("<p>", "Hello", each(0..3)) == []
  expect constant_problems("<p>", "Q&A", 0) == [:not_escaped]
  expect constant_problems("<p>", "Q&A", 1) == []
  expect constant_problems("<p>", "Q&A", 2) == [:escaped_again]
  expect constant_problems("<p>", "Q&amp;A", 0) == []
  expect constant_problems("<p>", "Q&amp;A", 1) == [:escaped_again]
  expect constant_problems(`<img alt="`, `a "hit"`, 0) == [:not_escaped]
}

test "a constant's punctuation is meant if it's markup or a link" {
  expect constant_problems(`<p class="a`, each(`">`, `"`, `" id="`), 0) == []
  expect constant_problems("<p>", "<b>new</b>", each(0, 1)) == []
  expect constant_problems(`<a href="/x`, "?a=1&b=2", each(0, 1)) == []
  expect constant_problems(`<a href="/x`, "?a=1&b=2", 2) == [:escaped_again]
  expect constant_problems(`<a href="/x?q=`, "R&D", 1) == [:needs_encoding]
}

test "a topic that looks a little like a link still has to be encoded" {
  topic = each("C#", "50% off", "Q&A: what next?")
  expect constant_problems(`<a href="/search?q=`, topic, 0) == [:not_encoded]
}

table Mark     | text: Str {
  word         | "Go"
  number       | "50"
  space        | " "
  ampersand    | "&"
  equals       | "="
  question     | "?"
  hash         | "#"
  percent_sign | "%"
  plus         | "+"
  scheme       | "://"
}

// Returns what a site gets for a query's value, as it's written in the link.
fn received(value: Str) -> Text? {
  if value.has(' ') { return none }
  value.cut('#').0.cut('&').0.replace("+", " ").percent_decode()
}

test "a constant passes as a query's value only if it arrives, or is already encoded" {
  constant = List.filled_by(3, _ => each(Mark.all).text).join("")
  if constant.is_blank() { return }

  before = each(`<a href="/s?q=`, `<a href='https://example.com/?a=1&amp;q=`)
  if constant_problems(before, constant, each(0, 1)).is_empty() {
    expect received(constant) == constant.replace("%50", "P")
  }
}

test "a constant passes in a link's path only if it could be a piece of a link" {
  start = each(`<a href="/tags/`, `<a href="/#`)
  expect constant_problems(start, each("C#", "50% off", "100%", "What next?", "a = b"), 0)
    == [:not_encoded]
  expect constant_problems(
    start,
    each("a.html#top", "#top", "#", "find?", "a%20b", "?to=Jo Lee"),
    0,
  ) == []
}
