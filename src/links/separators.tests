// The characters that lead from one part of an attribute's link into another.
import /src/checking { check, last_blank }

fn check_link(link: Str) -> Text {
  check("from urllib.parse import *; t = {link}; '<a href=\"' + t")
}

test "a tracking parameter that's added to a whole link is in its query" {
  link =
    `from urllib.parse import quote_plus; f'<a href="{escape(u)}&amp;utm_term={quote_plus(t)}">'`
  expect check(link) == "escape(u): ok; quote_plus(t): ok"
}

test "a link's punctuation still divides it when a step writes it as an entity" {
  (link, replacement) = each(
    (`"/s?k=" + quote(x, "+")`, `"?", "&#63;"`),
    (`"/s?k=1#" + quote_plus(x)`, `"#", "&num;"`),
    (`"mailto:?body=" + quote_plus(x)`, `":", "&#58;"`),
  )

  expect check_link("({link}).replace({replacement})") == "t: needs_encoding"
}

test "an escaped & only starts a query straight after a whole link" {
  before = each(`u + "/a&k="`, `"/a&k="`, `u + "#a&k="`, `u + "&#"`, `u + "&" + urlencode(y) + "#"`)
  expect check_link("escape({before} + quote(x, '+'))") == "t: ok"
  expect check_link("escape({before} + quote_plus(x))") == "t: needs_encoding"
}

test "an & that's percent-encoded is no separator" {
  expect check_link("escape(u + quote('&') + quote_plus(x))") == "t: needs_encoding"
  expect check_link("escape(u + quote(quote('&')) + quote_plus(x))")
    == "t: escaped_again needs_encoding"
}

test "a separator may follow a parameter that only some branches add to a whole link" {
  rest = each(
    `"&k=" + quote_plus(x)`,
    `("&" if c else "?") + urlencode(x)`,
    `("&b=2" if d else "")`,
    `"#top"`,
  )

  expect check_link("escape(u + ('{each("&", "?")}a=1' if c else '') + {rest})") == "t: ok"
}

test "anything else is uncertain after a parameter that only some branches add" {
  rest = each(`quote(x)`, `"/more"`, `"more?k=1"`, `quote("&")`)
  expect check_link("escape(u + ('{each("&", "?")}a=1' if c else '') + {rest})")
    == "t: branches_differ"
  expect check_link(`escape("/a" + ("?a=1" if c else "") + "&k=1")`) == "t: branches_differ"
}

test "a whole link is still whole when a character in it is replaced" {
  expect check_link(`escape(u.replace('"', "'") + "&" + urlencode(x))`) == "t: ok"
}

test "a # after urlencode starts the fragment" {
  expect check_link(`"/s?" + urlencode(x) + "#" + quote_plus(y)`)
    == "urlencode(x): ok; quote_plus(y): needs_encoding"
}

test "what follows urlencode is judged as it is after a query that's spelled out" {
  rest = "'{each("", "#", "#a&b=", "#/?b=", "&b=", "&#38;b=", "&amp;b=")}' + v"
  start = "from urllib.parse import *; v = {each("quote_plus(y)", "quote(y, '+')")}; '<a href=\"?'"
  step = each("str", "escape")
  encoded = last_blank("{start} + {step}(urlencode(x)) + {rest}")
  spelled = last_blank("{start} + {step}('a=' + quote_plus(x)) + {rest}")
  expect encoded == spelled
}
