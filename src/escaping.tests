fn quote() -> Step { :to_percent(Encoding { specials: specials_except("/") }) }

fn replacements(pairs: [(Str, Str)]) -> List<Step> {
  pairs.filter_map(((from, to)) => replacement_step(from, to))
}

test "escaping once gives an entity, and again garbles it" {
  expect form_after([html_escape(true)], :ampersand) == :entity
  expect form_after([html_escape(true), html_escape(true)], :ampersand) == :twice
  expect form_after([html_escape(false)], :double_quote) == :raw
  expect form_after([html_escape(false), html_escape(true)], :double_quote) == :entity
}

test "a link is encoded first and escaped second" {
  expect form_after([quote(), html_escape(true)], :ampersand) == :percent
  expect form_after([html_escape(true), quote()], :ampersand) == :mixed
  expect form_after([quote(), quote()], :space) == :twice
  expect form_after([quote()], :slash) == :raw
}

test "decoding undoes one step" {
  unescape = Step.from_entities(copy Special.all[..])
  expect form_after([html_escape(true), unescape], :less_than) == :raw
  expect form_after([unescape, html_escape(true)], :less_than) == :entity
  expect form_after([quote(), :from_percent(specials_except(""))], :ampersand) == :raw
  expect form_after([:remove(:less_than), unescape], :less_than) == :raw
}

test "cutting only harms what's already escaped" {
  expect form_after([:cut, html_escape(true)], :ampersand) == :entity
  expect form_after([html_escape(true), :cut], :ampersand) == :damaged
}

test "a chain of replacements has to do the ampersand first" {
  expect form_after(replacements([("&", "&amp;"), ("<", "&lt;")]), :less_than) == :entity
  expect form_after(replacements([("<", "&lt;"), ("&", "&amp;")]), :less_than) == :twice
}

test "a replacement is recognized by what it replaces" {
  expect replacement_step("'", "&#X27;") == :to_entities([:single_quote])
  expect replacement_step("&amp;", "&") == :from_entities([:ampersand])
  expect replacement_step("\"", "%22") == :to_percent(Encoding { specials: [:double_quote] })
  expect replacement_step("%2b", "+") == :from_percent([:plus_sign])
  expect replacement_step("&", "and") == :remove(:ampersand)
  expect replacement_step("amp", "") == :cut
  expect replacement_step("\n", "<br>") is none
  expect replacement_step("\"", "\\\"") is none
}
