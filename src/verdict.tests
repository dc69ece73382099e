import ./escaping { Encoding, html_escape, specials_except }

fn value(steps: [Step], trust: Trust = :untrusted) -> Route {
  Route { trust, holds: specials_except(""), steps }
}

fn quote(safe: Str = "/", space_is_plus: Bool = false) -> Step {
  :to_percent(Encoding { specials: specials_except(safe), space_is_plus })
}

test "text, attributes and whole links need HTML escaping, once" {
  position: Position =
    each(:text, :comment, :attribute(:double), :attribute(:single), :link(:double))
  expect value([html_escape(true)]).problem([position]) is none
  expect value([]).problem([position]) == :not_escaped
  expect value([html_escape(true), html_escape(true)]).problem([position]) == :escaped_again
  expect value([quote()]).problem([position]) == :needs_entities
  expect value([html_escape(true), :cut]).problem([position]) == :cut_entity
  expect value([html_escape(true), :opaque]).problem([position]) == :unseen_step
}

test "an attribute needs its own kind of quote escaped" {
  doubles = value([html_escape(false), :to_entities([:double_quote])])
  expect value([html_escape(false)]).problem([:text]) is none
  expect value([html_escape(false)]).problem([:attribute(:double)]) == :partly_escaped
  expect doubles.problem([:attribute(:double)]) is none
  expect doubles.problem([:attribute(:single)]) == :partly_escaped
}

test "a part of a link needs percent-encoding" {
  position: Position = each(:link_path(:double), :link_query(:single), :link_fragment(:double))
  expect value([quote()]).problem([position]) is none
  expect value([quote(), html_escape(true)]).problem([position]) is none
  expect value([]).problem([position]) == :not_encoded
  expect value([html_escape(true)]).problem([position]) == :needs_encoding
  expect value([quote("&")]).problem([position]) == :needs_encoding
  expect value([html_escape(true), quote()]).problem([position]) == :wrong_order
  expect value([quote(), quote()]).problem([position]) == :escaped_again
}

test "only a query reads a plus as a space" {
  expect value([quote("", true)]).problem([:link_query(:double)]) is none
  position: Position = each(:link_path(:double), :link_fragment(:double))
  expect value([quote("", true)]).problem([position]) == :needs_encoding
  expect value([quote("+")]).problem([position]) is none
}

test "a query would read a bare plus as a space" {
  keeps_plus = each(quote("+"), quote("+", true))
  expect value([keeps_plus]).problem([:link_query(:double)]) == :needs_encoding
  expect value([quote("+"), :to_entities([:plus_sign])]).problem([:link_query(:double)])
    == :needs_encoding
}

test "a plus that stands for a space can be encoded twice too" {
  expect value([quote("", true), quote("%")]).problem([:link_query(:double)]) == :escaped_again
  expect value([quote("", true), quote("%+")]).problem([:link_query(:double)]) is none
}

test "a whole link may be encoded if its punctuation is kept" {
  expect value([quote(":/?#&%=+"), html_escape(true)]).problem([:link(:double)]) is none
  expect value([quote(":/?#&%=+")]).problem([:link(:double)]) == :not_escaped
  expect value([quote(":/"), html_escape(true)]).problem([:link(:double)]) == :needs_entities
}

test "nothing but a number is safe without quotes, or in code" {
  expect value([]).problem([:unquoted_attribute]) == :not_escaped_or_quoted
  expect value([html_escape(true)]).problem([:unquoted_attribute]) == :needs_quotes
  position: Position = each(:tag, :code, :code_attribute)
  expect value([html_escape(true)]).problem([position]) == :no_escaping_suits
  expect Route { holds: [], steps: [] }.problem([position]) is none
}

test "trusted markup is left as it is" {
  expect value([], :trusted).problem([:text]) is none
  expect value([html_escape(true)], :trusted).problem([:text]) == :markup_escaped
  expect value([], :trusted).problem([:attribute(:double)]) == :markup_in_attribute
  expect value([], :inside_trusted).problem([:text]) == :unclear_trust
  expect value([html_escape(true)], :inside_trusted).problem([:text]) is none
}

test "a blank without one known position is uncertain" {
  expect value([html_escape(true)]).problem([:text, :attribute(:double)]) == :branches_differ
  expect value([html_escape(true)]).problem([]) == :unseen_template
}

// The claim about trusted markup reads the column, so this ties the column to the words.
test "a fix that isn't marked as adding escaping doesn't ask for any" {
  for problem in Problem.all {
    asks = ["escape the", "encode the", "html.escape", "parse.quote"].any(words => {
      problem.fix.contains(words)
    })

    expect asks == problem.adds_escaping
  }
}
