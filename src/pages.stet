// Scans each page from its start, and lists what can fill each blank and where that blank is.
import ./escaping { Encoding, Special, Step, form_after, specials_except, specials_in }
import ./markup { Position, State }
import ./strings { Id, Literal, Site, Strings }
import ./verdict { Route, Trust }

pub data Filling {
  blank: Site,
  positions: List<Position>,
  source: Site,
  route: Route,
  step_sites: List<Site>,
}

// What's known on the way down from a page to one of its parts.
data Context {
  // The innermost blank that's outside every step, since that's where the result meets the markup.
  blank: Site? = none,
  steps: List<Step> = [],     // in the order that they're applied
  is_template: Bool = false,  // this is the text between the blanks of a string that has steps
  whole_link: States = [],    // where the link starts, if its innermost encoding is of all of it
}

fn Context.with_template(self, is_template: Bool) -> Context { Context { ..self, is_template } }

// The states that the markup may be in, by the branches so far. None means that it can't be seen.
type States = List<State>

type Scan {
  fillings: Set<Filling> = Set(),
  done: Map<(Id, States, Context), States> = Map(),
  // These aren't in the Context, so routes that differ only in the lines of their steps are
  // scanned once. There can be exponentially many of them.
  step_sites: List<Site> = [],
}

pub fn fillings(strings: Strings) -> List<Filling> {
  var scan = Scan {}
  for page in strings.pages() { _ = scan.visit(strings, page, [:text], Context {}) }
  scan.fillings.keys()
}

fn distinct<T: Key + Copy>(items: [T]) -> List<T> {
  var kept = List<T>()
  for item in items { kept.push_unique(item) }
  kept
}

// Scans one node, and returns the states that it can leave.
fn Scan.visit(edit self, strings: Strings, id: Id, states: States, context: Context) -> States {
  // A template has blanks of its own, so it needn't be scanned again for each blank that it's in.
  if context.blank is not none and context.steps.is_empty() and not strings.traits(id).is_bare {
    return @visit(strings, id, states, Context {})
  }

  key = (id, copy states, copy context)
  if @done.get(key) is some(after) { return copy after }

  after: States = match strings.node(id) {
    :literal(literal) => @visit_literal(literal, states, context)
    :value(site, trust) => @visit_value(site, trust, specials_except(""), states, context)
    :number(site) | :date(site) => @visit_value(site, :untrusted, [], states, context)
    :moment(site, trust) => @visit_value(site, trust, [:space, :colon], states, context)
    :concat(pieces) => {
      inner = context.with_template(not context.steps.is_empty())
      var current = copy states
      for piece in pieces { current = @visit(strings, piece, current, inner) }
      current
    }
    :choice(options) =>
      distinct(options.flat_map(option => @visit(strings, option, states, context)))
    :blank(site, inner) if context.steps.is_empty() =>
      @visit(strings, inner, states, Context { blank: site })
    :blank(_, inner) => @visit(strings, inner, states, context.with_template(false))
    :tidied(inner) => @visit(strings, inner, states, context)
    :step(step, site, inner) =>
      @visit_step(strings, placed(step, states), site, inner, states, context)
    :inserted(value, constant) => {
      without = @visit(strings, value, states, context)
      distinct(without + @visit(strings, constant, without, context))
    }
    :unplaced(inner) => {
      _ = @visit(strings, inner, [], context)
      copy states
    }
  }

  @done[key] = copy after
  after
}

// A link is only decoded an extra time if it's a part of another.
fn placed(step: Step, states: States) -> Step {
  :to_percent(encoding) = step else return step
  is_inside_link = states.all(state => state.position().is_link_part())
  :to_percent(Encoding { ..encoding, wraps_link: encoding.wraps_link and is_inside_link })
}

fn encodes_whole_link(encoding: Encoding, states: States) -> Bool {
  not encoding.specials.has(:question) and states.all(state => state.position() is :link(_))
}

fn Scan.visit_step(
  edit self,
  strings: Strings,
  step: Step,
  site: Site,
  inner: Id,
  states: States,
  outer: Context,
) -> States {
  whole_link: States = match step {
    :to_percent(encoding) => if encodes_whole_link(encoding, states) { copy states } else { [] }
    else => outer.whole_link
  }

  context = Context { blank: outer.blank else site, steps: [step] + outer.steps, whole_link }
  @step_sites.insert(0, site)

  // A constant with a tag in it may well be meant as an example, but markup with blanks isn't.
  traits = strings.traits(inner)
  if traits.is_markup and traits.has_value and step.apply(:less_than, :raw) is :entity {
    route = Route { trust: :built_markup, holds: [:less_than], steps: context.steps }
    @record(site, route, states, context)
  }

  after = @visit(strings, inner, states, context)
  _ = @step_sites.remove(0)
  after
}

fn Scan.visit_value(
  edit self,
  source: Site,
  trust: Trust,
  holds: [Special],
  states: States,
  context: Context,
) -> States {
  var route = Route { trust, holds, steps: context.steps }
  if escaping.misreads_entities(route.steps) { route.steps.push(:opaque) }
  @record(source, route, states, context)
  distinct(states.map(state => state.after_value()))
}

fn Scan.record(edit self, source: Site, route: Route, states: States, context: Context) {
  var parts = states.map(state => state.link_part())
  if parts.is_empty() { parts.push(none) }
  for link in parts {
    @fillings.add(Filling {
      blank: context.blank else source,
      positions: distinct(states.map(state => state.position())),
      source,
      route: Route { ..copy route, link },
      step_sites: copy @step_sites,
    })
  }
}

fn Scan.visit_literal(edit self, literal: Literal, states: States, context: Context) -> States {
  if context.blank is not none {
    for route in constant_routes(literal, context, states) {
      @record(literal.site, route, states, context)
    }
  }

  // A whole link keeps the signs that come after one of its values too.
  if context.is_template and not context.whole_link.is_empty() {
    holds = specials_in(literal.text).filter(special => special is :equals_sign | :plus_sign)
    route = Route { trust: literal.trust, holds, steps: context.steps }
    @record(literal.site, route, context.whole_link, context)
  }

  var shown = copy literal.text.bytes
  for special in specials_in(literal.text) {
    if form_after(context.steps, special) is not :raw { shown = shown.replace([special.byte], "x") }
  }

  distinct(states.map(state => state.after_text(shown)))
}

// Returns whether a constant is a piece of the markup itself, such as `<b>`, ` alt="` or `">`.
fn is_markup_syntax(text: Str) -> Bool {
  markup.has_tag(text)
    or ["=\"", "='", "\">", "'>"].any(syntax => text.contains(syntax))
    or text.trim_chars(ascii_set("\"'<>/ \n")).is_empty()
}

// Returns whether each % in the text starts a code, as in %20.
fn is_percent_encoded(text: Str) -> Bool { text.bytes.percent_decode() is not none }

// Returns whether a constant is a piece of a link, as `?a=1&b=2` is and `C#` or `50% off` isn't.
fn is_link_piece(text: Str, context: Context, state: State) -> Bool {
  // In a srcset, a space between two blanks ends a link.
  if state.is_in_image() and (context.is_template or text.trim() == ",") { return true }

  has_syntax =
    text.contains("://") or text.starts_with("&") or text.find_in(ascii_set("=?#%")) is not none
  position = state.position()
  if position is :link(_) { return has_syntax }
  if not has_syntax or not position.is_link_part() { return false }
  if context.is_template { return true }
  if state.starts_query_value() { return false }
  if text.starts_with("?") or text.starts_with("&") or text == "#" { return true }
  not text.has(' ') and not text.ends_with("#") and is_percent_encoded(text)
}

// Returns whether it goes on with a query's value that has a plus, and isn't a mail address.
fn joins_words(text: Str) -> Bool {
  value = text.cut('&').0
  value.has('+') and not value.has('@')
}

// A constant in a blank is judged by the characters that it has. Where it's a piece of markup or of
// a link, its punctuation is meant, and only counts if a step spoils it.
fn constant_routes(literal: Literal, context: Context, states: States) -> List<Route> {
  trust = literal.trust
  steps = context.steps
  is_in_code = states.all(state => state.position() is :tag | :code | :code_attribute)
  is_markup = is_markup_syntax(literal.text)
  if steps.is_empty() and (trust is :trusted or is_markup or is_in_code) { return [] }
  if trust is :trusted {
    return [Route { trust, holds: specials_in(literal.text), steps }]
  }

  plain = markup.without_entities(literal.text)
  var routes: List<Route> = [Route { trust, holds: specials_in(plain), steps }]

  // An = can't end an attribute, and is at home in a tag or in code.
  if is_in_code or states.all(state => state.position() is :unquoted_attribute) {
    routes[0].holds.retain(special => special is not :equals_sign)
  }

  // A plus that the script puts between two blanks stands for a space.
  if (context.is_template or literal.text == "+") and form_after(steps, :plus_sign) is :raw {
    routes[0].holds.retain(special => special is not :plus_sign)
    if states.any(state => state.link_part() == :mail_query) and joins_words(literal.text) {
      routes.push(Route {
        trust,
        holds: [:space],
        steps: [Step.respell_space(:raw, :plus)] + steps,
      })
    }
  }

  if plain != literal.text {
    routes.push(Route {
      trust,
      holds: [:ampersand],
      steps: [Step.to_entities([:ampersand])] + steps,
    })
  }

  // A query's value may have been encoded by hand.
  if states.any(state => state.starts_query_value())
      and is_percent_encoded(literal.text)
      and form_after(steps, :percent_sign) is :raw {
    routes[0].holds.retain(special => special is not :percent_sign)
  }

  if is_markup or states.any(state => is_link_piece(literal.text, context, state)) {
    for edit route in routes {
      route.holds = route.holds.filter(special => {
        form_after(route.steps, special) is not :raw | :entity
          or (not markup.has_tag(literal.text) and special is :double_quote | :single_quote)
      })
    }
  }

  routes
}
