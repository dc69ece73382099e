// Decides whether the routes to a blank escape its value as its position requires.
import ./escaping { Encoding, Form, Special, Step, form_after, html_escape, specials_except }
import ./markup { LinkPart, Position, Quote, State }

pub type Kind = missing | repeated | unsuitable | uncertain

// `adds_escaping` marks each fix that asks for the value to be escaped or encoded.
pub table Problem       | kind: Kind  | adds_escaping: Bool | message: Str                                        | fix: Str {
  not_escaped           | :missing    | true                | "isn't escaped"                                     | "escape the value once, with html.escape"
  not_encoded           | :missing    | true                | "isn't percent-encoded"                             | "encode the value once, with urllib.parse.quote"
  not_encoded_inside    | :missing    | true                | "has a value that isn't encoded for the inner link" | "encode the value with urllib.parse.quote before it goes into the inner link"
  not_escaped_or_quoted | :missing    | true                | "isn't escaped"                                     | "put quotes around the attribute, and escape the value once"
  escaped_again         | :repeated   | false               | "is escaped more than once"                         | "remove the extra step"
  partly_escaped        | :unsuitable | true                | "has a special character left unescaped"            | "use html.escape, with its default quote=True, in place of these steps"
  needs_encoding        | :unsuitable | true                | "isn't encoded as a part of a link"                 | "use urllib.parse.quote, with its default safe characters, in place of these steps"
  needs_entities        | :unsuitable | true                | "is percent-encoded where HTML escaping is needed"  | "use html.escape in place of the percent-encoding"
  wrong_order           | :unsuitable | false               | "has its entities percent-encoded"                  | "remove the HTML escaping that comes before the percent-encoding"
  cut_entity            | :unsuitable | false               | "is changed after it's escaped, which can break an entity" | "make the change first"
  needs_quotes          | :unsuitable | false               | "can end the attribute with a space"                | "put quotes around the attribute"
  no_escaping_suits     | :unsuitable | false               | "can't be made safe there by escaping"              | "move the value into text or a quoted attribute"
  markup_escaped        | :unsuitable | false               | "is markup that gets escaped, so its tags show as text" | "remove the step that's applied to the markup"
  markup_autoescaped    | :unsuitable | false               | "is markup that gets escaped, so its tags show as text" | "mark the markup with the safe filter"
  markup_in_attribute   | :unsuitable | false               | "is trusted markup, whose quotes can end the attribute" | "move the markup out of the attribute"
  branches_differ       | :uncertain  | false               | "is in a position that depends on which branch ran" | "make every branch leave the markup in the same state"
  unseen_template       | :uncertain  | false               | "goes into a template that can't be seen"           | "put the template, and the names of its blanks, in the script"
  unseen_step           | :uncertain  | false               | "goes through code that can't be followed"          | "give the command that code's script too, or call that code earlier"
  too_many_routes       | :uncertain  | false               | "has too many routes to follow them all"            | "simplify it, or leave its script out of the command"
  unclear_trust         | :uncertain  | false               | "is inside trusted markup, and may not be safe there" | "if the value is markup, declare the value itself as trusted"
  template_not_found    | :uncertain  | false               | "is a template that can't be found"                 | "use a constant name that fits one file, and give the command its folder"
  not_followed          | :uncertain  | false               | "is a tag or a setting that isn't followed"         | "do without it, or check what it affects by hand"
  unseen_settings       | :uncertain  | false               | "has Jinja settings that can't be seen"             | "spell the settings out in a script, and give the command that script too"
}

pub fn Problem.fix_in_template(self) -> Text {
  @fix
    .replace("html.escape", "the e filter")
    .replace("urllib.parse.quote", "the urlencode filter")
    .replace(", with its default quote=True,", "")
    .replace(", with its default safe characters,", "")
}

// Why a Jinja template, or a part of one, couldn't be checked.
pub table Gap     | problem: Problem {
  not_found       | :template_not_found
  not_followed    | :not_followed
  unseen_settings | :unseen_settings
  rendered_unseen | :unseen_step
  too_costly      | :too_many_routes
}

pub type Trust =
  | untrusted
  | inside_trusted  // a value that was put in markup which was then declared as trusted
  | trusted
  | built_markup  // the script's own markup, as it arrives at an escaping step

// One way for a value to reach a blank.
pub data Route {
  trust: Trust = :untrusted,
  holds: List<Special>,  // the special characters that the value may have
  steps: List<Step>,
  link: LinkPart? = none,       // where it ends up, in a link that's followed or is read
  is_link_piece: Bool = false,  // it's a constant whose punctuation is meant in a written link
  is_only_autoescaped: Bool = false,
  gap: Gap? = none,
}

fn is_delimiter(special: Special, quote: Quote) -> Bool {
  match quote {
    :double => special is :double_quote
    :single => special is :single_quote
  }
}

// Returns whether the character changes the markup or the link if it's left as it is.
fn is_significant(special: Special, position: Position) -> Bool {
  match position {
    :text => special is :ampersand | :less_than
    :comment => special is :greater_than
    :attribute(quote) | :link(quote) => special is :ampersand or is_delimiter(special, quote)
    :link_path(quote) | :link_query(quote) | :link_fragment(quote) =>
      changes_link(special, position is :link_query(_)) or is_delimiter(special, quote)
    :unquoted_attribute | :tag | :code | :code_attribute => true
  }
}

fn changes_link(special: Special, is_query: Bool) -> Bool {
  special is :ampersand | :question | :hash | :percent_sign | :space
    or (special is :plus_sign and is_query)
}

fn is_link_syntax(special: Special) -> Bool {
  special is :ampersand | :question | :hash | :percent_sign | :colon | :slash | :equals_sign
    | :plus_sign
}

pub fn suits(position: Position, special: Special, form: Form) -> Bool {
  if position is :unquoted_attribute | :tag | :code | :code_attribute { return false }
  is_link_part = position.is_link_part()
  match form {
    :raw => not is_significant(special, position)
    :entity => not (is_link_part and changes_link(special, position is :link_query(_)))
    :percent => is_link_part or (position is :link(_) and not is_link_syntax(special))
    :plus => position is :link_query(_)
    :removed => true
    :twice | :mixed | :damaged | :unknown | :untraced => false
  }
}

// What a link needs for its own sake, apart from any markup around it.
fn suits_link(link: LinkPart, special: Special, form: Form) -> Bool {
  match form {
    :raw | :entity => link is :whole or not changes_link(special, link is :query | :mail_query)
    :percent => link is not :whole or not is_link_syntax(special)
    :plus => link is :query
    :removed => true
    :twice | :mixed | :damaged | :unknown | :untraced => false
  }
}

pub fn Route.suits(self, position: Position) -> Bool {
  @suits_position(position) and @first_inner_problem() is none
}

fn Route.suits_link(self, link: LinkPart) -> Bool {
  @holds.all(special => {
    form = form_after(@steps, special)
    suits_link(link, special, form) or (@is_link_piece and form is :raw | :entity)
  })
}

// Says what's wrong in the link that this step encodes to go inside another, if it does that.
fn Route.inner_problem(self, at: Int) -> Problem? {
  :to_percent(encoding) = @steps[at] else return none
  link = try encoding.inner_link
  inner = Route { ..self, steps: @steps[..at] }
  if not inner.suits_link(link) {
    if link is :whole { return :escaped_again }
    return if inner.is_escaped() { :needs_encoding } else { :not_encoded_inside }
  }

  // Reading the outer link would undo the encoding that the inner one needs.
  is_undone = (inner.has_form(:percent) and not encoding.specials.has(:percent_sign))
    or (inner.has_form(:plus) and not encoding.specials.has(:plus_sign))
  if is_undone { :needs_encoding } else { none }
}

fn Route.first_inner_problem(self) -> Problem? {
  claim (result is none) == every at in 0..@steps.size { @inner_problem(at) is none }
  claim result is none or any at in 0..@steps.size { @inner_problem(at) == result }

  for at in 0..@steps.size {
    if @inner_problem(at) is some(problem) { return problem }
  }

  none
}

fn Route.suits_written_link(self) -> Bool {
  @link is some(link)
    and @suits_link(link)
    and @holds.all(
      special => form_after(@steps, special) is not :raw or not is_significant(special, :text)
    )
}

fn Route.suits_position(self, position: Position) -> Bool {
  if position is :text and @suits_written_link() { return true }
  @holds.all(special => suits(position, special, form_after(@steps, special)))
    and not (@link == :mail_query and @has_form(:plus))
}

fn Route.has_form(self, form: Form) -> Bool {
  @holds.any(special => form_after(@steps, special) == form)
}

fn Route.is_escaped(self) -> Bool {
  @has_form(:entity) or @has_form(:percent) or @has_form(:plus)
}

// Says why a route doesn't suit its position.
fn Route.diagnose(self, position: Position) -> Problem {
  if @suits_position(position) and @first_inner_problem() is some(problem) { return problem }
  if @has_form(:untraced) { return :too_many_routes }
  if @has_form(:twice) { return :escaped_again }
  if position is :tag | :code | :code_attribute { return :no_escaping_suits }
  if @has_form(:unknown) { return :unseen_step }
  if @has_form(:mixed) { return :wrong_order }
  if @has_form(:damaged) { return :cut_entity }
  match position {
    :unquoted_attribute => if @is_escaped() { :needs_quotes } else { :not_escaped_or_quoted }
    _ if position.is_link_part() => if @is_escaped() { :needs_encoding } else { :not_encoded }
    else => {
      is_wrongly_encoded = @holds.any(special => {
        form = form_after(@steps, special)
        form is :percent | :plus and not suits(position, special, form)
      })

      if is_wrongly_encoded { return :needs_entities }
      if @has_form(:entity) { :partly_escaped } else { :not_escaped }
    }
  }
}

fn Route.markup_problem(self, position: Position) -> Problem? {
  if @has_form(:unknown) { return :unseen_step }
  if not @holds.all(special => form_after(@steps, special) is :raw | :removed) {
    return if @is_only_autoescaped { :markup_autoescaped } else { :markup_escaped }
  }

  if position is :text | :comment | :tag | :code { none } else { :markup_in_attribute }
}

// `positions` has each different position that the branches before the blank can leave it in.
// It's empty if the template can't be seen.
pub fn Route.problem(self, positions: [Position]) -> Problem? {
  claim if positions.size != 1 { result is some(problem) and problem.kind is :uncertain }
  claim if @trust is not :untrusted and result is some(problem) { not problem.adds_escaping }
  claim if @trust is :untrusted | :inside_trusted {
    (result is none) == (positions.size == 1 and @suits(positions[0]))
  }

  if positions.size > 1 { return :branches_differ }
  [position] = positions else return @gap?.problem else :unseen_template
  if @trust is :trusted | :built_markup { return @markup_problem(position) }
  if @suits(position) { return none }

  problem = @diagnose(position)
  if @trust is :inside_trusted and problem.adds_escaping { :unclear_trust } else { problem }
}

// The harm that the checks exist to prevent, stated without reference to `suits`.
pub proof fn passing_value_arrives_intact(route: Route, position: Position, special: Special) {
  require route.trust is :untrusted | :inside_trusted
  require route.holds.has(special) and route.problem([position]) is none

  spec form = form_after(route.steps, special)

  // Nothing is garbled, and no ampersand is left to start an entity.
  claim form is :raw | :entity | :percent | :plus | :removed
  claim if special is :ampersand and position is not :comment { form is not :raw }

  // A reader only sees percent-encoding in a link, and a whole link keeps its punctuation.
  claim if position is :comment | :attribute(_) or (position is :text and route.link is none) {
    form is not :percent | :plus
  }

  claim if (position is :link(_) or (position is :text and route.link == :whole))
      and special is :colon | :slash | :question | :hash | :ampersand | :percent_sign | :equals_sign
        | :plus_sign {
    form is :raw | :entity | :removed
  }

  // The value can't open a tag, end its comment or its attribute, or cut its link short.
  claim if position is :text and special is :less_than { form is not :raw }
  claim if position is :comment and special is :greater_than { form is not :raw }
  claim if position is :attribute(quote)
      | :link(quote)
      | :link_path(quote)
      | :link_query(quote)
      | :link_fragment(quote) {
    if (quote is :double and special.byte == 34) or (quote is :single and special.byte == 39) {
      form is not :raw
    }
  }

  claim if position is :link_path(_) | :link_query(_) | :link_fragment(_)
      and special is :ampersand | :question | :hash {
    form is :percent | :plus | :removed
  }

  // An entity is no help with these, as it's decoded before the link is read. A bare % would turn
  // "%41" into "A", and only a query reads a plus as a space.
  claim if position is :link_path(_) | :link_query(_) | :link_fragment(_)
      and special is :percent_sign | :space {
    form is not :raw | :entity
  }

  claim if form is :plus {
    if position is :text {
      route.link == :query
    } else {
      position is :link_query(_) and route.link != :mail_query
    }
  }

  // A value in a link that's read isn't half encoded, so that it neither reads well nor works.
  claim if position is :text
      and route.link != :whole
      and not route.is_link_piece
      and (route.has_form(:percent) or route.has_form(:plus))
      and special.byte is '&' | '?' | '#' | '%' | ' ' {
    form is not :raw | :entity
  }

  // "C++" doesn't arrive as a C and two spaces.
  claim if position is :link_query(_) and special.byte == '+' { form is not :raw | :entity }

  claim position is not :unquoted_attribute | :tag | :code | :code_attribute
}

// The same harm, for a value in a link that the step `at` encodes to go inside another.
pub proof fn passing_value_survives_an_inner_link(
  route: Route,
  position: Position,
  special: Special,
  at: Int,
  encoding: Encoding,
  link: LinkPart,
) {
  require route.trust is :untrusted | :inside_trusted and not route.is_link_piece
  require route.holds.has(special) and route.problem([position]) is none
  require 0 <= at < route.steps.size
  require route.steps[at] == :to_percent(encoding) and encoding.inner_link == link

  spec form = form_after(route.steps[..at], special)

  // "R&D" isn't cut short, "C++" keeps its pluses, and a whole address keeps its punctuation.
  claim form is :raw | :entity | :percent | :plus | :removed
  claim if link is not :whole and special.byte is '&' | '?' | '#' | '%' | ' ' {
    form is not :raw | :entity
  }

  claim if link is :query | :mail_query and special.byte == '+' { form is not :raw | :entity }
  claim if link is :whole and special.byte is ':' | '/' | '?' | '#' | '&' | '%' | '=' | '+' {
    form is not :percent
  }

  // Its encoding is still there once the outer link has been decoded.
  claim if form is :percent { encoding.specials.has(:percent_sign) }
  claim if form is :plus { link is :query and encoding.specials.has(:plus_sign) }
}

// The scanner agrees that the followed characters are enough. Any byte that may be left bare keeps
// the markup in its position, so it can't start a tag, end an attribute or leave a link's part.
pub proof fn bare_byte_keeps_its_position(state: State, byte: u8) {
  spec position = state.position()

  require every special: Special {
    if special.byte == byte { suits(position, special, :raw) }
  }

  spec after = state.after_text([byte]).position()
  claim if state is :quoted_value(_, :image_size, quote) and byte == ',' {
    after == :link(quote)  // The next image of a srcset starts.
  } else if state.is_in_image() and position.is_link_part() and byte is '\t' | '\n' | '\r' | 12 {
    // These aren't followed, and end an image's link. `quote` encodes them.
    state is :quoted_value(_, _, quote) and (after == :attribute(quote) or after == :link(quote))
  } else if position is :text | :attribute(_) or position.is_link_part() {
    after == position
  }

  claim if position is :comment { after is not :text }
  claim if position is :link(quote) {
    after is :link(same) | :link_path(same) | :link_query(same) | :link_fragment(same)
      and same == quote
  }
}

pub proof fn once_passes_and_twice_is_repeated(
  holds: List<Special>,
  position: Position,
  link: LinkPart?,
) {
  require position is :text | :comment | :attribute(_) | :link(_)
  claim Route { holds, steps: [html_escape(true)], link }.problem([position]) is none
  claim if holds.has(if position is :comment { :greater_than } else { :ampersand }) {
    Route { holds, steps: [], link }.problem([position]) is some(problem)
      and problem.kind is :missing
  }

  claim if holds.has(:ampersand) {
    Route { holds, steps: [html_escape(true), html_escape(true)], link }.problem([position])
        is some(problem)
      and problem.kind is :repeated
  }
}

// This is true of `quote` with its default safe characters, of `quote_plus` and of `urlencode`.
spec fn encodes_all_but_slashes(encoding: Encoding) -> Bool {
  every special: Special { special is :slash or encoding.specials.has(special) }
}

pub proof fn the_standard_encodings_are_complete() {
  claim encodes_all_but_slashes(Encoding { specials: specials_except("/") })
  claim encodes_all_but_slashes(Encoding { specials: specials_except("") })
}

// This is a part of a link, whether it's followed or read, that understands the encoding's spaces.
spec fn is_place_for(encoding: Encoding, position: Position, link: LinkPart?) -> Bool {
  if encoding.space_is_plus {
    (position is :link_query(_) and link != :mail_query) or (position is :text and link == :query)
  } else {
    position.is_link_part() or (position is :text and link is not none | some(:whole))
  }
}

pub proof fn encoded_once_passes_in_a_link(
  holds: List<Special>,
  encoding: Encoding,
  position: Position,
  link: LinkPart?,
) {
  require encodes_all_but_slashes(encoding) and encoding.inner_link is none
  require is_place_for(encoding, position, link)

  spec quote = Step.to_percent(encoding)
  claim Route { holds, steps: [quote], link }.problem([position]) is none
  claim Route { holds, steps: [quote, html_escape(true)], link }.problem([position]) is none
}

pub proof fn each_link_needs_its_own_encoding(
  holds: List<Special>,
  inner: Encoding,
  outer: Encoding,
  position: Position,
  link: LinkPart?,
) {
  require encodes_all_but_slashes(inner) and encodes_all_but_slashes(outer)
  require inner.inner_link is none and outer.inner_link is not none
  require not inner.space_is_plus or outer.inner_link == :query
  require is_place_for(outer, position, link)

  spec once = Route { holds, steps: [Step.to_percent(outer)], link }
  spec twice = Route { holds, steps: [Step.to_percent(inner), Step.to_percent(outer)], link }
  claim if outer.inner_link == :whole { once.problem([position]) is none }
  claim if outer.inner_link != :whole { twice.problem([position]) is none } by {
    prove twice.suits_position(position)
    prove twice.inner_problem(0) is none and twice.inner_problem(1) is none
  }

  claim if outer.inner_link != :whole and holds.has(:ampersand) {
    once.has_kind(:missing, position)
  } by {
    prove once.suits_position(position)
    prove once.inner_problem(0) == :not_encoded_inside
    prove once.first_inner_problem() == :not_encoded_inside
  }
}

pub proof fn each_mistake_in_a_link_has_its_kind(
  holds: List<Special>,
  encoding: Encoding,
  position: Position,
  link: LinkPart?,
) {
  require encodes_all_but_slashes(encoding) and encoding.inner_link is none
  require position is :link_path(_) | :link_query(_) | :link_fragment(_)
  require holds.has(:ampersand)

  spec quote = Step.to_percent(encoding)
  claim Route { holds, steps: [], link }.has_kind(:missing, position)
  claim Route { holds, steps: [quote, quote], link }.has_kind(:repeated, position)
  claim Route { holds, steps: [html_escape(true)], link }.has_kind(:unsuitable, position)
  claim Route { holds, steps: [html_escape(true), quote], link }.has_kind(
    :unsuitable, position,
  ) by {
    prove form_after([html_escape(true), quote], :ampersand) is :mixed
    prove every special in holds {
      form_after([html_escape(true), quote], special) is :raw | :percent | :plus | :mixed
    }
  }
}

spec fn Route.has_kind(self, kind: Kind, position: Position) -> Bool {
  @problem([position]) is some(problem) and problem.kind == kind
}

pub proof fn passing_markup_arrives_intact(route: Route, position: Position, special: Special) {
  require route.trust is :trusted
  require route.holds.has(special) and route.problem([position]) is none

  // Its tags don't show as text, and its quotes have no attribute to end.
  claim form_after(route.steps, special) is :raw | :removed
  claim position is :text | :comment | :tag | :code
}

pub proof fn trusted_markup_is_left_alone(holds: List<Special>, position: Position) {
  claim Route { trust: :trusted, holds, steps: [] }.problem([:text]) is none
  claim if holds.has(:less_than) {
    Route { trust: :trusted, holds, steps: [html_escape(true)] }.problem([position]) is not none
  }
}

pub proof fn autoescaped_markup_needs_safe(holds: List<Special>, trust: Trust, position: Position) {
  require trust is :trusted | :built_markup and holds.has(:less_than)

  spec route = Route { trust, holds, steps: [html_escape(true)], is_only_autoescaped: true }
  claim route.problem([position]) == :markup_autoescaped
}
