// The rules for a + and an =, which only mean something in a link. A query reads a + as a space.
part of constants

fn is_lone_plus(text: Str) -> Bool { text == "+" }

// A plus that the script puts between two blanks stands for a space.
fn Place.takes_plus_for_space(self, text: Str) -> Bool {
  (@is_between_blanks or is_lone_plus(text)) and form_after(@steps, :plus_sign) is :raw
}

// A mail link may show such a plus, so there it's judged as a space that has been respelled.
fn Place.spaces_in_mail(self, text: Str) -> Reading? {
  if not (is_in_mail_query(@states) and @takes_plus_for_space(text) and joins_words(text)) {
    return none
  }

  Reading { holds: [:space], steps: [Step.respell_space(:raw, :plus)] + @steps }
}

// For the same reason, it's judged there even as the page's own text, which is in no blank.
pub fn is_judged_outside_blanks(text: Str, states: [State]) -> Bool {
  is_lone_plus(text) and is_in_mail_query(states)
}

// Returns whether it goes on with a query's value that has a plus, and isn't a mail address.
fn joins_words(text: Str) -> Bool {
  value = text.cut('&').0
  value.has('+') and not value.has('@')
}

fn is_in_mail_query(states: [State]) -> Bool {
  states.any(state => state.link_part() == :mail_query)
}

// A whole link keeps the signs that come after one of its values too. This is their route, for
// literal text in a link that's encoded as a whole.
pub fn route_in_whole_link(literal: Literal, steps: [Step]) -> Route {
  Route { trust: literal.trust, holds: specials_in(literal.text).filter(is_sign), steps }
}

// Returns the characters to judge in known text that's never syntax, as padding or a zone's offset.
pub fn specials_in_value(text: Str, states: [State]) -> List<Special> {
  if is_in_code(states) { return [] }
  specials_in(text).filter(special => not (is_sign(special) and takes_signs(states)))
}

fn is_sign(special: Special) -> Bool { special is :equals_sign | :plus_sign }

// No special character suits these positions, but an = or a + does no harm there.
fn takes_signs(states: [State]) -> Bool {
  states.all(state => state.position() is :unquoted_attribute | :tag | :code | :code_attribute)
}
