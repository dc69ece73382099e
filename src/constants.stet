// The rules for a constant in a blank. It's judged by the characters that it has. Where it's a
// piece of markup or of a link, its punctuation is meant, and only counts if a step spoils it.
part constants/link_pieces
part constants/signs

import ./escaping { Special, Step, form_after, shown, specials_in }
import ./links { Stretch }
import ./markup { LinkPart, State }
import ./strings { Literal }
import ./verdict { Route }

// Where the scan has met a constant.
pub data Place {
  states: [State],
  stretches: [Stretch],
  link: LinkPart?,  // the part of a link that starts here
  steps: [Step],
  shown: [u8],              // the constant, as it is in those stretches
  is_between_blanks: Bool,  // it's the literal text of a larger string that has steps
  is_written_by_jinja: Bool,
}

// Returns the routes by which a constant has to be judged.
pub fn routes(literal: Literal, place: Place) -> List<Route> {
  is_syntax = is_markup_syntax(literal.text)
  is_trusted = literal.trust is :trusted
  if (is_trusted or is_syntax or is_in_code(place.states)) and place.leaves_alone(literal.text) {
    return []
  }

  piece = link_piece(literal.text, place)
  if is_trusted {
    return [route(literal, specials_in(literal.text), place.steps, piece)]
  }

  readings(literal.text, place).map(reading => {
    holds = reading.holds.filter(special => {
      not (is_syntax or piece.is_in_attribute) or counts_in_syntax(special, reading, literal.text)
    })

    route(literal, holds, reading.steps, piece)
  })
}

fn route(literal: Literal, holds: [Special], steps: [Step], piece: LinkPiece) -> Route {
  Route { trust: literal.trust, holds, steps, is_link_piece: piece.is_in_stretch }
}

// A template can't spare one constant from autoescaping, so that only counts if it changes it.
fn Place.leaves_alone(self, text: Str) -> Bool {
  @steps.is_empty() or (@is_written_by_jinja and shown(text, @steps) == text.bytes)
}

// Some characters that a constant stands for, and their steps. The first of those may be one that
// the constant's author has done by hand.
data Reading { holds: List<Special>, steps: List<Step> }

fn readings(text: Str, place: Place) -> List<Reading> {
  plain = markup.without_entities(text)
  holds = specials_in(plain).filter(special => not place.excuses(special, text))
  var all: List<Reading> = [Reading { holds, steps: place.steps }]
  if place.spaces_in_mail(text) is some(spaces) { all.push(spaces) }
  if plain != text {
    all.push(Reading { holds: [:ampersand], steps: [Step.to_entities([:ampersand])] + place.steps })
  }

  all
}

// Returns whether a character of the constant needn't arrive as itself.
fn Place.excuses(self, special: Special, text: Str) -> Bool {
  match special {
    :equals_sign => takes_signs(@states)
    :plus_sign => @takes_plus_for_space(text)
    // A query's value may have been encoded by hand.
    :percent_sign => @states.any(state => state.starts_query_value())
      and is_percent_encoded(text)
      and form_after(@steps, :percent_sign) is :raw
    else => false
  }
}

// Returns whether a character is judged even in a piece of markup or of a link.
fn counts_in_syntax(special: Special, reading: Reading, text: Str) -> Bool {
  form_after(reading.steps, special) is not :raw | :entity
    or (not markup.has_tag(text) and special is :double_quote | :single_quote)
}

// Returns whether a constant is a piece of the markup itself, such as `<b>`, ` alt="` or `">`.
fn is_markup_syntax(text: Str) -> Bool {
  markup.has_tag(text)
    or ["=\"", "='", "\">", "'>"].any(syntax => text.contains(syntax))
    or text.trim_chars(ascii_set("\"'<>/ \n")).is_empty()
}

// Returns whether each % in the text starts a code, as in %20.
fn is_percent_encoded(text: Str) -> Bool { text.bytes.percent_decode() is not none }

fn is_in_code(states: [State]) -> Bool {
  states.all(state => state.position() is :tag | :code | :code_attribute)
}
