// Whether a constant is a piece of a link, as `?a=1&b=2` is and `C#` or `50% off` isn't.
part of constants

data LinkPiece {
  is_in_attribute: Bool,  // of the link that's an attribute's value
  is_in_stretch: Bool,    // of one that's written out, in text or in a message for a share link
}

fn link_piece(text: Str, place: Place) -> LinkPiece {
  LinkPiece {
    is_in_attribute: place.states.any(state => is_piece_of_attribute(text, place, state)),
    is_in_stretch: is_piece_of_stretch(text, place),
  }
}

fn is_piece_of_attribute(text: Str, place: Place, state: State) -> Bool {
  // In a srcset, a space between two blanks ends a link.
  if state.is_in_image() and (place.is_between_blanks or text.trim() == ",") { return true }

  has_syntax = has_link_syntax(text)
  position = state.position()
  if position is :link(_) { return has_syntax }
  if not has_syntax or not position.is_link_part() { return false }
  place.is_between_blanks or (not state.starts_query_value() and adds_to_link(text))
}

fn is_piece_of_stretch(text: Str, place: Place) -> Bool {
  // A constant that ends the link is no value in it.
  if place.is_between_blanks or not links.goes_on(place.shown) { return true }
  place.link is not none | some(:whole) and place.stretches.all(stretch => continues(stretch, text))
}

fn continues(stretch: Stretch, text: Str) -> Bool {
  // A query's value may have been encoded by hand.
  if stretch.link is :query_equals {
    return is_percent_encoded(text) and text.find_in(ascii_set("&?#+ ")) is none
  }

  is_lone_plus(text) or (has_link_syntax(text) and adds_to_link(text))
}

fn has_link_syntax(text: Str) -> Bool {
  text.contains("://") or text.starts_with("&") or text.find_in(ascii_set("=?#%")) is not none
}

fn adds_to_link(text: Str) -> Bool {
  if text.starts_with("?") or text.starts_with("&") or text == "#" { return true }
  not text.has(' ') and not text.ends_with("#") and is_percent_encoded(text)
}
