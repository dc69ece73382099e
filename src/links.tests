table Piece | text: Str {
  word      | "a"
  value     | "@"
  space     | " "
  tag       | "<br>"
  colon     | ":"
  slash     | "/"
  slashes   | "//"
  question  | "?"
  equals    | "="
  less      | "<3"
  greater   | ">"
}

// The rule as README.md has it, for a whole stretch with an @ for each value.
fn is_link(stretch: Str) -> Bool {
  stretch.contains("://")
    or (stretch.cut('?').1 is some(query) and query.find_in(ascii_set("@=")) is not none)
}

test "a value is in a link exactly when its whole stretch is one" (
  before: List<Piece>,
  after: List<Piece>,
) {
  var stretch = Stretch {}, rest = Rest {}
  for piece in before {
    stretch = if piece is :value {
      stretch.after_value()
    } else {
      stretch.after_text(piece.text, false)
    }
  }

  for piece in reverse after {
    rest = if piece is :value { rest.before_value() } else { rest.before_text(piece.text, false) }
  }

  text = [before, after].map(pieces => pieces.map(piece => piece.text).join("")).join("@HERE")
  expected = text.replace("<br>", " ").words().any(word => word.contains("HERE") and is_link(word))
  expect (stretch.part(rest.before_value()) is not none) == expected
}
