// Finds what a format specification pads with, as the * is in `*>5`.
import ./escaping { specials_in }
import ./rewriting
import ./strings { Id, Literal, Strings }

pub type Side = before | after | both

pub data Padding { fill: Id, side: Side }

// One character of a literal, or all of any other leaf.
data Token { leaf: Id, character: Char?, is_in_blank: Bool = false }

// It takes a fill, an alignment and the start of a width to show that a format pads.
const opening_size = 3

type Opening = List<Token>

// Returns each padding that a specification may ask for, given its pieces.
pub fn in_format(edit strings: Strings, pieces: [Id]) -> List<Padding> {
  var known = Map<Id, List<Opening>>(), paddings = List<Padding>()
  for opening in openings_of_all(strings, pieces, edit known) {
    side = padded_side(strings, opening) else continue
    var fill = opening[0].leaf
    if copy strings.node(fill) is :literal(literal) and opening[0].character is some(character) {
      fill = strings.add(:literal(Literal { ..literal, text: "{character}" }))
    }

    paddings.push(Padding { fill, side })
  }

  paddings
}

fn padded_side(strings: Strings, opening: [Token]) -> Side? {
  match opening.map(token => token.character)[..] {
    [_, some('<'), ..] => :after
    [_, some('>' | '='), ..] => :before
    [_, some('^'), ..] => :both
    // These can start a format that has no fill, as in <{width}{kind}.
    [some('<' | '>' | '=' | '+' | '#'), ..] if not opening[0].is_in_blank => none
    // Unseen text that comes before a width may be an alignment, as in {fill}{align}{width}.
    [_, none, none | some('0'..='9' | '+' | '-' | ' ' | '#')]
      if strings.node(opening[1].leaf) is not :number(_) => :both
    else => none
  }
}

// Returns the ways that a string can start.
fn openings_of(strings: Strings, id: Id, edit known: Map<Id, List<Opening>>) -> List<Opening> {
  if known.get(id) is some(openings) { return copy openings }

  node = strings.node(id)
  var openings = List<Opening>()
  match node {
    :literal(literal) => {
      characters = literal.text.char_list()
      openings.push(characters.first_items(opening_size)
        .map(character => Token { leaf: id, character }))
    }
    :choice(options) => for option in options {
      openings.append(openings_of(strings, option, edit known))
    }
    _ if rewriting.is_leaf(node) => openings.push([Token { leaf: id, character: none }])
    else => openings = openings_of_all(strings, node.children(), edit known)
  }

  if node is :blank(_, _) {
    for edit opening in openings {
      for edit token in opening { token.is_in_blank = true }
    }
  }

  known[id] = Set.of(openings).keys()
  copy known[id]
}

fn openings_of_all(
  strings: Strings,
  pieces: [Id],
  edit known: Map<Id, List<Opening>>,
) -> List<Opening> {
  var openings: List<Opening> = [[]]
  for piece in pieces {
    var longer = Set<Opening>()
    for next in openings_of(strings, piece, edit known) {
      for opening in openings { longer.add((opening + next).first_items(opening_size)) }
    }

    openings = longer.keys()
  }

  openings
}

// Returns a fill with its constants marked as padding, or none if it's one that's harmless.
pub fn marked(edit strings: Strings, fill: Id) -> Id? {
  if strings.constant(fill) is some(text) and is_harmless(text) { return none }

  var swaps = Map<Id, Id>()
  for leaf, _ in rewriting.leaves(strings, fill) {
    :literal(literal) = copy strings.node(leaf) else continue
    if is_harmless(literal.text) { continue }
    swaps[leaf] = strings.add(:literal(Literal { ..literal, is_padding: true }))
  }

  rewriting.swap_leaves(edit strings, fill, swaps)
}

// A space is what any width pads with, and passes as it does in any other constant by itself.
fn is_harmless(fill: Str) -> Bool { fill == " " or specials_in(fill).is_empty() }
