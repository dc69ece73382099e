// Reads strings backward, to find what's still to come in a stretch that may be a link.
import ./escaping { Step, shown }
import ./links { Rest }
import ./strings { Id, Strings }

// How a node is seen in the string that it's a part of.
pub data Surroundings {
  steps: List<Step>,  // those that are applied to it on its way there
  rests: List<Rest>,  // what may follow it
  fills_blank: Bool = false,
}

pub type Lookahead { known: Map<(Id, Surroundings), List<Rest>> = Map() }

pub fn Lookahead.new() -> Lookahead { Lookahead {} }

// Returns what may be left of a stretch at the start of a node.
pub fn Lookahead.rests_from(
  edit self,
  strings: Strings,
  id: Id,
  around: Surroundings,
) -> List<Rest> {
  key = (id, copy around)
  if @known.get(key) is some(rests) { return copy rests }

  rests: List<Rest> = match strings.node(id) {
    :literal(literal) =>
      before_text(shown(literal.text, around.steps), around.fills_blank, around.rests)
    :value(_, _) | :number(_) | :date(_) | :moment(_, _) | :zoned(_, _) =>
      before_value(around.rests)
    :concat(pieces) | :compound(pieces) => {
      var current = Surroundings { ..copy around, fills_blank: false }
      for piece in reverse pieces { current.rests = @rests_from(strings, piece, current) }
      take current.rests
    }
    :choice(options) => distinct(options.flat_map(option => @rests_from(strings, option, around)))
    :blank(_, inner) =>
      @rests_from(strings, inner, Surroundings { ..copy around, fills_blank: true })
    :tidied(inner) | :inserted(inner, _) => @rests_from(strings, inner, around)
    :step(step, _, inner) => @rests_from(strings, inner, Surroundings {
      ..copy around,
      steps: [step] + copy around.steps,
      fills_blank: true,
    })
    :unplaced(_) => copy around.rests
  }

  @known[key] = copy rests
  rests
}

pub fn before_value(rests: [Rest]) -> List<Rest> {
  distinct(rests.map(rest => rest.before_value()))
}

pub fn before_text(text: [u8], is_value: Bool, rests: [Rest]) -> List<Rest> {
  distinct(rests.map(rest => rest.before_text(text, is_value)))
}

pub fn distinct<T: Key + Copy>(items: [T]) -> List<T> {
  var kept = List<T>()
  for item in items { kept.push_unique(item) }
  kept
}
