// Reads strings backward, to find what's still to come in a stretch that may be a link.
import ./escaping { Step, shown }
import ./links { Rest }
import ./strings { Id, Strings }

// How a node is seen in the string that it's a part of.
pub data View {
  steps: List<Step>,  // those that are applied to it on its way there
  rests: List<Rest>,  // what may follow it
  fills_blank: Bool = false,
}

pub type Lookahead { known: Map<(Id, View), List<Rest>> = Map() }

pub fn Lookahead.new() -> Lookahead { Lookahead {} }

// Returns what may be left of a stretch at the start of a node.
pub fn Lookahead.rests_from(edit self, strings: Strings, id: Id, view: View) -> List<Rest> {
  key = (id, copy view)
  if @known.get(key) is some(rests) { return copy rests }

  rests: List<Rest> = match strings.node(id) {
    :literal(literal) => before_text(shown(literal.text, view.steps), view.fills_blank, view.rests)
    :value(_, _) | :number(_) | :date(_) | :moment(_, _) | :zoned(_, _) => before_value(view.rests)
    :concat(pieces) | :compound(pieces) => {
      var current = View { ..copy view, fills_blank: false }
      for piece in reverse pieces { current.rests = @rests_from(strings, piece, current) }
      take current.rests
    }
    :choice(options) => distinct(options.flat_map(option => @rests_from(strings, option, view)))
    :blank(_, inner) => @rests_from(strings, inner, View { ..copy view, fills_blank: true })
    :tidied(inner) | :inserted(inner, _) => @rests_from(strings, inner, view)
    :step(step, _, inner) => @rests_from(strings, inner, View {
      ..copy view,
      steps: [step] + copy view.steps,
      fills_blank: true,
    })
    :unplaced(_) => copy view.rests
  }

  @known[key] = copy rests
  rests
}

pub fn before_value(rests: [Rest]) -> List<Rest> {
  distinct(rests.map(rest => rest.before_value()))
}

pub fn before_text(text: [u8], is_value: Bool, rests: [Rest]) -> List<Rest> {
  distinct(rests.map(rest => rest.before_text(text, is_value)))
}

pub fn distinct<T: Key + Copy>(items: [T]) -> List<T> {
  var kept = List<T>()
  for item in items { kept.push_unique(item) }
  kept
}
