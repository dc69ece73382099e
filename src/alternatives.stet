// Lists the ways that a string can be spelled, for one that names a file or holds a template.
import ./strings { Id, Strings }

// The pieces of a string on one route.
pub type Spelling = List<Id>

// Choices in a row multiply. Beyond this, a string is left as one piece that isn't a constant.
pub const max_combinations = 1024

pub fn of(strings: Strings, id: Id) -> List<Spelling> {
  var done = Map<Id, List<Spelling>>()
  visit(strings, id, edit done)
}

fn visit(strings: Strings, id: Id, edit done: Map<Id, List<Spelling>>) -> List<Spelling> {
  if done.get(id) is some(known) { return copy known }

  spellings: List<Spelling> = match strings.node(id) {
    :blank(_, inner) | :tidied(inner) => visit(strings, inner, edit done)
    :choice(options) => Set.of(options.flat_map(option => visit(strings, option, edit done))).keys()
    :compound([first, ..])
      if strings.node(first) is :literal(literal) and literal.is_date_format => [[id]]
    :concat(pieces) | :compound(pieces) => combine(strings, pieces, edit done) else [[id]]
    else => [[id]]
  }

  done[id] = copy spellings
  spellings
}

fn combine(strings: Strings, pieces: [Id], edit done: Map<Id, List<Spelling>>) -> List<Spelling>? {
  var starts: List<Spelling> = [[]]
  for piece in pieces {
    ends = visit(strings, piece, edit done)
    if min(starts.size, ends.size) > 1 and starts.size * ends.size > max_combinations {
      return none
    }

    starts = starts.flat_map(start => ends.map(end => start + end))
  }

  starts
}
