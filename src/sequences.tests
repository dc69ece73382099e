import ./strings { Site }

type Change = add | maybe_add_two | add_either | maybe_start_again | reorder
type Changes = List<Change> where it.size <= 5  // Each may multiply the routes.

fn item(number: Int) -> Passed {
  Passed { value: [], site: Site { script: 0, expression: number } }
}

fn Sequences.after(edit self, changes: Changes) -> SequenceId {
  var id = empty
  for at, change in changes {
    one = @push(id, :item(item(2 * at)))
    other = Part.item(item(2 * at + 1))
    options: List<SequenceId> = match change {
      :add => [one]
      :maybe_add_two => [id, @push(one, other)]
      :add_either => [one, @push(id, other)]
      :maybe_start_again => [id, @push(empty, other)]
      :reorder => [@reordered(id)]
    }

    id = @either(options.map(option => (option, List<Absence>())))
  }

  id
}

// Spells out the items on every route.
fn Sequences.routes(self, from: SequenceId, to: SequenceId) -> List<List<Int>> {
  var routes: List<List<Int>> = [[]]
  for next in @parts(from, to) {
    ends: List<List<Int>> = match next {
      :item(passed) => [[passed.site.expression]]
      :either(branches) => branches.flat_map(branch => @routes(branch.from, branch.to))
    }

    routes = Set.of(routes.flat_map(start => ends.map(end => start + end))).keys()
  }

  routes
}

fn selections(numbers: [Int]) -> List<List<Int>> {
  var all: List<List<Int>> = [[]]
  for number in numbers { all += all.map(start => start + [number]) }
  all
}

test "selecting gives every selection from each route, and nothing else" (changes: Changes) {
  var sequences = Sequences.new()
  whole = sequences.after(changes)
  selected = sequences.selected(whole)
  expect Set.of(sequences.routes(empty, selected))
    == Set.of(sequences.routes(empty, whole).flat_map(route => selections(route)))
  expect sequences.before_selecting(selected) == whole
  expect sequences.selected(selected) == selected
}
