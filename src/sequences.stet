// The contents of lists. A sequence never changes, and shares its start with the one that it
// extends, so appending is cheap and two branches can be merged at the point where they parted.
import ./values { ObjectId, Passed }

pub type SequenceId = Int

pub const empty: SequenceId = 0

// Objects that don't exist on a route. When a loop escapes a field of each item in place, this is
// why the route on which the list was empty doesn't leave an unescaped item behind.
pub type Absence =
  | made_between(ObjectId, ObjectId)
  | element(ObjectId)
  | other_than(pick: ObjectId, chosen: ObjectId)  // the pick's overrides of its other objects

// The parts that `to` has beyond `from`.
pub data Branch { from: SequenceId, to: SequenceId, absent: List<Absence> = [] }

pub type Part = item(Passed) | either(List<Branch>)

data Link {
  previous: SequenceId,
  last: Part,
  is_exact: Bool,
  is_reordered: Bool,
  weight: F64,
  selected_from: SequenceId? = none,
}

pub type Sequences { links: List<Link> = [] }

pub fn Sequences.new() -> Sequences { Sequences {} }

pub fn Sequences.count(self) -> Int { @links.size }

fn Sequences.link(self, id: SequenceId) -> read Link { @links[id - 1] }

// Returns whether the sequence has the same items on every route.
pub fn Sequences.is_exact(self, id: SequenceId) -> Bool { id == empty or @link(id).is_exact }

pub fn Sequences.is_reordered(self, id: SequenceId) -> Bool {
  id != empty and @link(id).is_reordered
}

// Returns whether each index has the same item on every route, and that's known.
pub fn Sequences.is_indexed(self, id: SequenceId) -> Bool {
  @is_exact(id) and not @is_reordered(id)
}

// Returns a sequence with the same items, which may really be in another order.
pub fn Sequences.reordered(edit self, id: SequenceId) -> SequenceId {
  if id == empty or @is_reordered(id) { return id }
  @links.push(Link { ..@link(id), is_reordered: true })
  @links.size
}

// Returns how many items there are over all the branches. With shared parts, that can be
// astronomical.
pub fn Sequences.weight(self, id: SequenceId) -> F64 {
  if id == empty { 0.0 } else { @link(id).weight }
}

pub fn Sequences.push(edit self, id: SequenceId, take last: Part) -> SequenceId {
  is_exact = @is_exact(id) and last is :item(_)
  added = match last {
    :item(_) => 1.0
    :either(branches) => branches.sum(branch => @weight(branch.to) - @weight(branch.from))
  }

  is_reordered = @is_reordered(id)
  @links.push(Link { previous: id, last, is_exact, is_reordered, weight: @weight(id) + added })
  @links.size
}

pub fn Sequences.append(edit self, id: SequenceId, other: SequenceId) -> SequenceId {
  var joined = id
  for each in take @parts(empty, other) { joined = @push(joined, each) }
  if @is_reordered(other) { @reordered(joined) } else { joined }
}

pub fn Sequences.of(edit self, items: [Passed]) -> SequenceId {
  var id = empty
  for item in items { id = @push(id, :item(item)) }
  id
}

// Adds an item that may not be there. If it isn't, neither are the objects in `ids`.
pub fn Sequences.push_optional(
  edit self,
  id: SequenceId,
  item: Passed,
  ids: [ObjectId],
) -> SequenceId {
  with_item = @of([item])
  @push(id, :either([
    Branch { from: empty, to: empty, absent: ids.map(object => Absence.element(object)) },
    Branch { from: empty, to: with_item },
  ]))
}

// Returns a sequence that has any of these items, in the same order.
pub fn Sequences.selected(edit self, id: SequenceId) -> SequenceId {
  if id == empty or @before_selecting(id) != id { return id }

  // A link only refers to older ones.
  var copies = Map.of_pairs([(empty, empty)])
  for at in @links_in(id).sorted() {
    previous = copies[@link(at).previous]
    copies[at] = match copy @link(at).last {
      :item(item) => @push_optional(previous, item, [])
      :either(branches) => @push(previous, :either(branches.map(branch => {
        Branch { ..branch, from: copies[branch.from], to: copies[branch.to] }
      })))
    }
  }

  @links.push(Link { ..@link(copies[id]), is_reordered: @is_reordered(id), selected_from: id })
  @links.size
}

// Returns the sequence that this was selected from, or else itself.
pub fn Sequences.before_selecting(self, id: SequenceId) -> SequenceId {
  if id == empty { id } else { @link(id).selected_from else id }
}

// Returns a sequence that stands for any number of items, by having none, the first or both.
pub fn Sequences.open_ended(
  edit self,
  first: Passed,
  second: Passed,
  ids: [ObjectId] = [],
) -> SequenceId {
  absent = ids.map(id => Absence.element(id))
  one = @of([first])
  two = @push(one, :item(second))
  rest = [
    Branch { from: one, to: one, absent: absent.last_items(1) },
    Branch { from: one, to: two },
  ]
  some_items = @push(one, :either(rest))
  @push(empty, :either([
    Branch { from: empty, to: empty, absent },
    Branch { from: empty, to: some_items },
  ]))
}

// Returns a sequence that may be any of these.
pub fn Sequences.either(edit self, options: [(SequenceId, List<Absence>)]) -> SequenceId {
  var different = Map<SequenceId, List<Absence>>()
  for (id, absent) in options {
    different[id] = if different.has(id) { [] } else { absent }
  }

  if different.keys() is [only] { return only }

  var from = different.keys().first() else return empty
  for id, _ in different { from = @common_start(from, id) }
  @push(from, :either(different.map((to, absent) => Branch { from, to, absent })))
}

fn Sequences.common_start(self, first: SequenceId, second: SequenceId) -> SequenceId {
  var older = min(first, second), newer = max(first, second)
  while older != newer {
    previous = @link(newer).previous
    newer = max(previous, older)
    older = min(previous, older)
  }

  older
}

pub fn Sequences.parts(self, from: SequenceId, to: SequenceId) -> List<Part> {
  var parts = List<Part>(), at = to
  while at != from {
    parts.push(@link(at).last)
    at = @link(at).previous
  }

  parts.reverse()
  parts
}

// Returns the sequence without its last item, and that item, if it's the same on every route.
pub fn Sequences.pop(self, id: SequenceId) -> (SequenceId, Passed)? {
  if id == empty or @is_reordered(id) { return none }
  :item(item) = @link(id).last else return none
  (@link(id).previous, item)
}

// Returns every item that the sequence may have. They're in order if it's exact.
pub fn Sequences.items(self, id: SequenceId) -> List<Passed> {
  var items = List<Passed>()
  for at in reverse @links_in(id) {
    if @link(at).last is :item(item) { items.push(item) }
  }

  items
}

// The same, with the sequence that each one ends.
pub fn Sequences.linked_items(self, id: SequenceId) -> List<(SequenceId, Passed)> {
  @links_in(id).filter_map(at => if @link(at).last is :item(item) { (at, item) } else { none })
}

// Returns the links on all of a sequence's branches, starting from its end.
fn Sequences.links_in(self, id: SequenceId) -> List<SequenceId> {
  var visited = Set<SequenceId>(), waiting: List<SequenceId> = [id]
  while waiting.pop() is some(at) {
    if at == empty or visited.has(at) { continue }
    visited.add(at)
    waiting.push(@link(at).previous)
    if @link(at).last is :either(branches) { waiting.extend(branches.map(branch => branch.to)) }
  }

  visited.keys()
}
