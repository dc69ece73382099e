// Merging the strings that routes have made from one original by `replace`. A choice between whole
// pages doubles the work of each later replacement, so it's put at the placeholders instead.
part of tracer

// If no literal has the needle, a value may. A constant is then taken to turn up in any value, and
// anything else to come after the whole.
type Placing = in_literals | in_values | after | maybe_after

data Replacement { needle: Literal, fill: Id, placing: Placing = :in_literals }

// How a string was made from another.
data Replaced { original: Id, replacement: Replacement, first_original: Id }

// Whole pages show which fills go together, so they're kept apart until there are more than this.
const max_whole_pages = 4.0

// Returns none if it changes nothing.
fn Tracer.make_replacement(
  edit self,
  original: Id,
  replacement: Replacement,
  keeps_bare: Bool = false,
) -> Id? {
  (needle, fill) = (replacement.needle.text, replacement.fill)
  result = match replacement.placing {
    :in_literals =>
      try rewriting.replace_in_literals(edit @strings, original, needle, fill, keeps_bare)
    :in_values => @insert_in_values(original, fill)
    :after => @strings.add(:concat([original, fill]))
    :maybe_after => @strings.choice([original, @strings.add(:concat([original, fill]))])
  }

  if result == original { return none }
  @note_replacement(original, replacement, result)
  result
}

fn Tracer.note_replacement(edit self, original: Id, replacement: Replacement, result: Id) {
  @replaced[result] = Replaced { original, replacement, first_original: @first_original(original) }
}

fn Tracer.first_original(self, id: Id) -> Id { @replaced.get(id)?.first_original else id }

fn Tracer.choose_text(edit self, ids: [Id]) -> Id {
  if ids.size == 1 or @replaced.is_empty() { return @strings.choice(ids) }
  options = @with_choices_opened(ids)
  var merged = Map<Id, Id>()
  for first, related in options.group_by(id => @first_original(id)) {
    merged[first] = @choose_at_placeholders(related, is_pair: options.size == 2) else continue
  }

  if merged.is_empty() { return @strings.choice(ids) }
  @strings.choice(options.map(id => merged.get(@first_original(id)) else id))
}

// A route that replaces in several things at once has already made a choice of the results.
fn Tracer.with_choices_opened(self, ids: [Id]) -> List<Id> {
  opened = ids.map(id => match @strings.node(id) {
    :choice(options) if not @replaced.has(id) and options.any(each => @replaced.has(each)) =>
      options
    else => List.filled(1, id)
  })

  originals = Set.of(opened.flat_map(options => options.map(id => @first_original(id))))
  var result = List<Id>()
  for at, id in ids {
    if originals.has(id) { result.push(id) } else { result.extend(opened[at]) }
  }

  result
}

// Returns none if they should stay whole.
fn Tracer.choose_at_placeholders(edit self, ids: [Id], is_pair: Bool) -> Id? {
  (original, histories) = @replacements_since_parting(ids)
  if histories.all(history => history.is_empty()) { return none }

  // One route fills a placeholder, and the other leaves it.
  is_simple = is_pair and histories is [[], [only]] | [[only], []] and only.placing is :in_literals
  if not is_simple and @strings.traits(original).ways <= max_whole_pages { return none }
  slots = slots_of(histories.map(history => @without_repeats(history)))
  if slots.size > 1 and not slots.all(slot => slot.all(each => @stands_alone(each))) { return none }

  var merged = original
  for slot in slots {
    var fills = slot.map(replacement => replacement.fill)
    var placing = slot[0].placing
    if slot.size < ids.size {
      if placing is :in_literals { fills.insert(0, @strings.add(:literal(slot[0].needle))) }
      if placing is :after { placing = :maybe_after }
    }

    // A constant that only has constants put in it is still judged as one.
    fill = @strings.choice(fills)
    keeps_bare = not is_simple and @may_be_literal(fill)
    merged = try @make_replacement(merged, Replacement { ..slot[0], fill, placing }, keeps_bare)
  }

  for id in ids { @strings.supersede(id) }
  merged
}

fn Tracer.may_be_literal(self, id: Id) -> Bool {
  node = @strings.node(id)
  node is :literal(_) or (node is :choice(options) and options.any(each => @may_be_literal(each)))
}

// Returns the latest string that these were all made from, and the replacements that made each.
fn Tracer.replacements_since_parting(self, ids: [Id]) -> (Id, List<List<Replacement>>) {
  var reached = copy ids, routes = List.filled(ids.size, List<Replacement>())
  loop {
    // A string is newer than its original.
    newest = reached.max() else panic("there is a route")
    if reached.all(id => id == newest) { return (newest, routes.map(route => route.reversed())) }

    replaced = @replaced.get(newest) else panic("they have the same first original")
    for at in 0..ids.size {
      if reached[at] != newest { continue }
      reached[at] = replaced.original
      routes[at].push(replaced.replacement)
    }
  }
}

// Once a placeholder may have been filled, replacing it again only changes its fill.
fn Tracer.without_repeats(edit self, history: [Replacement]) -> List<Replacement> {
  var route = List<Replacement>()
  for later in history {
    if edit route.last() is some(earlier)
        and earlier.seeks_same(later)
        and later.placing is :in_literals {
      earlier.fill = @make_replacement(earlier.fill, later) else earlier.fill
    } else {
      route.push(later)
    }
  }

  route
}

// Groups the routes' replacements of the same needle, and keeps the order of each route's.
fn slots_of(routes: [List<Replacement>]) -> List<List<Replacement>> {
  var slots = List<List<Replacement>>()
  for route in routes {
    var next = 0
    for replacement in route {
      while next < slots.size and not slots[next][0].seeks_same(replacement) { next += 1 }
      if next == slots.size { slots.push([]) }
      slots[next].push(replacement)
      next += 1
    }
  }

  slots
}

fn Replacement.seeks_same(self, other: Replacement) -> Bool {
  @needle.text == other.needle.text and @placing == other.placing
}

// A fill such as `<a href="` or `?` moves what comes next, so it can't be parted from the others.
fn Tracer.stands_alone(self, replacement: Replacement) -> Bool {
  if replacement.placing is not :in_literals { return true }
  leaves = rewriting.leaves(@strings, replacement.fill)
  text = leaves.map((leaf, _) => @strings.constant(leaf) else "x").join("")
  markup.State.text.after_text(text).position() is :text
    and text.trim().get(0) is not some('"' | '\'' | '>' | '?')
}
