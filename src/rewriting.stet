// Makes a new string from one that's in the graph, by swapping some of its pieces.
import ./strings { Id, Literal, Node, Site, Strings }
import ./verdict { Trust }

// Returns the pieces of a string in order, without going inside an escaping step. Each has whether
// it's fixed, which means that it comes exactly once on every route.
pub fn leaves(strings: Strings, id: Id) -> Map<Id, Bool> {
  var visited = Map<Id, Bool>()
  visit(strings, id, true, edit visited)
  visited.filter((each, _) => is_leaf(strings.node(each)))
}

// Returns whether the string is a single leaf on every route.
pub fn is_choice_of_leaves(strings: Strings, id: Id) -> Bool {
  var visited = Map<Id, Bool>()
  visit(strings, id, true, edit visited)
  visited.all((each, _) => is_leaf(strings.node(each)) or strings.node(each) is :choice(_))
}

pub fn is_leaf(node: Node) -> Bool {
  node is not :concat(_) | :compound(_) | :choice(_) | :blank(_, _) | :tidied(_)
}

fn visit(strings: Strings, id: Id, is_fixed: Bool, edit visited: Map<Id, Bool>) {
  if visited.get(id) == false { return }
  is_still_fixed = is_fixed and not visited.has(id)
  visited[id] = is_still_fixed

  node = strings.node(id)
  if is_leaf(node) { return }
  for child in node.children() {
    visit(strings, child, is_still_fixed and node is not :choice(_), edit visited)
  }
}

// Returns the string with some of its leaves swapped. The result is checked in place of the
// original.
pub fn swap_leaves(edit strings: Strings, id: Id, take swaps: Map<Id, Id>) -> Id {
  swapped = rebuild(edit strings, id, edit swaps)
  if swapped != id { strings.supersede(id) }
  swapped
}

fn rebuild(edit strings: Strings, id: Id, edit done: Map<Id, Id>) -> Id {
  if done.get(id) is some(known) { return known }
  if is_leaf(strings.node(id)) { return id }

  var children = List<Id>()
  for child in strings.node(id).children() {
    children.push(rebuild(edit strings, child, edit done))
  }

  rebuilt = strings.with_children(id, children)
  done[id] = rebuilt
  rebuilt
}

// Puts `fill` wherever a literal has `needle`. Returns none if no literal has. With `keeps_bare`,
// a literal that's a single value stays one, and doesn't become a template.
pub fn replace_in_literals(
  edit strings: Strings,
  id: Id,
  needle: Str,
  fill: Id,
  keeps_bare: Bool,
) -> Id? {
  var swaps = Map<Id, Id>()
  for leaf, _ in leaves(strings, id) {
    :literal(literal) = copy strings.node(leaf) else continue
    if not literal.text.contains(needle) { continue }

    if strings.node(fill) is :literal(other) {
      text = literal.text.replace(needle, other.text)
      swaps[leaf] = strings.add(:literal(Literal { ..literal, text }))
      continue
    }

    var pieces = List<Id>()
    for text in literal.text.split_text(needle) {
      if not pieces.is_empty() { pieces.push(fill) }
      pieces.push(strings.add(:literal(Literal { ..literal, text })))
    }

    is_bare = keeps_bare and strings.traits(leaf).is_bare
    swaps[leaf] = strings.add(if is_bare { :compound(pieces) } else { :concat(pieces) })
  }

  if swaps.is_empty() { none } else { swap_leaves(edit strings, id, swaps) }
}

// Returns the string as a template's {{ … }} writes it. That's the blank for each of its values,
// apart from those that are in built markup or have been through another.
pub fn as_blank(edit strings: Strings, id: Id, site: Site) -> Id {
  var done = Map<Id, Id>()
  move_blanks(edit strings, id, site, edit done)
}

fn move_blanks(edit strings: Strings, id: Id, site: Site, edit done: Map<Id, Id>) -> Id {
  if done.get(id) is some(known) { return known }

  node = copy strings.node(id)
  moved = match node {
    :concat(_) | :literal(_) if strings.traits(id).has_tag => id
    :blank(Site { role: :output | :filter_tag, .. }, _) => id
    :blank(_, inner) => move_blanks(edit strings, inner, site, edit done)
    :concat(_) | :choice(_) | :tidied(_) => {
      var children = List<Id>()
      for child in node.children() {
        is_written = node is :concat(_) and strings.node(child) is :literal(_)
        children.push(
          if is_written { child } else { move_blanks(edit strings, child, site, edit done) }
        )
      }

      strings.with_children(id, children)
    }
    else => strings.add(:blank(site, id))
  }

  done[id] = moved
  moved
}

// Returns the string with one value for each alternative that's markup, so that escaping it is one
// mistake, and not another for each value inside.
pub fn with_markup_whole(edit strings: Strings, id: Id) -> Id {
  if not strings.traits(id).has_tag { return id }
  strings.supersede(id)
  var options = List<Id>(), waiting: List<Id> = [id], visited = Set<Id>()
  while waiting.pop() is some(next) {
    if visited.has(next) { continue }
    visited.add(next)
    if not strings.traits(next).has_tag {
      options.push(next)
    } else if strings.node(next) is :choice(_) | :tidied(_) | :blank(_, _) {
      waiting.append(strings.node(next).children().reversed())
    } else {
      options.push(strings.add(:value(markup_site(strings, next), :built_markup)))
    }
  }

  strings.choice(options)
}

// Returns where the first piece of some markup comes from.
fn markup_site(strings: Strings, markup: Id) -> Site {
  var waiting: List<Id> = [markup]
  while waiting.pop() is some(id) {
    if strings.node(id) is :literal(Literal { site, .. })
        | :value(site, _)
        | :number(site)
        | :date(site)
        | :moment(site, _)
        | :zoned(site, _) {
      return site
    }

    children = strings.node(id).children().reversed()
    waiting.append(children.sorted_by(child => strings.traits(child).has_tag))
  }

  panic("markup has some text")
}

// Returns the string as it is once it has been declared as trusted.
pub fn declare_trusted(edit strings: Strings, id: Id) -> Id {
  var done = Map<(Id, Cover), Id>()
  trusted = apply_trust(edit strings, id, :everything, edit done)
  if trusted != id { strings.supersede(id) }
  trusted
}

// What a declaration is sure to mean, in one part of a string. The values in the script's own
// markup are still checked, and so is whatever the script has tried to escape.
type Cover = everything | literals | nothing

fn apply_trust(edit strings: Strings, id: Id, cover: Cover, edit done: Map<(Id, Cover), Id>) -> Id {
  if done.get((id, cover)) is some(known) { return known }

  node = copy strings.node(id)
  traits = strings.traits(id)
  trusted = match node {
    :literal(Literal { trust: :trusted, .. }) | :value(_, :trusted | :built_markup) => id
    :literal(literal) =>
      strings.add(:literal(Literal { ..literal, trust: trust_if(cover is not :nothing) }))
    :value(site, _) => strings.add(:value(site, trust_if(cover is :everything)))
    :moment(site, _) if cover is :everything => strings.add(:value(site, :trusted))
    :moment(site, _) => strings.add(:moment(site, :inside_trusted))
    :zoned(site, _) => strings.add(:zoned(site, :inside_trusted))
    // A template's `safe` doesn't mend an entity that its filters have broken.
    :step(step, site, inner)
      if site.role is :template and step is :cut | :remove(_) and traits.has_entities =>
        strings.with_children(id, [apply_trust(edit strings, inner, :nothing, edit done)])
    :step(step, site, _) if cover is :everything and step is not :to_entities(_) | :to_percent(_) =>
      strings.add(:value(site, :trusted))
    else => {
      inner_cover: Cover = match node {
        :step(_, _, _) => :nothing
        :concat(_) | :inserted(_, _) if traits.has_tag and cover is :everything => :literals
        :blank(Site { role: :output, .. }, _) if cover is :everything => :literals
        else => cover
      }

      var children = List<Id>()
      for child in node.children() {
        children.push(apply_trust(edit strings, child, inner_cover, edit done))
      }

      strings.with_children(id, children)
    }
  }

  done[(id, cover)] = trusted
  trusted
}

fn trust_if(is_covered: Bool) -> Trust {
  if is_covered { :trusted } else { :inside_trusted }
}
