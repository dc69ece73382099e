// Lists, tuples and sets.
part of tracer

fn Tracer.allocate_list(
  edit self,
  sequence: SequenceId,
  site: Site,
  is_tuple: Bool = false,
) -> ObjectId {
  list = @allocate(:list(site, is_tuple))
  @set_items(list, sequence)
  list
}

fn Tracer.new_list(edit self, sequence: SequenceId, site: Site, is_tuple: Bool = false) -> Value {
  [:list(@allocate_list(sequence, site, is_tuple))]
}

fn Tracer.new_tuple(edit self, values: [Value], site: Site) -> Value {
  @new_list(@sequences.of(values.map(value => Passed { value, site })), site, is_tuple: true)
}

fn Tracer.items(self, list: ObjectId) -> SequenceId {
  if @memory.get(list, :items) is [:items(sequence)] { sequence } else { sequences.empty }
}

fn Tracer.set_items(edit self, list: ObjectId, sequence: SequenceId) {
  @forget_indexes(list)
  @memory.set(list, :items, [:items(sequence)])
}

fn Tracer.push_item(edit self, list: ObjectId, item: Passed) {
  @loops.appended.push(item.value)
  one = Passed { ..item, value: @as_one(item.value) }
  @grow(list, @sequences.push(@items(list), :item(one)))
}

fn Tracer.extend_items(edit self, list: ObjectId, items: Passed) {
  more = @sequence_of(items)
  @grow(list, @sequences.append(@items(list), more))
}

// A list that outlasts a pass of a loop gets its items in the order of the passes.
fn Tracer.grow(edit self, list: ObjectId, longer: SequenceId) {
  is_reordered = list < @loops.reordered_objects
  @set_items(list, if is_reordered { @sequences.reordered(longer) } else { longer })
}

// Returns what a loop over the value would be given.
fn Tracer.sequence_of(edit self, passed: Passed) -> SequenceId {
  var options = List<(SequenceId, List<Absence>)>()
  for thing in passed.value.map(each => each.unpicked()) {
    sequence = match thing {
      :list(list) => @current_items(list)
      :outside(outside) => @outside_items(outside.object, passed.site)
      :dict(dict) => @dict_view(dict, :keys, passed.site)
      :instance(_)
        if @call_special(thing, "__iter__", Arguments {}, passed.site) is some(items)
          and items is [:list(list)] => @items(list)
      :nothing => continue
      :undefined => sequences.empty
      else => @any_number_of(@derived([[thing]], passed.site), passed.site)
    }

    options.push((sequence, []))
  }

  @sequences.either(options)
}

fn Tracer.any_number_of(edit self, value: Value, site: Site) -> SequenceId {
  item = Passed { value, site }
  if value.is_empty() { sequences.empty } else { @sequences.open_ended(item, item) }
}

// Returns a sequence that stands for any number of copies of this one, by having up to two.
fn Tracer.repeated(edit self, once: SequenceId) -> SequenceId {
  twice = @sequences.append(once, once)
  @sequences.either([sequences.empty, once, twice].map(sequence => (sequence, List<Absence>())))
}

fn Tracer.any_item(edit self, sequence: SequenceId) -> Value {
  @union(@sequences.items(sequence).map(item => item.value))
}

// Returns the items in an order that isn't known. That only matters to an index, or if they're
// pieces of markup.
fn Tracer.shuffled(edit self, sequence: SequenceId, site: Site) -> SequenceId {
  if not @sequences.items(sequence).any(item => @has_tag(item.value)) {
    return @sequences.reordered(sequence)
  }

  @any_number_of(@any_item(sequence), site)
}

fn Tracer.evaluate_items(edit self, given: [Argument]) -> SequenceId {
  var sequence = sequences.empty
  for item in given {
    passed = @pass(item.source)
    sequence = if item.passing is :spread {
      @sequences.append(sequence, @sequence_of(passed))
    } else {
      @sequences.push(sequence, :item(passed))
    }
  }

  sequence
}

// Returns the position that an index stands for, if that's the same on every route.
fn Tracer.position_in(self, sequence: SequenceId, index: Value) -> Int? {
  [:number(some(number))] = index else return none
  if not @sequences.is_indexed(sequence) { return none }
  size = @sequences.items(sequence).size
  if 0 <= number < size { number } else if -size <= number < 0 { number + size } else { none }
}

fn Tracer.item_at(edit self, sequence: SequenceId, index: Value) -> Value {
  at = @position_in(sequence, index) else return @any_item(sequence)
  @sequences.items(sequence)[at].value
}

fn Tracer.set_item(edit self, list: ObjectId, index: Value, item: Passed) {
  at = @position_in(@items(list), index) else return @insert_anywhere(list, item)
  var items = @sequences.items(@items(list))
  items[at] = item
  @set_items(list, @sequences.of(items))
}

fn Tracer.insert_anywhere(edit self, list: ObjectId, item: Passed) {
  @push_item(list, item)
  @set_items(list, @any_number_of(@any_item(@items(list)), item.site))
}

// Assigns to targets such as `first, *rest`.
fn Tracer.unpack(edit self, targets: [Argument], source: Passed) {
  star = targets.find_where(target => target.passing is :spread)
  for at, target in targets {
    site = @site(target.source)
    value = if star == at {
      @slice(source.value, site)
    } else {
      index = if star is some(before) and before < at { at - targets.size } else { at }
      @subscript(source.value, [:number(index)], site)
    }

    @assign(target.source, Passed { value: @or_outside(value, site), site })
  }
}

fn Tracer.list_method(
  edit self,
  list: ObjectId,
  name: Str,
  arguments: Arguments,
  site: Site,
) -> Value? {
  sequence = @items(list)
  match (name, arguments.positional[..]) {
    ("append" | "add", [item]) => @push_item(list, item)
    ("extend" | "update", [items]) => @extend_items(list, items)
    ("insert", [Passed { value: [:number(0)], .. }, item]) | ("appendleft", [item]) =>
      @set_items(list, @sequences.append(@sequences.of([item]), sequence))
    ("insert", [_, item]) => @insert_anywhere(list, item)
    ("sort" | "reverse", []) | ("rotate", _) => @set_items(list, @shuffled(sequence, site))
    ("clear", []) => @set_items(list, sequences.empty)
    ("copy", []) => return @new_list(@current_items(list), site)
    ("index" | "count", _) => return [:number(none)]
    ("pop", []) if @sequences.pop(sequence) is some((rest, last)) => {
      @set_items(list, rest)
      return last.value
    }
    ("pop", []) => return @pop_item(list, [:number(-1)], site)
    ("pop", [index]) => return @pop_item(list, index.value, site)
    ("popleft", []) => return @pop_item(list, [:number(0)], site)
    // Which item goes isn't known, so each is still checked, and any may have moved.
    ("pop" | "remove" | "discard" | "__delitem__", _) => {
      @set_items(list, @sequences.reordered(sequence))
      return @any_item(sequence)
    }
    else => return none
  }

  [:nothing]
}

// The text that some items are joined into, which is none if there are never any items.
data Joined { text: Id? = none, can_be_empty: Bool = true }

// Branches can share their parts, so each is joined only once.
data Joining { separator: Id, nothing: Id, done: Map<(SequenceId, SequenceId), Joined> = Map() }

fn Tracer.join(edit self, separator: Id, sequence: SequenceId, site: Site) -> Id {
  var joining = Joining { separator, nothing: @strings.literal("", site) }
  joined = @join_parts(edit joining, sequences.empty, sequence)
  text = joined.text else return joining.nothing
  if joined.can_be_empty { @strings.choice([text, joining.nothing]) } else { text }
}

fn Tracer.join_parts(edit self, edit joining: Joining, from: SequenceId, to: SequenceId) -> Joined {
  if joining.done.get((from, to)) is some(known) { return known }

  var joined = Joined {}
  for each in @sequences.parts(from, to) {
    next = match each {
      :item(item) => Joined { text: @to_blank(item), can_be_empty: false }
      :either(branches) => {
        var ends = List<Joined>()
        for branch in branches { ends.push(@join_parts(edit joining, branch.from, branch.to)) }
        texts = ends.filter_map(end => end.text)
        if texts.is_empty() { continue }
        Joined { text: @strings.choice(texts), can_be_empty: ends.any(end => end.can_be_empty) }
      }
    }

    @spend(1)
    joined = @join_two(joining, joined, next)
  }

  joining.done[(from, to)] = joined
  joined
}

fn Tracer.join_two(edit self, joining: Joining, first: Joined, second: Joined) -> Joined {
  start = first.text else return second
  end = second.text else return first
  both = if first.can_be_empty {
    separated = @strings.add(:concat([start, joining.separator]))
    @strings.add(:concat([@strings.choice([separated, joining.nothing]), end]))
  } else {
    @strings.add(:concat([start, joining.separator, end]))
  }

  if not second.can_be_empty { return Joined { text: both, can_be_empty: false } }
  Joined { text: @strings.choice([start, both]), can_be_empty: first.can_be_empty }
}
