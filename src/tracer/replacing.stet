// `replace`, which scripts use to escape by hand, to fill in templates and to add markup to text.
part of tracer

fn Tracer.replace_text(
  edit self,
  owner: Thing,
  sought: Passed,
  given: Passed,
  site: Site,
) -> Value {
  subject = @to_text([owner], site)
  needle = @constant(sought.value) else return @replace_unknown(owner, subject, given, site)
  fill_text = @constant(given.value)
  step = escaping.replacement_step(needle, fill_text else "")
  if step is some(coding) and coding is :to_entities(_) | :from_entities(_) | :to_percent(_) {
    return [:text(@strings.add(:step(coding, site, subject)))]
  }

  fill = @to_fill(given, owner is :safe(_))
  changed = if step is some(other) { @step_on_values(subject, other, site) } else { subject }
  replacement = Replacement { needle: Literal { text: needle, site: sought.site }, fill }
  if @make_replacement(changed, replacement) is some(filled) { return [:text(filled)] }

  // No literal has the needle, but a value may.
  if not @may_hide(subject, needle) { return [:text(changed)] }
  text = fill_text else {
    result = @add_unplaced(owner, changed, [given], site)
    if result is [:text(id)] and id != changed and copy @strings.node(id) is :concat([_, added]) {
      @note_replacement(changed, Replacement { ..replacement, fill: added, placing: :after }, id)
    }

    return result
  }

  if matters_if_inserted(text)
      and @make_replacement(changed, Replacement { ..replacement, placing: :in_values })
        is some(inserted) {
    return [:text(inserted)]
  }

  if changed == subject { [owner] } else { [:text(changed)] }
}

fn matters_if_inserted(constant: Str) -> Bool { constant.find_in(ascii_set("&<\"'")) is not none }

// Returns some text with other pieces that may turn up in it.
fn Tracer.with_added(edit self, text: Value, pieces: [Passed], site: Site) -> Value {
  var result = copy text
  for piece in pieces {
    if @constant(piece.value) is some(constant) and not matters_if_inserted(constant) { continue }
    result = [:text(@insert_in_values(@to_text(result, site), @to_blank(piece)))]
  }

  result
}

// Returns whether a string may have the needle in a part that the scripts don't spell out.
fn Tracer.may_hide(self, id: Id, needle: Str) -> Bool {
  rewriting.leaves(@strings, id).any((leaf, _) => match @strings.node(leaf) {
    :literal(literal) => literal.is_date_format and can_be_in_date(needle)
    :number(_) | :date(_) | :zoned(_, _) => is_numeral(needle)
    else => true
  })
}

fn Tracer.holds_unseen_text(self, leaf: Id) -> Bool {
  @strings.node(leaf) is not :literal(_) | :number(_) | :date(_) | :zoned(_, _)
}

fn Tracer.replace_unknown(
  edit self,
  owner: Thing,
  subject: Id,
  given: Passed,
  site: Site,
) -> Value {
  if @strings.traits(subject).has_tag or not @is_processed([owner]) {
    return @add_unplaced(owner, subject, [given], site)
  }

  @derived([[owner], given.value], site)
}

// Does what `re.sub` does. Its pattern isn't followed, so nothing shows where `given` goes.
fn Tracer.replace_pattern(edit self, given: Passed, subject: Passed, site: Site) -> Value {
  constant = @constant(given.value)
  @for_each_thing(subject.value, (edit tracer, owner) => {
    if constant is none and tracer.may_be_template(owner) {
      value = tracer.for_each_thing(given.value, (edit inner, thing) => match thing {
        :function(closure) => inner.call_back(closure, :plain, site)
        else => [thing]
      })

      fill = Passed { value: tracer.or_outside(value, site), site: given.site }
      return tracer.add_unplaced(owner, tracer.to_text([owner], site), [fill], site)
    }

    operands = [copy given, Passed { value: [owner], site: subject.site }]
    result = tracer.call_unseen([], Arguments { positional: operands }, site)
    if not (constant is some(text) and markup.has_tag(text)) or tracer.may_be_template(owner) {
      return result
    }

    tracer.with_added(result, [given], site)
  })
}

fn Tracer.step_on_values(edit self, subject: Id, step: Step, site: Site) -> Id {
  var swaps = Map<Id, Id>()
  for leaf, _ in rewriting.leaves(@strings, subject) {
    changes_offset = @strings.node(leaf) is :zoned(_, _) and step == :remove(:plus_sign)
    if @holds_unseen_text(leaf) or changes_offset {
      swaps[leaf] = @strings.add(:step(step, site, leaf))
    }
  }

  rewriting.swap_leaves(edit @strings, subject, swaps)
}

// Returns the string with something that may turn up in any of its values, as <br> does for a
// newline.
fn Tracer.insert_in_values(edit self, subject: Id, insertion: Id) -> Id {
  leaves = rewriting.leaves(@strings, subject).keys()

  // A choice of values is one value, and needn't be copied.
  if leaves.all(leaf => @holds_unseen_text(leaf))
      and rewriting.is_choice_of_leaves(@strings, subject) {
    return @strings.add(:inserted(subject, insertion))
  }

  var swaps = Map<Id, Id>()
  for leaf in leaves {
    if @holds_unseen_text(leaf) { swaps[leaf] = @strings.add(:inserted(leaf, insertion)) }
  }

  rewriting.swap_leaves(edit @strings, subject, swaps)
}
