// The filters that only select and arrange items. No test or order is worked out.
part of tracer

// Those of a str, a Markup and a string.Template.
const string_methods = """
  capitalize casefold center count encode endswith escape expandtabs find format format_map index
  isalnum isalpha isascii isdecimal isdigit isidentifier islower isnumeric isprintable isspace
  istitle isupper join ljust lower lstrip maketrans partition removeprefix removesuffix replace
  rfind rindex rjust rpartition rsplit rstrip safe_substitute split splitlines startswith strip
  striptags substitute swapcase title translate unescape upper zfill
  """

type Arranger = list | sort | reverse | unique | select | reject | selectattr | rejectattr | batch

fn Tracer.arrange(
  edit self,
  here: Here,
  filter: Arranger,
  subject: Passed,
  arguments: Arguments,
  site: Site,
) -> Value {
  match filter {
    :list => @new_arrangement(subject, @sequence_of(subject), site)
    :sort => @sort_filter(subject, site)
    :reverse => @reverse_filter(here, subject, site)
    :unique | :select | :reject | :selectattr | :rejectattr =>
      @new_arrangement(subject, @sequences.selected(@sequence_of(subject)), site)
    :batch => @batch_filter(subject, arguments, site)
  }
}

fn Tracer.new_arrangement(edit self, subject: Passed, items: SequenceId, site: Site) -> Value {
  list = @allocate_list(items, site)
  @templates.arranged_from[list] = Set.of(subject.value.flat_map(thing => {
    if thing is :list(earlier) and @templates.arranged_from.get(earlier) is some(source) {
      copy source
    } else {
      [thing]
    }
  })).keys()

  [:list(list)]
}

// Returns whether the value may be a filter's list whose order isn't known.
fn Tracer.is_rearranged(self, value: Value) -> Bool {
  value.any(thing => {
    thing is :list(list)
      and @templates.arranged_from.has(list)
      and @sequences.is_reordered(@items(list))
  })
}

fn Tracer.sort_filter(edit self, subject: Passed, site: Site) -> Value {
  @new_arrangement(subject, @shuffled(@sequence_of(subject), subject.site), site)
}

// Unlike the others, it gives text for text, with any entities spelled backward.
fn Tracer.reverse_filter(edit self, here: Here, subject: Passed, site: Site) -> Value {
  @for_each_thing(without_none(subject.value), (edit tracer, thing) => match thing {
    :text(_) | :safe(_) => tracer.derived([[thing]], site)
    // Plain data is judged alike in either order, and still may be text or a list.
    :outside(outside) if tracer.is_interchangeable(outside.object) => {
      // A loop's items should be traced to the data, and not to this filter.
      if here.blank is none { tracer.open_items(outside.object, subject.site) }
      [thing]
    }
    else => tracer.sort_filter(Passed { ..subject, value: [thing] }, site)
  })
}

// One row stands for them all. It has any of the items, and then up to two fillers.
fn Tracer.batch_filter(edit self, subject: Passed, arguments: Arguments, site: Site) -> Value {
  given = arguments.get(1, "fill_with")?.value
    else @spread_argument(arguments, "fill_with", by_position: true)
  filler = Passed { ..subject, value: given.filter(thing => thing is not :nothing) }
  @process().fillers
    .extend(filler.value.filter(thing => thing is :text(_) | :safe(_) | :number(_) | :truth(_)))

  var items = @sequences.before_selecting(@sequence_of(subject))
  if not filler.value.is_empty() {
    items = @sequences.append(items, @sequences.of([filler, filler]))
  }

  if items == sequences.empty { return @new_arrangement(subject, items, site) }

  row = @new_arrangement(subject, @sequences.selected(items), site)
  @new_arrangement(subject, @any_number_of(row, subject.site), site)
}

fn Tracer.is_filler(self, thing: Thing) -> Bool {
  if @process().fillers.has(thing) { return true }
  if @process().fillers.is_empty() { return false }

  // The strings that a value may be are merged into one.
  :choice(options) = @strings.node(thing.text_id() else return false) else return false
  keeping_safety(thing, options.map(id => Thing.text(id))).all(option => @is_filler(option))
}

// A loop over a row asks its filler for a story's fields too, since `if story` rules nothing out.
fn Tracer.is_filler_without(self, thing: Thing, key: Value) -> Bool {
  if not @is_filler(thing) { return false }
  has_characters = thing.text_id() is not none and @constant([thing]) != ""
  not has_characters or @constant(key) is not none
}
