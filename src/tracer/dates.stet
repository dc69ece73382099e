// The dates and spans of time of the standard datetime module, and the text that dates make.
part of tracer

fn is_date(thing: Thing) -> Bool { thing is :time(:date | :moment, _) }

fn is_span(thing: Thing) -> Bool { thing is :time(:span | :scaled_span, _) }

fn has_time(value: Value) -> Bool { value.any(thing => thing is :time(_, _)) }

table time_type(library_name: Str) -> TimeKind? {
  "datetime.date"      => :date
  "datetime.datetime"  => :moment
  "datetime.timedelta" => :span
  else                 => none
}

const date_makers = """
  today now utcnow combine strptime fromisoformat fromisocalendar fromordinal fromtimestamp
  utcfromtimestamp
  """

fn time_made_by(library_name: Str) -> TimeKind? {
  (owner, some(method)) = library_name.cut_last('.') else return none
  time_type(if date_makers.words().has(method) { owner } else { library_name })
}

// Returns the kind of time that each is annotated as, or as a list of. That goes by what the name
// stands for here, since the scripts may have a `date` of their own.
fn Tracer.annotated_times(edit self, parameters: [Parameter]) -> List<TimeKind?> {
  var times = List<TimeKind?>()
  for parameter in parameters {
    site = Site { script: @frame().script, expression: parameter.id }
    times.push(match parameter.annotation.innermost_name() {
      some(name) => @time_named(name, site)
      none => none
    })
  }

  times
}

fn Tracer.time_named(edit self, dotted_name: Str, site: Site) -> TimeKind? {
  names = dotted_name.split('.').list()
  var value = @variable(names[0], site)
  for name in names[1..] {
    if not value.all(thing => thing is :module(_) or @library_name(thing) is not none) {
      return none
    }

    value = @attribute(value, name, site)
  }

  [some(library_name)] = Set.of(value.map(thing => @library_name(thing))).keys() else return none
  time_type(library_name)
}

fn is_number_field(kind: TimeKind, name: Str) -> Bool {
  match kind {
    :date | :moment => name is "year" | "month" | "day" | "hour" | "minute" | "second"
    :span | :scaled_span => name == "days"
  }
}

fn Tracer.date_method(
  edit self,
  kind: TimeKind,
  name: Str,
  arguments: Arguments,
  site: Site,
) -> Value? {
  match name {
    "weekday" | "isoweekday" => [:number(none)]
    "isocalendar" => {
      number = Passed { value: [:number(none)], site }
      tuple = @allocate_list(@sequences.of([number, number, number]), site, is_tuple: true)
      for field in "year week weekday".words() { @set_field(tuple, field, number) }
      [:list(tuple)]
    }
    "date" => [:time(:date, site)]
    "replace" | "astimezone" => [:time(kind, site)]
    "strftime" | "isoformat" => @text_method(:time(kind, site), site, name, arguments, site)
    else => none
  }
}

// Returns none unless these two are known to give a date, a span or a number of spans.
fn time_result(operator: Operator, left: Thing, right: Thing, site: Site) -> Thing? {
  match (operator, left, right) {
    (:add | :subtract, :time(kind, _), _) if is_date(left) and is_span(right) => :time(kind, site)
    (:add, _, :time(kind, _)) if is_span(left) and is_date(right) => :time(kind, site)
    (:subtract, _, _) if is_date(left) and is_date(right) => :time(:span, site)
    (:add | :subtract | :modulo, :time(:span, _), :time(:span, _)) => :time(:span, site)
    (:add | :subtract, _, _) if is_span(left) and is_span(right) => :time(:scaled_span, site)
    (:arithmetic, _, _) if is_span(left) and is_span(right) => :number(none)
    (:arithmetic, _, :number(_)) if is_span(left) => :time(:scaled_span, site)
    (:arithmetic, :number(_), _) if is_span(right) => :time(:scaled_span, site)  // a minus sign
    (:multiply, :time(kind, _), :number(_) | :outside(_)) if is_span(left) => :time(kind, site)
    (:multiply, :number(_) | :outside(_), :time(kind, _)) if is_span(right) => :time(kind, site)
    else => none
  }
}

// Each pair of things is worked out separately, so that a date on one route doesn't vouch for the
// outside data on another. Returns none if no pair has a `time_result`.
fn Tracer.operate_on_times(edit self, operator: Operator, left: Passed, right: Passed) -> Value? {
  if not (has_time(left.value) or has_time(right.value)) { return none }

  var known = Value(), unknown = List<(Thing, Thing)>()
  for first in left.value {
    for second in right.value {
      if first is :nothing or second is :nothing { continue }
      match time_result(operator, first, second, left.site) {
        some(result) => known.push(result)
        none => unknown.push((first, second))
      }
    }
  }

  if known.is_empty() { return none }
  var results: List<Value> = [known]
  for (first, second) in unknown {
    results.push(
      @operate(operator, Passed { ..left, value: [first] }, Passed { ..right, value: [second] })
    )
  }

  @union(results)
}

// Returns the string that `str` makes of a time.
fn Tracer.time_text(edit self, kind: TimeKind, site: Site) -> Id {
  @strings.add(match kind {
    :date => :date(site)
    :moment => :moment(site, :untrusted)
    :span => :value(site, :untrusted)
    :scaled_span => :number(site)
  })
}

fn Tracer.iso_text(edit self, kind: TimeKind, site: Site) -> Value {
  [:text(@strings.add(if kind is :date { :date(site) } else { :zoned(site, :untrusted) }))]
}

// A date has no special characters but those of its format, and the plus of a zone's offset.
fn Tracer.date_text(edit self, format: Str, site: Site) -> Id {
  var pieces = List<Id>()
  for codes in format.replace("%%", "").replace("%:z", "%z").split_text("%z") {
    if not pieces.is_empty() { pieces.push(@strings.add(:zoned(site, :untrusted))) }
    literal = Literal { text: codes.replace("%", ""), site, is_date_format: true }
    pieces.push(@strings.add(:literal(literal)))
  }

  @strings.add(:compound(pieces))
}

// Whatever is put in a date's format comes out in its text.
fn Tracer.formatted_date(edit self, format: Str, nested: [Value], site: Site) -> Value {
  var parts: List<Value> = [[:text(@date_text(format, site))]]
  for value in nested {
    parts.push(if @constant(value) is some(text) { [:text(@date_text(text, site))] } else { value })
  }

  @union(parts)
}

// A date takes any format for strftime's, so nothing is known of it unless that's a constant. Nor
// is anything known of its repr, which can have a time zone's name.
fn Tracer.reformat_dates(
  edit self,
  passed: Passed,
  is_repr: Bool,
  format: Str,
  nested: [Value],
) -> Value {
  is_known = not is_repr and nested.all(value => @constant(value) is not none)
  @for_each_thing(passed.value, (edit tracer, thing) => match thing {
    :time(:date | :moment, _) if is_known => tracer.formatted_date(format, nested, passed.site)
    :time(:date | :moment, made_at) => tracer.new_outside(made_at)
    else => [thing]
  })
}

// Returns whether it's a number, a date or None, which aren't doubted in an unseen template.
fn Tracer.fits_anywhere(self, thing: Thing) -> Bool {
  is_numeric([thing])
    or thing is :time(:date, _) | :nothing
    or (thing is :text(id) and @strings.node(id) is :date(_) | :zoned(_, _))
}

const numeral_bytes = ascii_set("0123456789+-.,:_T ")

const date_words = """
  January February March April May June July August September October November December
  Monday Tuesday Wednesday Thursday Friday Saturday Sunday AM PM
  """

fn is_numeral(text: Str) -> Bool { text.bytes.all(byte => numeral_bytes.has(byte)) }

fn can_be_in_date(text: Str) -> Bool {
  letters = text.trim_chars(numeral_bytes)
  letters.is_empty() or date_words.words().any(word => word.contains(letters))
}
