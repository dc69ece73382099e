// The escaping functions of Python and its libraries.
part of tracer

// Returns none for a function that isn't known, or for arguments that don't fit.
fn Tracer.call_library(edit self, name: Str, arguments: Arguments, site: Site) -> Value? {
  if @call_markup_function(name, arguments, site) is some(result) { return result }
  if @call_jinja_function(name, arguments, site) is some(result) { return result }
  if @call_class_function(name, arguments, site) is some(result) { return result }
  if @call_builtin(name, arguments, site) is some(result) { return result }
  if time_made_by(name) is some(kind) { return [:time(kind, site)] }
  if @function_path(name, arguments) is some(path) {
    return @with_path(@call_unseen([], arguments, site), path)
  }

  subject = try @subject_of(arguments)
  text = match name {
    "urllib.parse.urlencode" => @encode_query(subject, arguments, site)
    "urllib.parse.urljoin" => {
      // A relative link that has been encoded is a part of the result. Any other may be all of it.
      relative = try arguments.get(1, "url")
      if not @is_processed(relative.value) { return none }
      @strings.add(:concat([@to_blank(subject), @to_blank(relative)]))
    }
    "xml.sax.saxutils.escape" => @escape_xml(subject, arguments, site)
    "xml.sax.saxutils.quoteattr" => {
      // It picks whichever quotes the value lacks, which is as safe as escaping double ones.
      quote = @strings.literal("\"", site)
      escaped = @apply_step(escape_double_quotes(), subject.value, site)
      @strings.add(:concat([quote, @strings.blank(site, escaped), quote]))
    }
    _ if may_escape(name) and @escaping_steps(name, arguments) is none => {
      @send_out(subject)
      return @new_outside(site, :opaque)
    }
    else => {
      var options = List<Id>()
      for step in try @escaping_steps(name, arguments) {
        options.push(@apply_step(step, subject.value, site))
      }

      @strings.choice(options)
    }
  }

  [:text(text)]
}

// Unseen code is taken not to escape anything, unless its name suggests that it does.
fn may_escape(dotted_name: Str) -> Bool {
  name = dotted_name.lower_ascii()
  if name == "re.escape" or name == "glob.escape" { return false }
  name.ends_with(".esc")
    or ["escape", "sanitiz", "sanitis", "bleach.", "nh3."].any(word => name.contains(word))
}

fn Tracer.subject_of(self, arguments: Arguments) -> Passed? {
  if arguments.positional.first() is some(first) { return first }
  if arguments.rest is some(rest) {
    items = rest.value.flat_map(thing => if thing is :list(list) {
      @sequences.items(@items(list))
    } else {
      []
    })

    return Passed { value: items.flat_map(item => item.value), site: rest.site }
  }

  "s string data query base text".words().filter_map(name => arguments.keyword(name)).first()
}

fn escape_double_quotes() -> Step {
  :to_entities([:ampersand, :less_than, :greater_than, :double_quote])
}

// Returns each step that a call may be, since its options can depend on the route.
fn Tracer.escaping_steps(self, name: Str, arguments: Arguments) -> List<Step>? {
  match name {
    "html.escape" => possible_truths(arguments, true).map(quotes => html_escape(quotes))
    "cgi.escape" => possible_truths(arguments, false).map(quotes => {
      if quotes { escape_double_quotes() } else { html_escape(false) }
    })
    "django.utils.html.escape" => [html_escape(true)]
    "html.unescape" => [:from_entities(specials_except(""))]
    "xml.sax.saxutils.unescape" => [:from_entities([:ampersand, :less_than, :greater_than])]
    "urllib.parse.quote" | "requests.utils.quote" => [@percent_step(arguments, "/", false)]
    "urllib.parse.quote_plus" => [@percent_step(arguments, "", true)]
    "urllib.parse.unquote" | "urllib.parse.unquote_plus" => [:from_percent(specials_except(""))]
    else => none
  }
}

// Returns what the option `quote` may be.
fn possible_truths(arguments: Arguments, default: Bool) -> List<Bool> {
  passed = arguments.get(1, "quote") else {
    return if arguments.mappings.is_empty() and arguments.rest is none {
      [default]
    } else {
      [true, false]
    }
  }

  match passed.value[..] {
    [:truth(truth)] => [truth]
    [:number(some(number))] => [number != 0]
    else => [true, false]
  }
}

fn Tracer.constant(self, value: Value) -> Text? {
  [thing] = value else return none
  @strings.constant(try thing.text_id())
}

fn Tracer.percent_step(self, arguments: Arguments, default_safe: Str, space_is_plus: Bool) -> Step {
  if not arguments.mappings.is_empty() or arguments.rest is not none { return :opaque }
  var safe = copy default_safe
  if arguments.get(1, "safe") is some(passed) { safe = @constant(passed.value) else return :opaque }
  :to_percent(Encoding { specials: specials_except(safe), space_is_plus })
}

// Returns the query that urlencode makes, as any one of its encoded values between two keys.
fn Tracer.encode_query(edit self, query: Passed, arguments: Arguments, site: Site) -> Id {
  // Its `safe` comes one place later than quote's.
  options = arguments.without_first()

  space_is_plus = @writes_plus(arguments.get(5, "quote_via"))
  step = space_is_plus.map(plus => @percent_step(options, "", plus)) else :opaque
  var values: List<Id> = [@strings.literal("", site)]
  for thing in @contents(query.value) {
    if thing is :list(_) | :dict(_) { continue }
    values.push(@apply_step(step, [thing], site))
  }

  value = @strings.blank(site, @strings.choice(values))
  @strings.add(:concat([@strings.literal("key=", site), value, @strings.literal("&key", site)]))
}

// Returns whether urlencode's `quote_via` writes a space as a plus, if it's a function that's
// known.
fn Tracer.writes_plus(self, quote_via: Passed?) -> Bool? {
  passed = quote_via else return true
  [function] = passed.value else return none
  match try @library_name(function) {
    "urllib.parse.quote" | "requests.utils.quote" => false
    "urllib.parse.quote_plus" => true
    else => none
  }
}

fn Tracer.escape_xml(edit self, subject: Passed, arguments: Arguments, site: Site) -> Id {
  var text = @apply_step(html_escape(false), subject.value, site)
  entities = arguments.get(1, "entities") else return text
  [:dict(dict)] = entities.value else return @strings.add(:step(:opaque, site, text))
  for name in @field_names(dict) {
    sought = Passed { value: @new_constant(name, site), site }
    given = Passed { value: @field(dict, name, site), site }
    text = @to_text(@replace_text(:text(text), sought, given, site), site)
  }

  text
}
