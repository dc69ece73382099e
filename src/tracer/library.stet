// The functions of Python and its libraries whose effect on text is known.
part of tracer

// Returns none for any other function, or for arguments that don't fit.
fn Tracer.call_library(edit self, name: Str, arguments: Arguments, site: Site) -> Value? {
  if @call_markup_function(name, arguments, site) is some(result) { return result }
  if @call_builtin(name, arguments, site) is some(result) { return result }
  subject = try (arguments.get(0) else arguments.all().first())
  steps = try @escaping_steps(name, arguments)
  var options = List<Id>()
  for step in steps { options.push(@apply_step(step, subject.value, site)) }
  [:text(@strings.choice(options))]
}

// Returns each step that a call may be, since its options can depend on the route.
fn Tracer.escaping_steps(self, name: Str, arguments: Arguments) -> List<Step>? {
  match name {
    "html.escape" =>
      possible_truths(arguments.get(1, "quote"), true).map(quotes => html_escape(quotes))
    "html.unescape" => [:from_entities(specials_except(""))]
    "urllib.parse.quote" | "requests.utils.quote" => [@percent_step(arguments, "/", false)]
    "urllib.parse.quote_plus" => [@percent_step(arguments, "", true)]
    "urllib.parse.unquote" | "urllib.parse.unquote_plus" => [:from_percent]
    else => none
  }
}

fn possible_truths(option: Passed?, default: Bool) -> List<Bool> {
  passed = option else return [default]
  if passed.value is [:truth(truth)] { [truth] } else { [true, false] }
}

fn Tracer.constant(self, value: Value) -> Text? {
  [thing] = value else return none
  @strings.constant(try thing.text_id())
}

fn Tracer.percent_step(self, arguments: Arguments, default_safe: Str, space_is_plus: Bool) -> Step {
  var safe = copy default_safe
  if arguments.get(1, "safe") is some(passed) { safe = @constant(passed.value) else return :opaque }
  :to_percent(Encoding { specials: specials_except(safe), space_is_plus })
}
