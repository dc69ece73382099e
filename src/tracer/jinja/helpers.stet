// The filters and globals that the scripts register.
part of tracer

// What a decorator has Jinja pass to a helper, before its other arguments.
type Request = context | evaluation | environment

table request_by(decorator: Str) -> Request? {
  "pass_context" or "contextfilter" or "contextfunction" => :context
  "pass_eval_context" or "evalcontextfilter" or "evalcontextfunction" => :evaluation
  "pass_environment" or "environmentfilter" or "environmentfunction" => :environment
  else => none
}

// Returns the dictionary of `filters` or `globals` that an environment or a template has.
fn Tracer.registry(edit self, owner: ObjectId, name: Str, site: Site) -> Value {
  key = "{field_prefix}{name}"
  if @memory.get(owner, key).is_empty() { @memory.seed(owner, key, @new_dict(Arguments {}, site)) }
  @memory.get(owner, key)
}

fn Tracer.with_globals(edit self, take templates: Value, globals: Passed?) -> Value {
  given = globals else return templates
  for template in objects_in(templates) {
    for dict in objects_in(@registry(template, "globals", given.site)) { @update_dict(dict, given) }
  }

  templates
}

// `key` is a filter's cell, or the one for those whose names aren't known.
fn Tracer.registered_filter(self, here: Here, key: Str) -> Value {
  @find_member(objects_in(@memory.get(here.settings.environment, "{field_prefix}filters")), key)
}

fn Tracer.request_of(self, helper: Thing) -> Request? {
  match helper {
    :function(closure) => @requests.get(closure.id)
    :partial([function], _) => @request_of(function)
    else => none
  }
}

fn Tracer.call_helper(
  edit self,
  here: Here,
  helper: Thing,
  arguments: Arguments,
  site: Site,
) -> Value {
  value: Value = match @request_of(helper) {
    none => return @call([helper], arguments, site)
    some(:context) => @context_dict(here, site)
    some(:evaluation) => @new_outside(site)
    some(:environment) => [:jinja(here.settings.environment)]
  }

  @call([helper], Arguments { positional: [Passed { value, site }] }.followed_by(arguments), site)
}

fn Tracer.context_dict(edit self, here: Here, site: Site) -> Value {
  dict = @allocate(:dict(site))
  for given in reverse objects_in(@visible(here.context, given_key)) {
    @copy_fields(given, dict, site)
  }

  for name, value in @variables_in(here.context) {
    if not name.starts_with("<") { @set_field(dict, name, Passed { value, site }) }
  }

  [:dict(dict)]
}
