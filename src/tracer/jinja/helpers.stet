// The filters and globals that the scripts register.
part of tracer

// What a decorator has Jinja pass to a helper, before its other arguments.
type Request = context | evaluation | environment

table request_by(decorator: Str) -> Request? {
  "pass_context" or "contextfilter" or "contextfunction" => :context
  "pass_eval_context" or "evalcontextfilter" or "evalcontextfunction" => :evaluation
  "pass_environment" or "environmentfilter" or "environmentfunction" => :environment
  else => none
}

// Returns the dictionary of `filters` or `globals` that an environment or a template has.
fn Tracer.registry(edit self, owner: ObjectId, name: Str, site: Site) -> Value {
  slot = Slot.field(name)
  if @memory.get(owner, slot).is_empty() {
    @memory.seed(owner, slot, @new_dict(Arguments {}, site))
  }

  @memory.get(owner, slot)
}

fn Tracer.with_globals(edit self, take templates: Value, globals: Passed?) -> Value {
  given = globals else return templates
  for template in objects_in(templates) {
    for dict in objects_in(@registry(template, "globals", given.site)) { @update_dict(dict, given) }
  }

  templates
}

// `slot` is a filter's field, or the one for those whose names aren't known.
fn Tracer.registered_filter(self, here: Here, slot: Slot) -> Value {
  @memory.first_set(objects_in(@memory.get(here.settings.environment, :field("filters"))), slot)
}

fn Tracer.request_of(self, helper: Thing) -> Request? {
  match helper {
    :function(closure) => @templates.requests.get(closure.id)
    :partial([function], _) => @request_of(function)
    else => none
  }
}

fn Tracer.call_helper(
  edit self,
  here: Here,
  helper: Thing,
  arguments: Arguments,
  site: Site,
) -> Value {
  value: Value = match @request_of(helper) {
    none => return @call([helper], arguments, site)
    some(:context) => @context_dict(here, site)
    some(:evaluation) => @new_outside(site)
    some(:environment) => [:jinja(here.settings.environment)]
  }

  @call([helper], Arguments { positional: [Passed { value, site }] }.followed_by(arguments), site)
}

fn Tracer.context_dict(edit self, here: Here, site: Site) -> Value {
  dict = @allocate(:dict(site))
  for given in reverse objects_in(@visible(here.context, :jinja(:given))) {
    @copy_fields(given, dict, site)
  }

  for slot, value in @visible_slots(here.context) {
    if slot is :variable(name) { @set_field(dict, name, Passed { value, site }) }
  }

  [:dict(dict)]
}
