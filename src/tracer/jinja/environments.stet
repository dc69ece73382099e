// An environment's settings, which are its fields.
part of tracer

// A kind of setting that isn't followed.
table Doubt      | slot: Slot               | gap: Gap {
  other_language | :jinja(:other_language)  | :not_followed
  extension      | :jinja(:extension)       | :not_followed
  unseen         | :jinja(:unseen_settings) | :unseen_settings
}

table usual_delimiter(setting: Str) -> Text? {
  "block_start_string"    => `{%`
  "block_end_string"      => `%}`
  "variable_start_string" => `{{`
  "variable_end_string"   => `}}`
  "comment_start_string"  => `{#`
  "comment_end_string"    => `#}`
  else                    => none
}

const followed_settings = "autoescape trim_blocks lstrip_blocks keep_trailing_newline loader"

// `base` is the environment that it's an overlay of.
fn Tracer.new_environment(
  edit self,
  arguments: Arguments,
  site: Site,
  base: ObjectId? = none,
) -> ObjectId {
  environment = @allocate(:jinja(site, Frozen.of(Jinja.environment)))
  for name in followed_settings.words() {
    @set_field(environment, name, Passed { value: [:nothing], site })
  }

  for name in "filters globals".words() { _ = @registry(environment, name, site) }
  if base is some(original) {
    for slot in @memory.slots(original) {
      @memory.set(environment, slot, @memory.get(original, slot))
    }
  }

  options = objects_in(@new_dict(Arguments { ..arguments, positional: [] }, site))[0]
  unnamed = @memory.get(options, :other_fields)
  if not unnamed.is_empty() {
    @doubt(environment, :unseen, site)
    for name in followed_settings.words() {
      @set_field(environment, name, Passed { value: @new_outside(site), site })
    }
  }

  // The first few are delimiters.
  if not arguments.positional.is_empty() or arguments.rest is not none {
    @doubt(environment, :other_language, site)
  }

  for name in @field_names(options) {
    var value = @field(options, name, site)
    if @may_be_unset(options, name) { value = @union([value, @field(environment, name, site)]) }
    @change_setting(environment, name, Passed {
      value,
      site: arguments.keyword(name)?.site else site,
    })
  }

  environment
}

fn Tracer.doubt(edit self, environment: ObjectId, doubt: Doubt, site: Site) {
  if @memory.get(environment, doubt.slot).is_empty() {
    @memory.set(environment, doubt.slot, @new_outside(site))
  }
}

fn Tracer.change_setting(edit self, environment: ObjectId, name: Str, setting: Passed) {
  @set_field(environment, name, setting)
  is_usual = match name {
    "line_statement_prefix" | "line_comment_prefix" | "finalize" => setting.value is [:nothing]
    _ if usual_delimiter(name) is some(usual) => @constant(setting.value) == usual
    else => true
  }

  if not is_usual { @doubt(environment, :other_language, setting.site) }
  if name == "extensions" {
    for extension in @sequences.items(@sequence_of(setting)) {
      @add_extension(environment, extension)
    }
  }
}

// Jinja's own extensions only add tags and globals. Any other can rewrite a whole template.
fn Tracer.add_extension(edit self, environment: ObjectId, extension: Passed) {
  is_standard = extension.value.all(thing => {
    (@constant([thing]) else @library_name(thing)) is some(name) and name.starts_with("jinja2.ext.")
  })

  if not is_standard { @doubt(environment, :extension, extension.site) }
}

// Reports the settings that aren't followed. Returns whether a template can be checked even so.
fn Tracer.report_doubts(edit self, environment: ObjectId) -> Bool {
  for doubt in Doubt.all {
    for thing in @memory.get(environment, doubt.slot) {
      if thing is :outside(setting) { _ = @add_gap(doubt.gap, setting.site) }
    }
  }

  @memory.get(environment, Doubt.other_language.slot).is_empty()
}

// One way that an environment may be set for a whole rendering.
data Settings { environment: ObjectId, autoescape: Thing, spacing: Spacing, globals: Value }

fn Tracer.possible_settings(
  edit self,
  compiled: Compiled,
  globals: Value,
  site: Site,
) -> List<Frozen<Settings>> {
  environment = compiled.environment
  var all = List<Frozen<Settings>>()
  for autoescape in @autoescape_settings(
    compiled.autoescape + @field(environment, "autoescape", site)
  ) {
    for trim_blocks in @switch(environment, "trim_blocks", site) {
      for lstrip_blocks in @switch(environment, "lstrip_blocks", site) {
        for keep_trailing_newline in @switch(environment, "keep_trailing_newline", site) {
          spacing = Spacing { trim_blocks, lstrip_blocks, keep_trailing_newline }
          all.push(Frozen.of(Settings { environment, autoescape, spacing, globals }))
        }
      }
    }
  }

  all
}

fn Tracer.switch(edit self, environment: ObjectId, name: Str, site: Site) -> List<Bool> {
  setting = @or_outside(@field(environment, name, site), site)
  if @common_truth(setting) is some(known) { [known] } else { [false, true] }
}

fn Tracer.environment_method(
  edit self,
  environment: ObjectId,
  name: Str,
  arguments: Arguments,
  site: Site,
) -> Value? {
  match name {
    "from_string" => @with_globals(
      @from_string(environment, @named_by(arguments, "source", site)),
      arguments.get(1, "globals"),
    )
    _ if is_loading(name) => @with_globals(
      @get_template(environment, @named_by(arguments, "name", site)),
      arguments.get(2, "globals"),
    )
    "overlay" => [:jinja(@new_environment(arguments, site, environment))]
    "add_extension" => {
      @add_extension(environment, @named_by(arguments, "extension", site))
      [:nothing]
    }
    else => {
      @hand_over(@registry(environment, "globals", site))
      none
    }
  }
}

// Returns the first argument, which is unknown if it's spread.
fn Tracer.named_by(edit self, arguments: Arguments, keyword: Str, site: Site) -> Passed {
  arguments.get(0, keyword) else Passed { value: @new_outside(site), site }
}
