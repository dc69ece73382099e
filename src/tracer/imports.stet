// Following imports from one of the scripts to another.
part of tracer

// What `import *` brings from a library, as far as it matters here.
const starred_names = """
  html.escape html.unescape markupsafe.escape markupsafe.Markup string.Template textwrap.dedent
  urllib.parse.quote urllib.parse.quote_plus urllib.parse.unquote urllib.parse.unquote_plus
  urllib.parse.urlencode urllib.parse.urljoin xml.sax.saxutils.escape xml.sax.saxutils.quoteattr
  datetime.date datetime.datetime datetime.timedelta math.ceil math.floor math.trunc
  pathlib.Path jinja2.Environment jinja2.Template jinja2.select_autoescape jinja2.FileSystemLoader
  jinja2.PackageLoader jinja2.ChoiceLoader jinja2.DictLoader
  """

// Follows a script's top level, unless that has been done, and returns its scope.
fn Tracer.load(edit self, script: Int) -> ObjectId {
  if not @process().scopes.has(script) {
    scope = @allocate(:scope(none))
    @process().scopes[script] = scope
    @process().effort += effort_per_expression * @program.scripts[script].excerpts.size
  }

  scope = @process().scopes[script]
  if not @is_live or not @memory.get(scope, :loaded).is_empty() { return scope }

  @memory.set(scope, :loaded, [:nothing])
  source = copy @program.scripts[script]
  @frames.push(Frame { script, scope })
  @run_block(source.body)
  _ = @frames.pop()

  // It may end by raising SystemExit, and its functions still have to be checked.
  @is_live = true
  scope
}

fn Tracer.import_module(edit self, level: Int, dotted_name: Str, site: Site) -> Value {
  module = @program.modules.resolve(@frame().script, level, dotted_name)
    else return @library("{".".repeat(level)}{dotted_name}", site)

  if @program.modules.script(module) is some(script) { _ = @load(script) }
  [:module(module)]
}

fn Tracer.module_member(edit self, module: Str, name: Str) -> Value {
  if @program.modules.script(module) is some(script) {
    value = @memory.get(@load(script), :variable(name))
    if not value.is_empty() { return value }
  }

  if @program.modules.submodule(module, name) is some(inner) { return [:module(inner)] }

  // The script that's run isn't the module of that name, so Python loads it again for an import
  // that leads back to it. That only matters if it hasn't yet defined the name.
  own = @process().script
  if @program.modules.script(module) != own or not @is_waiting_for_import(own) { return [] }
  _ = @process().scopes.swap_remove(own)
  @memory.get(@load(own), :variable(name))
}

// Returns whether a script's top level is running, only once, and is importing another.
fn Tracer.is_waiting_for_import(self, script: Int) -> Bool {
  loading =
    @frames.filter(frame => frame.call is none and @objects[frame.scope].form is :scope(none))
  loading.size > 1 and loading[0].script == script and @process().scopes[script] == loading[0].scope
}

fn Tracer.import_all(edit self, source: Passed) {
  scope = @frame().scope
  for thing in source.value {
    if thing is :module(module) and @program.modules.script(module) is some(script) {
      from = @load(script)
      for slot in @memory.slots(from) {
        is_private = slot is :variable(name) and name.starts_with("_")
        if not is_private { @memory.set(scope, slot, @memory.get(from, slot)) }
      }
    }

    library = @library_name(thing) else continue
    for dotted_name in starred_names.words() {
      name = dotted_name.strip_prefix("{library}.") else continue
      @memory.set(scope, :variable(name), @library(dotted_name, source.site))
    }
  }
}
