// Finds which of the given scripts an import means. A module is named by its path, without the .py.

pub type Modules { names: List<Text>, order: List<Int> }

// A folder that happens to have one of these names doesn't hide the library.
const libraries = """
  html urllib xml string textwrap email io sys json markupsafe flask jinja2 django cgi requests
  collections dataclasses datetime functools inspect itertools math random re typing
  """

pub fn Modules.new(paths: [Text]) -> Modules {
  names = paths.map(module_name)
  order =
    List.filled_by(names.size, index => index).sorted_by(index => names[index].split('/').list())
  Modules { names, order }
}

// Returns the scripts in an order that doesn't depend on the one that they were named in.
pub fn Modules.in_order(self) -> List<Int> { @order }

pub fn module_name(path: Str) -> Text {
  path.trim_suffix(".py").split('/').filter(each => each != "." and each != "").join("/")
}

fn joined(folder: Str, name: Str) -> Text {
  if folder.is_empty() or name.is_empty() { "{folder}{name}" } else { "{folder}/{name}" }
}

fn parent(name: Str) -> Str {
  if name.has('/') { name.cut_last('/').0 } else { "" }
}

// Returns the index of the module's script, which a folder may lack.
pub fn Modules.script(self, module: Str) -> Int? {
  @names.find(joined(module, "__init__")) else @names.find_where(name => name == module)
}

fn Modules.has(self, module: Str) -> Bool {
  module.is_empty() or @names.any(name => name == module or name.starts_with("{module}/"))
}

pub fn Modules.submodule(self, module: Str, name: Str) -> Text? {
  inner = joined(module, name)
  if @has(inner) { inner } else { none }
}

// `level` is the number of dots at the start of a relative import.
pub fn Modules.resolve(self, importer: Int, level: Int, dotted_name: Str) -> Text? {
  relative = dotted_name.replace(".", "/")
  var folder = parent(@names[importer])
  if level > 0 {
    for _ in 1..level { folder = parent(folder) }
    return @submodule(folder, relative)
  }

  if libraries.words().has(dotted_name.cut('.').0) {
    // A package's own modules aren't on Python's search path.
    if @names.has(joined(folder, "__init__")) { return none }
    sibling = joined(folder, relative)
    return if @script(sibling) is some(script) and script != importer { sibling } else { none }
  }

  // Python's search path isn't known, so try each folder above the importer, and then the others.
  loop {
    if @submodule(folder, relative) is some(module) and @script(module) != importer {
      return module
    }

    if folder.is_empty() { break }
    folder = parent(folder)
  }

  for index in @order {
    name = @names[index]
    at = "/{name}/".bytes.find_bytes("/{relative}/") else continue
    if index != importer { return name[..at + relative.size] }
  }

  none
}
