// Finding the template that a name stands for.
part of tracer

type Loader =
  | folder(List<Ending>)
  | first_of(loaders: List<Value>, is_in_order: Bool)
  | mapping(texts: Value)
  | other

type Lookup = found(Content, name: Text?) | missing | unknown

fn Tracer.new_loader(edit self, class: Str, arguments: Arguments, site: Site) -> Value {
  loader: Loader = match class {
    "FileSystemLoader" => {
      path = @named_by(arguments, "searchpath", site)
      return @for_each_thing(path.value, (edit tracer, thing) => {
        :list(list) = thing else return tracer.folder_loader(tracer.endings([thing]), site)
        var loaders = List<Value>()
        for item in tracer.sequences.items(tracer.items(list)) {
          loaders.push(tracer.folder_loader(tracer.endings(item.value), site))
        }

        tracer.new_jinja(
          :loader(:first_of(loaders, tracer.sequences.is_indexed(tracer.items(list)))),
          site,
        )
      })
    }
    "PackageLoader" => @package_loader(arguments, site)
    "ChoiceLoader" => {
      loaders = @sequence_of(@named_by(arguments, "loaders", site))
      :first_of(@sequences.items(loaders).map(item => item.value), @sequences.is_indexed(loaders))
    }
    "DictLoader" => :mapping(@named_by(arguments, "mapping", site).value)
    else => :other
  }

  @new_jinja(:loader(loader), site)
}

fn Tracer.folder_loader(edit self, take paths: List<Ending>, site: Site) -> Value {
  @new_jinja(:loader(:folder(paths)), site)
}

// The folder is in the package, or beside it if that's really a module.
fn Tracer.package_loader(edit self, arguments: Arguments, site: Site) -> Loader {
  paths = @endings(arguments.get(1, "package_path")?.value else @new_constant("templates", site))
  package = @constant(@named_by(arguments, "package_name", site).value) else return :folder(paths)
  inner = paths.map(path => endings.whole(package.replace(".", "/")).joined(path))
  :first_of([@folder_loader(inner, site), @folder_loader(paths, site)], true)
}

// Returns what a loader may find by a name.
fn Tracer.look_for(edit self, loaders: Value, name: Ending, site: Site) -> List<Lookup> {
  var lookups = List<Lookup>()
  for thing in loaders {
    loader: Loader = match thing {
      :jinja(object) if @jinja(object).1 is :loader(known) => known
      :outside(_) => :folder([Ending {}])
      else => :other
    }

    lookups.append(match loader {
      :folder(paths) =>
        paths.map(path => file_at(path.followed_by(endings.whole("/")).followed_by(name)))
      :first_of(inner, is_in_order) => {
        var tries = List<List<Lookup>>()
        for each in inner { tries.push(@look_for(each, name, site)) }
        first_found(tries, is_in_order)
      }
      :mapping(texts) if name.is_whole => {
        text = @subscript(texts, @new_constant(name.text, site), site)
        if text.is_empty() { [:missing] } else { @contents_of(text) }
      }
      :mapping(_) | :other => [:unknown]
    })
  }

  lookups
}

fn file_at(path: Ending) -> Lookup {
  match Folders.find(path) {
    [] => :missing
    [name] => :found(:file(name), none)
    else => :unknown
  }
}

// Returns what may come of trying each in turn until one isn't missing.
fn first_found(tries: [List<Lookup>], is_in_order: Bool) -> List<Lookup> {
  var found = List<Lookup>()
  for lookups in tries {
    found.append(lookups.filter(lookup => lookup is not :missing))
    if is_in_order and not lookups.has(:missing) { return found }
  }

  if is_in_order or found.is_empty() { found.push(:missing) }
  found
}

// `names` may be a name, a template, or a list of names to try in turn.
fn Tracer.get_template(edit self, environment: ObjectId, names: Passed) -> Value {
  site = names.site
  @for_each_thing(without_none(names.value), (edit tracer, thing) => {
    if thing is :jinja(object) and tracer.jinja(object).1 is :template(_) | :unknown {
      return [thing]
    }

    sequence = if thing is :list(list) {
      tracer.items(list)
    } else {
      tracer.sequences.of([Passed { value: [thing], site }])
    }

    var tries = List<List<Lookup>>()
    for item in tracer.sequences.items(sequence) {
      tries.push(tracer.look_for_each(environment, item.value, site))
    }

    tracer.new_templates(
      environment,
      first_found(tries, tracer.sequences.is_indexed(sequence)),
      site,
    )
  })
}

fn Tracer.look_for_each(
  edit self,
  environment: ObjectId,
  names: Value,
  site: Site,
) -> List<Lookup> {
  loader = @field(environment, "loader", site)
  var lookups = List<Lookup>()
  for name in @endings(names) {
    // Jinja refuses a name that leads out of its folder.
    found: List<Lookup> = if name.text.split('/').has("..") {
      [:missing]
    } else {
      @look_for(loader, name, site)
    }

    for lookup in take found {
      lookups.push(if lookup is :found(content, _) { :found(content, name.text) } else { lookup })
    }
  }

  lookups
}
