// Following paths to the files that the scripts read. A path, an open file and a file's text are
// outside data like any other, whose identity has its endings.
part of tracer

// The endings of each string that's a path which has been turned into text.
type PrintedPaths = Map<Id, List<Ending>>

fn Tracer.endings(self, value: Value) -> List<Ending> {
  Set.of(without_none(value).flat_map(thing => match thing {
    :text(id) | :safe(id) =>
      alternatives.of(@strings, id).flat_map(spelling => @spelled_endings(spelling))
    :outside(outside) if @path_of(outside.object) is some(known) => known
    else => List.filled(1, Ending {})
  })).keys()
}

fn Tracer.spelled_endings(self, spelling: [Id]) -> List<Ending> {
  var starts: List<Ending> = [endings.whole("")]
  for piece in spelling {
    ends: List<Ending> = match @strings.node(piece) {
      :literal(literal) => [endings.whole(literal.text)]
      else => @printed_paths.get(piece) else [Ending {}]
    }

    starts = starts.flat_map(start => ends.map(end => start.followed_by(end)))
  }

  starts
}

fn Tracer.joined_path(self, first: [Ending], arguments: Arguments) -> List<Ending> {
  var paths = copy first
  for passed in arguments.positional {
    ends = @endings(passed.value)
    paths = Set.of(paths.flat_map(path => ends.map(end => path.joined(end)))).keys()
    if paths.size > alternatives.max_combinations { paths = [Ending {}] }
  }

  if arguments.rest is none { paths } else { [Ending {}] }
}

// A path's `parent` is a field, so the scripts may have stored something else there.
fn Tracer.with_path(edit self, take value: Value, path: List<Ending>?) -> Value {
  if value is [:outside(outside)]
      and path is some(known)
      and @objects[outside.object].identity is none | some(:path(_)) {
    @identify(value, :path(known))
  }

  value
}

// Returns the path that a library's function makes or opens.
fn Tracer.function_path(self, name: Str, arguments: Arguments) -> List<Ending>? {
  match name {
    "pathlib.Path" | "pathlib.PurePath" | "pathlib.PurePosixPath" | "os.path.join"
      | "posixpath.join" => @joined_path([endings.whole("")], arguments)
    "builtins.open" | "io.open" | "codecs.open" | "os.fspath" | "os.path.abspath"
      | "os.path.realpath" | "os.path.normpath" | "os.path.expanduser" =>
        @endings((try arguments.get(0, "file")).value)
    "os.path.dirname" => @endings((try arguments.get(0)).value).map(path => path.parent())
    else => none
  }
}

// The same, for a method of outside data that may be a path.
fn Tracer.method_path(self, owner: Thing, name: Str, arguments: Arguments) -> List<Ending>? {
  match name {
    "joinpath" => @joined_path(@endings([owner]), arguments)
    "with_name" => @joined_path(@endings([owner]).map(path => path.parent()), arguments)
    "with_suffix" => {
      suffix = try @constant((try arguments.get(0, "suffix")).value)
      @endings([owner]).map(path => path.with_suffix(suffix))
    }
    "open" | "resolve" | "absolute" | "expanduser" | "as_posix" => @endings([owner])
    else => none
  }
}

// Returns what `left / right` makes, if they may be paths. Nothing else can be divided by text.
fn Tracer.divided_path(self, left: Value, right: Passed) -> List<Ending>? {
  if not (is_text(right.value)
      or objects_in(right.value).any(object => @path_of(object) is not none)) {
    return none
  }

  @joined_path(@endings(left), Arguments { positional: [right] })
}

// Returns a file's text, if the method reads all of one whose path has been followed.
fn Tracer.file_method(
  edit self,
  file: Outside,
  name: Str,
  arguments: Arguments,
  site: Site,
) -> Value? {
  path = try @path_of(file.object)
  is_whole = name is "read_text" | "read_bytes" or (name == "read" and arguments.all().is_empty())
  if not is_whole {
    if name is "read" | "readline" | "readlines" | "seek" | "write" | "writelines" {
      @objects[file.object].identity = none
    }

    return none
  }

  if @has_items(file.object) { return none }  // A loop has read some of its lines.
  var texts = List<Value>(), others = List<Ending>()
  for ending in path {
    if ending.is_html()
        and Folders.find(ending) is [only]
        and @listings.read_file(only) is some(found) {
      literal = Literal { text: found.text, site, file: found.listing }
      texts.push([:text(@strings.add(:literal(literal)))])
    } else {
      others.push(ending)
    }
  }

  if not others.is_empty() {
    unseen = @stream_method(file.object, name, arguments, site)
      else @call_unseen([:outside(file)], arguments, site)
    @identify(unseen, :file_text(others))
    texts.push(unseen)
  }

  @union(texts)
}
