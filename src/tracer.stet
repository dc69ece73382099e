// Follows the scripts' statements without running them, and collects each string that they can
// build.
part tracer/access
part tracer/arguments
part tracer/attempts
part tracer/builtins
part tracer/classes
part tracer/conditions
part tracer/dates
part tracer/effort
part tracer/elements
part tracer/entries
part tracer/expressions
part tracer/facts
part tracer/fields
part tracer/formatting
part tracer/functions
part tracer/imports
part tracer/jinja/arranging
part tracer/jinja/autoescaping
part tracer/jinja/composing
part tracer/jinja/computing
part tracer/jinja/environments
part tracer/jinja/filters
part tracer/jinja/helpers
part tracer/jinja/loaders
part tracer/jinja/looping
part tracer/jinja/macros
part tracer/jinja/objects
part tracer/jinja/rendering
part tracer/jinja/safety
part tracer/jinja/sources
part tracer/jinja/unseen
part tracer/jinja/variables
part tracer/library
part tracer/lists
part tracer/loops
part tracer/merging_replacements
part tracer/objects
part tracer/outside
part tracer/paths
part tracer/picks
part tracer/popping
part tracer/processes
part tracer/replacing
part tracer/routes
part tracer/statements
part tracer/text
part tracer/trust

import ./alternatives
import ./digests { Digest, Digests }
import ./endings { Ending }
import ./escaping { Encoding, Step, html_escape, specials_except }
import ./folders { Folders }
import ./jinja/syntax
import ./jinja/tokens { Spacing }
import ./listings { Listings }
import ./markup
import ./memory { Cell, Changes, Mark, Memory }
import ./modules { Modules }
import ./padding { Padding, Side }
import ./placeholders { Notation, Placeholder }
import ./python {
  Annotation, Argument, Attempt, Excerpt, Expression, Field, Function, Jump, Listing, Operator,
  Parameter, Script, Statement,
}
import ./rewriting
import ./sequences { Absence, Branch, SequenceId, Sequences }
import ./slots { Slot }
import ./strings { Id, Literal, Site, Strings }
import ./values {
  Arguments, Binding, Closure, FunctionId, ObjectId, Origin, Outside, Passed, Thing, TimeKind,
  Value, without_none,
}
import ./verdict { Gap }

data Call { closure: Closure, arguments: Arguments, is_recursive: Bool }

data Frame {
  script: Int,
  scope: ObjectId,
  call: Call? = none,
  yields: ObjectId? = none,
  loops: Int = 0,  // how many of its own are running
}

// The scripts, as they were given.
data Program {
  modules: Modules,
  scripts: List<Frozen<Script>>,
  functions: List<List<Frozen<Function>>>,
  has_jinja: Bool,  // some script imports it
}

fn Program.new(scripts: [Script], paths: [Text]) -> Program {
  Program {
    modules: Modules.new(paths),
    scripts: scripts.map(script => Frozen.of(script)),
    functions: scripts.map(script => script.functions.map(function => Frozen.of(function))),
    has_jinja: scripts.any(script => script.imports_jinja),
  }
}

type Tracer {
  program: Program,
  listings: Listings,
  processes: Processes,

  // What the scripts have built.
  strings: Strings = Strings.new(),
  digests: Digests = Digests.new(),
  sequences: Sequences = Sequences.new(),
  objects: List<Object> = [],

  // Where the current route has got to.
  memory: Memory = Memory.new(),
  frames: List<Frame> = [],
  catchers: List<Catcher> = [],
  is_live: Bool = true,  // false once it has left by a jump

  // Each feature has one field, whose type is in that feature's part.
  classes: Classes = Classes {},
  fields: Fields = Fields {},
  loops: Loops = Loops {},
  picks: Picks = Picks {},
  popped: Map<ObjectId, Popped> = Map(),
  replaced: Map<Id, Replaced> = Map(),
  printed_paths: PrintedPaths = Map(),
  templates: Templates = Templates {},
}

pub data Trace { strings: Strings, listings: List<Listing> }

// A template is used, and can't be read or parsed.
pub data BadTemplate { message: Text }

pub fn trace(scripts: [Script], paths: [Text]) -> Trace {
  var tracer = Tracer {
    program: Program.new(scripts, paths),
    listings: Listings.new(scripts, paths),
    processes: Processes { all: List.filled_by(scripts.size, script => Process { script }) },
  }

  tracer.run_scripts()
  tracer.run_entries()
  tracer.report_unrendered()
  if tracer.listings.failures.first() is some(message) { fail BadTemplate { message } }
  Trace { strings: take tracer.strings, listings: (take tracer.listings).with_scripts(scripts) }
}

fn Tracer.frame(self) -> read Frame { @frames.last() else panic("code is only traced in a frame") }

fn Tracer.site(self, expression: Expression) -> Site {
  Site { script: @frame().script, expression: expression.id }
}

// Returns a value that may be any of these. Its strings become one choice, so it stays small.
fn Tracer.union(edit self, values: [Value]) -> Value {
  if values is [only] and only.size <= 1 { return only }
  var texts = List<Id>(), safes = List<Id>(), others = Set<Thing>()
  for value in values {
    for thing in value {
      match thing {
        :text(id) => texts.push(id)
        :safe(id) => safes.push(id)
        else => others.add(thing)
      }
    }
  }

  if not texts.is_empty() { others.add(:text(@choose_text(texts))) }
  if not safes.is_empty() { others.add(:safe(@choose_text(safes))) }
  @without_lookalikes(others.keys())
}
