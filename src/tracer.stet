// Follows the scripts' statements without running them, and collects each string that they can
// build.
part tracer/conditions
part tracer/expressions
part tracer/library
part tracer/outside
part tracer/routes
part tracer/statements
part tracer/text

import ./escaping { Encoding, Special, Step, html_escape, specials_except }
import ./memory { Cell, Changes, Mark, Memory }
import ./python { Argument, Expression, Field, Operator, Script, Statement }
import ./strings { Id, Site, Strings }
import ./values { Arguments, ObjectId, Origin, Outside, Passed, Thing, Value }

type Object = scope | outside(library_name: Text?)

data Frame { script: Int, scope: ObjectId }

type Tracer {
  strings: Strings = Strings.new(),
  memory: Memory = Memory.new(),
  objects: List<Object> = [],
  libraries: Map<Text, ObjectId> = Map(),
  frames: List<Frame> = [],
  is_live: Bool = true,  // false once the current route has left by a jump
}

pub fn trace(scripts: [Script]) -> Strings {
  var tracer = Tracer {}
  for index, script in scripts {
    tracer.frames = [Frame { script: index, scope: tracer.allocate(:scope) }]
    tracer.run_block(script.body)
  }

  take tracer.strings
}

fn Tracer.allocate(edit self, take object: Object) -> ObjectId {
  @objects.push(object)
  @objects.size - 1
}

fn Tracer.frame(self) -> read Frame { @frames.last() else panic("code is only traced in a frame") }

fn Tracer.site(self, expression: Expression) -> Site {
  Site { script: @frame().script, expression: expression.id }
}

// Returns a value that may be any of these. Its strings become one choice, so it stays small.
fn Tracer.union(edit self, values: [Value]) -> Value {
  if values is [only] { return only }
  var texts = List<Id>(), others = Set<Thing>()
  for value in values {
    for thing in value {
      match thing {
        :text(id) => texts.push(id)
        else => others.add(thing)
      }
    }
  }

  if not texts.is_empty() { others.add(:text(@strings.choice(texts))) }
  others.keys()
}
