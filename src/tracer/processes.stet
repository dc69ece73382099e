// Each script is followed in a process of its own, which imports its modules afresh. So what one
// does to shared data or settings isn't seen by a script that doesn't import it.
part of tracer

data Process {
  script: Int,
  effort: Int = starting_effort,       // what's left
  scopes: Map<Int, ObjectId> = Map(),  // by script
  libraries: Map<Text, ObjectId> = Map(),
  classes: List<ObjectId> = [],
  defined: Map<FunctionId, Closure> = Map(),
  called: Set<FunctionId> = Set(),
  markup_handlers: Set<FunctionId> = Set(),  // those that have made, escaped or returned markup
  sources: Map<(Content, Spacing), Frozen<Source>?> = Map(),
  rendered_templates: Set<Content> = Set(),
  fillers: Set<Thing> = Set(),  // the text and numbers that `batch` has filled its rows with
}

type Processes {
  all: List<Process>,  // each has the same index as its script
  current: Int = 0,
  companions: Map<Int, Set<Int>> = Map(),  // for each script, those that it's ever loaded with
  abandoned: Set<FunctionId> = Set(),      // the functions that any of them has given up
}

fn Tracer.process(self) -> edit Process { @processes.all[@processes.current] }

fn Tracer.run_scripts(edit self) {
  for script in 0..@program.scripts.size {
    @processes.current = script
    _ = @load(script)
  }

  for index in @program.modules.in_order() {
    process = @processes.all[index]
    for script, _ in process.scopes {
      @processes.companions.get_or_insert(script, Set()).extend(process.scopes.keys())
    }

    for class in process.classes {
      site = @classes.all[class].site
      if site.script == index or not @classes.examples.has(site) { @classes.examples[site] = class }
    }
  }
}

// Returns this process's classes, and then one of each that only the others define.
fn Tracer.known_classes(self) -> List<ObjectId> {
  own = @process().classes
  sites = Set.of(own.map(class => @classes.all[class].site))
  own + @classes.examples.filter((site, _) => not sites.has(site)).values()
}

// Returns whether any process has both the class and the script whose code is being checked.
fn Tracer.is_related(self, class: ObjectId) -> Bool {
  script = @classes.all[class].site.script
  @process().scopes.has(script)
    or (@processes.companions.get(@frames.first()?.script else @process().script) is some(scripts)
      and scripts.has(script))
}
