// Tells when going round again would show nothing new. There are finitely many facts, so that
// always comes.
part of tracer

// Says that a slot can hold a certain kind of thing.
data Fact { slot: Slot, gist: Gist }

type Gist =
  | text(Digest)
  | outside(Origin)
  | time(TimeKind)
  | function(FunctionId)
  | made_at(Site)
  | plain(Thing)

// Objects with ids below `old_objects` are told apart. Newer ones are known by where they're made.
data Facts { old_objects: Int, seen: Set<Fact> = Set() }

fn Tracer.note(edit self, edit facts: Facts, slot: Slot, value: Value) {
  @spend(value.size)
  for thing in value.map(each => each.unpicked()) {
    // A recursion that sorts each level's list has to go as deep as one that doesn't.
    if thing is :list(list) and copy @templates.arranged_from.get(list) is some(source) {
      @note(edit facts, slot, source)
    }

    gists: List<Gist> = match thing {
      :text(id) | :safe(id) => @digests.of(@strings, id).map(digest => Gist.text(digest))
      :outside(outside) => [:outside(@unseen(outside.object).origin)]
      :time(kind, _) => [:time(kind)]
      :function(closure) => [:function(closure.id)]
      :list(object) | :dict(object) | :instance(object) => [
        if object < facts.old_objects { :plain(thing) } else { @gist_of(object) },
      ]
      :jinja(object) => [@gist_of(object)]
      :class(class) => [:made_at(@classes.all[class].site)]
      :number(_) => [:plain(:number(none))]
      :truth(_) | :nothing | :undefined | :module(_) => [:plain(thing)]
      :partial(function, arguments) => {
        @note(
          edit facts,
          slot,
          function + arguments.positional.flat_map(passed => copy passed.value),
        )
        []
      }
      :inherited(_, _)
        | :factory(_)
        | :method(_, _)
        | :items(_)
        | :picked(_, _)
        | :inherited_value => []
    }

    for gist in gists { facts.seen.add(Fact { slot, gist }) }
  }
}

fn Tracer.gist_of(self, object: ObjectId) -> Gist {
  match @objects[object].form {
    :list(site, _) | :dict(site) | :instance(_, site) | :jinja(site, _) => :made_at(site)
    :scope(_) | :outside(_) | :pick(_) | :override(_, _) =>
      panic("only the scripts' own data is known by where it's made")
  }
}
