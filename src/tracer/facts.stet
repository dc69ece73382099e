// Tells when going round again would show nothing new. There are finitely many facts, so that
// always comes.
part of tracer

// Says that a variable can hold a certain kind of thing.
data Fact { name: Text, gist: Gist }

type Gist = text(Digest) | outside(Origin) | function(FunctionId) | plain(Thing)

fn Tracer.note(edit self, edit seen: Set<Fact>, name: Str, value: Value) {
  for thing in value {
    gists: List<Gist> = match thing {
      :text(id) => @digests.of(@strings, id).map(digest => Gist.text(digest))
      :outside(outside) => [:outside(outside.origin)]
      :function(closure) => [:function(closure.id)]
      :number(_) => [:plain(:number(none))]
      :truth(_) | :nothing => [:plain(thing)]
    }

    for gist in gists { seen.add(Fact { name, gist }) }
  }
}
