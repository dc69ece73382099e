// Turning values into text, and putting pieces of text together.
part of tracer

// Returns the string that `str` would make of a value.
fn Tracer.to_text(edit self, value: Value, site: Site) -> Id {
  var options = List<Id>()
  for thing in value {
    options.push(match thing {
      :text(id) => id
      :number(_) | :truth(_) => @strings.add(:number(site))
      :nothing => @strings.literal("None", site)
      :outside(outside) => @outside_text(outside)
      else => @to_text(@derived([[thing]], site), site)
    })
  }

  @strings.choice(options)
}

fn Tracer.outside_text(edit self, outside: Outside) -> Id {
  value = @strings.add(:value(outside.site, :untrusted))
  match @unseen(outside.object).origin {
    :plain => value
    :opaque => @strings.add(:step(:opaque, outside.site, value))
  }
}

fn Tracer.to_blank(edit self, passed: Passed) -> Id {
  @strings.blank(passed.site, @to_text(passed.value, passed.site))
}

fn Tracer.apply_step(edit self, step: Step, value: Value, site: Site) -> Id {
  @strings.add(:step(step, site, @to_text(value, site)))
}

fn Tracer.concatenate(edit self, left: Passed, right: Passed) -> Value {
  [:text(@strings.add(:concat([@to_blank(left), @to_blank(right)])))]
}

fn Tracer.f_string(edit self, fields: [Field]) -> Value {
  var pieces = List<Id>()
  for field in fields { pieces.push(@to_blank(@pass(field.source))) }
  [:text(@strings.add(:concat(pieces)))]
}

fn Tracer.text_method(
  edit self,
  owner: Thing,
  owner_site: Site,
  name: Str,
  arguments: Arguments,
  site: Site,
) -> Value? {
  match (name, arguments.positional[..]) {
    ("join", [items]) => {
      separator = @to_blank(Passed { value: [owner], site: owner_site })
      [:text(@join(separator, @sequence_of(items), site))]
    }
    else => none
  }
}
