// A summary of the kinds of pieces that a string has, whatever their number and order.
import ./escaping { Form, Special, specials_in }
import ./markup { Position, State }
import ./strings { Id, Strings }
import ./verdict { Trust }

const special_count = Special.all.size

// What has become of each special character. One that a piece never had counts as removed.
type Forms = [Form; special_count]

pub data Digest {
  trust: Trust = :untrusted,
  forms: Forms = [:raw; special_count],
  ends_in: Position? = none,  // for a literal
  linked_as: Form? = none,  // what had become of a space when the piece was first put beside a link
}

fn holding(specials: [Special]) -> Forms {
  var forms: Forms = [:removed; special_count]
  for special in specials { forms[Int(special)] = :raw }
  forms
}

pub type Digests { known: Map<Id, List<Digest>> = Map() }

pub fn Digests.new() -> Digests { Digests {} }

pub fn Digests.of(edit self, strings: Strings, id: Id) -> List<Digest> {
  if @known.get(id) is some(digests) { return copy digests }

  node = strings.node(id)
  var digests = List<Digest>()
  match node {
    :literal(literal) => {
      ends_in = State.text.after_text(literal.text).position()
      digests.push(Digest { forms: holding([]), ends_in })

      // A constant may fill a blank. It's taken a character at a time, which keeps digests few.
      if strings.traits(id).is_bare {
        for special in specials_in(literal.text) {
          digests.push(Digest { trust: literal.trust, forms: holding([special]), ends_in })
        }
      } else if strings.traits(id).has_tag {
        digests.push(Digest { forms: holding([:less_than]), ends_in })
      }
    }
    :value(_, trust) => digests.push(Digest { trust })
    :moment(_, trust) =>
      digests.push(Digest { trust, forms: holding([:space, :colon, :plus_sign]) })
    :zoned(_, trust) => digests.push(Digest { trust, forms: holding([:plus_sign]) })
    else => for child in node.children() {
      for digest in @of(strings, child) {
        var forms = digest.forms
        if node is :step(step, _, _) {
          for at, special in Special.all { forms[at] = step.apply(special, forms[at]) }
        }

        var linked_as = digest.linked_as
        if node is :concat(_) and strings.traits(id).may_have_link and linked_as is none {
          linked_as = forms[Int(Special.space)]
        }

        digests.push_unique(Digest { ..digest, forms, linked_as })
      }
    }
  }

  @known[id] = copy digests
  digests
}
