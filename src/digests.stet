// A summary of the kinds of pieces that a string has, whatever their number and order.
import ./escaping { Form, Special }
import ./markup { Position, State }
import ./strings { Id, Strings }
import ./verdict { Trust }

const sampled: [Special; 5] = [:ampersand, :less_than, :double_quote, :single_quote, :space]

pub data Digest {
  trust: Trust = :untrusted,
  forms: [Form; 5] = [:raw; 5],  // of the sampled characters
  ends_in: Position? = none,     // for a literal
}

pub type Digests { known: Map<Id, List<Digest>> = Map() }

pub fn Digests.new() -> Digests { Digests {} }

pub fn Digests.of(edit self, strings: Strings, id: Id) -> List<Digest> {
  if @known.get(id) is some(digests) { return copy digests }

  node = strings.node(id)
  var digests = List<Digest>()
  match node {
    :literal(literal) =>
      digests.push(Digest { ends_in: State.text.after_text(literal.text).position() })
    :value(_, trust) => digests.push(Digest { trust })
    // It has none of the sampled characters but the space.
    :moment(_, trust) =>
      digests.push(Digest { trust, forms: [:removed, :removed, :removed, :removed, :raw] })
    else => for child in node.children() {
      for digest in @of(strings, child) {
        var forms = digest.forms
        if node is :step(step, _, _) {
          for at, special in sampled { forms[at] = step.apply(special, forms[at]) }
        }

        digests.push_unique(Digest { ..digest, forms })
      }
    }
  }

  @known[id] = copy digests
  digests
}
