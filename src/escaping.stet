// What escaping steps do to the characters that matter in markup and in links.
//
// Each character is followed separately. That's how a chain of `replace` calls is recognized as
// one complete escape, or as a double one if it does the ampersand last.
import ./markup { LinkPart, Quote, State }

pub table Special | byte: u8 | references: Str {
  ampersand       | '&'      | "&amp; &#38; &#038; &#x26;"
  less_than       | '<'      | "&lt; &#60; &#060; &#x3c;"
  greater_than    | '>'      | "&gt; &#62; &#062; &#x3e;"
  double_quote    | '"'      | "&quot; &#34; &#034; &#x22;"
  single_quote    | '\''     | "&apos; &#39; &#039; &#x27;"
  space           | ' '      | "&nbsp; &#32; &#160; &#x20;"
  colon           | ':'      | "&colon; &#58; &#x3a;"
  slash           | '/'      | "&sol; &#47; &#x2f;"
  question        | '?'      | "&quest; &#63; &#x3f;"
  hash            | '#'      | "&num; &#35; &#x23;"
  percent_sign    | '%'      | "&percnt; &#37; &#x25;"
  semicolon       | ';'      | "&semi; &#59; &#x3b;"
  plus_sign       | '+'      | "&plus; &#43; &#x2b;"
  equals_sign     | '='      | "&equals; &#61; &#x3d;"
}

pub fn specials_in(text: Str) -> List<Special> {
  Special.all.filter(special => text.bytes.has(special.byte))
}

pub fn specials_except(safe: Str) -> List<Special> {
  Special.all.filter(special => not safe.bytes.has(special.byte))
}

// What a special character has become.
pub type Form =
  | raw
  | entity   // &amp;
  | percent  // %26
  | plus     // + for a space, which only a query understands
  | removed
  | twice    // &amp;amp; or %2526
  | mixed    // %26amp%3B
  | damaged  // &am
  | unknown
  | untraced

pub data Encoding {
  specials: List<Special>,
  space_is_plus: Bool = false,
  // Where the value is, if this encodes a link to go inside another. It's rightly encoded again.
  inner_link: LinkPart? = none,
}

pub type Step =
  | to_entities(List<Special>)
  | from_entities(List<Special>)
  | to_percent(Encoding)
  | from_percent(List<Special>)
  | respell_space(from: Form, to: Form)  // by hand, as from + to %20
  | remove(Special)
  | cut        // may keep just a part of an entity
  | opaque     // code that can't be followed
  | abandoned  // code with too many routes to follow

pub fn html_escape(quotes: Bool) -> Step {
  if quotes {
    :to_entities([:ampersand, :less_than, :greater_than, :double_quote, :single_quote])
  } else {
    :to_entities([:ampersand, :less_than, :greater_than])
  }
}

// Returns whether the list has a character that entities are spelled with.
fn touches_entities(specials: [Special]) -> Bool {
  specials.has(:ampersand) or specials.has(:semicolon) or specials.has(:hash)
}

fn Encoding.apply(self, special: Special, form: Form) -> Form {
  match form {
    :raw if special is :space and @space_is_plus => :plus
    :raw if @specials.has(special) => :percent
    :entity if touches_entities(@specials) => :mixed
    :percent if @specials.has(:percent_sign) => @encoded_again()
    :plus if @specials.has(:plus_sign) => @encoded_again()
    else => form
  }
}

fn Encoding.encoded_again(self) -> Form {
  if @inner_link is none { :twice } else { :percent }
}

pub fn Step.apply(self, special: Special, form: Form) -> Form {
  match self {
    :to_entities(specials) => match form {
      :raw if specials.has(special) => :entity
      :entity if touches_entities(specials) => :twice
      // No form stands for an encoding that's spelled with an entity, as in &#37;20.
      :percent if specials.has(:percent_sign) => :unknown
      :plus if specials.has(:plus_sign) => :unknown
      else => form
    }
    :from_entities(specials) => match form {
      // The value may have held an entity of its own, which brings a removed character back.
      :entity | :removed if specials.has(special) => :raw
      :twice if specials.has(:ampersand) => :unknown
      else => form
    }
    :to_percent(encoding) => encoding.apply(special, form)
    :from_percent(specials) => match form {
      _ if not specials.has(special) => form
      :percent | :removed => :raw
      // The value may have held a %3C, which is now a bare < among the entities.
      :entity => :damaged
      :plus | :twice | :mixed => :unknown
      else => form
    }
    :respell_space(from, to) => match form {
      _ if special is not :space => form
      _ if form == from => to
      :percent if to is :raw => :damaged  // A plus that the encoding kept is now a bare space.
      else => form
    }
    :remove(removed) => match form {
      :raw if special == removed => :removed
      :entity if touches_entities([removed]) => :damaged
      :percent if removed is :percent_sign => :damaged
      else => form
    }
    :cut => if form is :entity | :percent { :damaged } else { form }
    :opaque => :unknown
    :abandoned => :untraced
  }
}

pub fn form_after(steps: [Step], special: Special) -> Form {
  var form = Form.raw
  for step in steps { form = step.apply(special, form) }
  form
}

// Returns a literal with a letter for each character that the steps have changed.
pub fn shown(text: Str, steps: [Step]) -> List<u8> {
  var bytes = copy text.bytes
  for special in specials_in(text) {
    if form_after(steps, special) is not :raw { bytes = bytes.replace([special.byte], "x") }
  }

  bytes
}

// Returns a literal as the markup's scanner should read it.
pub fn shown_in_markup(text: Str, steps: [Step]) -> List<u8> {
  var bytes = copy text.bytes
  if steps.is_empty() { return bytes }
  for special in specials_in(text) {
    bytes = bytes.replace([special.byte], stand_in(special, steps))
  }

  bytes
}

// A character that the steps have changed is read as a letter. But an attribute's entities are
// decoded before its link is read, so HTML escaping doesn't hide the ones that divide a link.
fn stand_in(special: Special, steps: [Step]) -> List<u8> {
  if form_after(steps, special) is :raw { return [special.byte] }
  divides_link = special is :colon | :question | :ampersand | :hash
    and form_after(steps.filter(step => step is not :to_entities(_)), special) is :raw
  if not divides_link { return ['x'] }

  // The letter keeps an escaped & from starting an entity with a # that follows it.
  if special is :ampersand { ['&', 'x'] } else { [special.byte] }
}

// A whole link's ? or & leads into its query, whatever HTML escaping it has had.
pub proof fn separator_leads_into_query(
  start: State,
  quote: Quote,
  separator: Special,
  steps: List<Step>,
) {
  require start.position() == :link(quote) and separator.byte is '?' | '&'
  require steps.all(step => step is :to_entities(_))
  claim start.after_value().after_text(stand_in(separator, steps)).position() == :link_query(quote)
}

// `html.unescape` doesn't need an entity's semicolon, so it reads &amp%3B as &%3B. No one
// character's form shows that.
pub fn misreads_entities(steps: [Step]) -> Bool {
  for at, step in steps {
    if step is :from_entities(specials)
        and specials.has(:semicolon)
        and form_after(steps[..at], :ampersand) is :raw
        and form_after(steps[..at], :semicolon) is :percent {
      return true
    }
  }

  false
}

// Returns what `value.replace(from, to)` does to the value's special characters, if anything.
pub fn replacement_step(from: Str, to: Str) -> Step? {
  match (from, to) {
    ("%20", "+") => return :respell_space(:percent, :plus)
    ("+", "%20") => return :respell_space(:plus, :percent)
    ("+", " ") => return :respell_space(:plus, :raw)
    else => {}
  }

  for special in Special.all {
    character = "{Char(special.byte)}"
    if from == character {
      if is_reference(special, to) { return :to_entities([special]) }
      if is_percent_code(special, to) { return :to_percent(Encoding { specials: [special] }) }

      if special is :space and to == "+" {
        return :to_percent(Encoding { specials: [special], space_is_plus: true })
      }

      if not to.contains(character) { return :remove(special) }
    }

    if to == character and is_reference(special, from) { return :from_entities([special]) }
    if to == character and is_percent_code(special, from) { return :from_percent([special]) }
  }

  if can_split_entity(from) { :cut } else { none }
}

fn is_reference(special: Special, text: Str) -> Bool {
  special.references.words().any(reference => reference.equals_no_case_ascii(text))
}

fn is_percent_code(special: Special, text: Str) -> Bool {
  text.equals_no_case_ascii("%{Int(special.byte).hex(2)}")
}

// Returns whether the text is a part of one of the entities that escaping functions write.
pub fn can_split_entity(text: Str) -> Bool {
  not text.is_empty() and "&amp; &lt; &gt; &quot; &#x27; &#39; &#34;".words()
    .any(entity => { entity != text and entity.contains(text) })
}
