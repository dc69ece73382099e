// Every string that the scripts can build, as one graph.
//
// A node never changes and only refers to older ones. Branches share what came before them, so a
// page with n independent branches takes about n nodes, and not 2^n.
import ./escaping { Step }
import ./markup
import ./verdict { Gap, Trust }

// What a site stands for.
pub type Role =
  | script
  | template
  | output        // all that's in a {{ … }}
  | autoescaping  // what Jinja then does to it
  | filter_tag    // only a blank for text that's in no {{ … }}

// Identifies an expression in a script or a template. Reports turn it into a line and a piece of
// source.
pub data Site {
  script: Int,
  expression: Int,
  field: Text = "",  // the part of the expression's value that a template picks out
  role: Role = :script,
}

pub fn Site.with_field(self, name: Str) -> Site {
  Site { ..self, field: if @field.is_empty() { name } else { "{@field}.{name}" } }
}

pub type Id = Int

pub data Literal {
  text: Text,
  site: Site,
  trust: Trust = :untrusted,
  is_date_format: Bool = false,  // so the real text has digits and names that this one lacks
  is_padding: Bool = false,      // so it's never meant as a piece of markup or of a link
  file: Int? = none,             // the listing of the file that it was read from
}

pub type Node =
  | literal(Literal)
  | value(Site, Trust)  // text that comes from outside the scripts
  | number(Site)
  | date(Site)           // a date as it's printed, such as 2027-01-07
  | moment(Site, Trust)  // a date with its time, such as 2027-01-07 09:30:00
  | zoned(Site, Trust)   // a time that may have a zone's offset, such as 09:30+01:00
  | concat(List<Id>)
  | compound(List<Id>)  // pieces that make one value, and not a template
  | choice(List<Id>)
  | blank(Site, Id)  // the place where an expression is put into a larger string
  | step(Step, Site, Id)
  | tidied(Id)        // changed in a way that leaves markup and escaping alone, such as by `strip`
  | inserted(Id, Id)  // a value, and a constant that may turn up inside it
  | unplaced(Id)      // put in a template that isn't in the scripts

pub data Traits {
  has_tag: Bool = false,  // trusted data and an unseen template are taken to have one
  has_escaped_tag: Bool = false,
  has_trusted_part: Bool = false,
  may_have_link: Bool = false,  // a literal in it has a link's scheme or query
  has_value: Bool = false,
  // Some part is escaped, trusted or opaque, so the string can't be taken for plain text.
  is_processed: Bool = false,
  has_entities: Bool = false,  // some part has had HTML escaping
  // Some alternative is a single value, rather than a template with blanks of its own.
  is_bare: Bool = false,
  ways: F64 = 1.0,  // the most alternatives that any one stretch of it has
}

// Returns whether the string is meant as HTML. Escaping all of its tags doesn't change that, unless
// it's a mere constant, which may be an example.
pub fn Traits.is_html(self) -> Bool {
  @has_tag or (@has_escaped_tag and (@has_value or @has_trusted_part))
}

data Entry { node: Node, traits: Traits, is_superseded: Bool = false }

pub type Strings {
  entries: List<Entry> = [],
  outputs: Set<Id> = Set(),
  pub readonly markup_count: Int = 0,  // of the nodes that are markup or have been escaped
  pub gaps: Set<(Site, Gap)> = Set(),
}

pub fn Strings.new() -> Strings { Strings {} }

pub fn Strings.count(self) -> Int { @entries.size }

pub fn Strings.node(self, id: Id) -> read Node { @entries[id].node }

pub fn Strings.traits(self, id: Id) -> Traits { @entries[id].traits }

pub fn Node.children(self) -> List<Id> {
  match self {
    :literal(_) | :value(_, _) | :number(_) | :date(_) | :moment(_, _) | :zoned(_, _) => []
    :concat(ids) | :compound(ids) | :choice(ids) => ids
    :inserted(value, constant) => [value, constant]
    :blank(_, id) | :step(_, _, id) | :tidied(id) | :unplaced(id) => [id]
  }
}

fn Strings.traits_of(self, node: Node) -> Traits {
  inner = node.children().map(id => @traits(id))
  joint = Traits {
    has_tag: inner.any(traits => traits.has_tag),
    has_escaped_tag: inner.any(traits => traits.has_escaped_tag),
    has_trusted_part: inner.any(traits => traits.has_trusted_part),
    may_have_link: inner.any(traits => traits.may_have_link),
    has_value: inner.any(traits => traits.has_value),
    is_processed: inner.any(traits => traits.is_processed),
    has_entities: inner.any(traits => traits.has_entities),
    is_bare: inner.any(traits => traits.is_bare),
    ways: inner.max_by(traits => traits.ways)?.ways else 1.0,
  }

  match node {
    :literal(literal) => Traits {
      has_tag: markup.has_tag(literal.text),
      has_trusted_part: literal.trust is :trusted,
      may_have_link: literal.text.contains("://") or literal.text.has('?'),
      is_processed: literal.trust is :trusted
        or markup.without_entities(literal.text) != literal.text,
      is_bare: not literal.text.is_blank() and not markup.has_tag(literal.text),
    }
    :value(_, trust) => Traits {
      has_tag: trust is :trusted,
      has_escaped_tag: trust is :built_markup,
      has_trusted_part: trust is :trusted,
      has_value: true,
      is_processed: trust is :trusted,
      is_bare: true,
    }
    :number(_) => Traits { is_bare: true }
    :date(_) | :moment(_, _) | :zoned(_, _) => Traits { has_value: true, is_bare: true }
    :concat(ids) => Traits { ..joint, has_tag: joint.has_tag or @spells_tag(ids), is_bare: false }
    :choice(_) => Traits { ..joint, ways: inner.sum(traits => traits.ways) }
    :compound(_) | :tidied(_) => joint
    :blank(_, _) => Traits { ..joint, is_bare: false }
    :step(step, _, _) => Traits {
      ..joint,
      has_tag: joint.has_tag and step.apply(:less_than, :raw) is :raw,
      has_escaped_tag: (joint.has_escaped_tag and step is not :to_percent(_))
        or (joint.has_tag and step.apply(:less_than, :raw) is :entity),
      may_have_link: joint.may_have_link and step is not :to_percent(_),
      is_processed: joint.is_processed or step is :to_entities(_) | :to_percent(_) | :opaque,
      has_entities: joint.has_entities or step is :to_entities(_),
      is_bare: true,
    }
    :inserted(_, _) => Traits { ..joint, is_bare: true }
    :unplaced(_) => Traits { ..joint, has_tag: true, is_bare: true }
  }
}

// Finds a tag whose name is a constant in a blank, as in f"<{name}>".
fn Strings.spells_tag(self, ids: [Id]) -> Bool {
  for at in 1..ids.size {
    if @node(ids[at - 1]) is :literal(before) and before.text.ends_with("<") {
      if @constant_start(ids[at]) is some(name) and markup.has_tag("<{name}") { return true }
    }
  }

  false
}

pub fn Strings.add(edit self, take node: Node) -> Id {
  traits = @traits_of(node)
  if traits.has_tag or traits.is_processed { @markup_count += 1 }
  @entries.push(Entry { node, traits })
  @entries.size - 1
}

pub fn Strings.literal(edit self, text: Str, site: Site) -> Id {
  @add(:literal(Literal { text, site }))
}

pub fn Strings.choice(edit self, ids: [Id]) -> Id {
  different = Set.of(ids).keys()
  if different is [only] { only } else { @add(:choice(different)) }
}

// A literal that's written in place is a part of the template, and not a blank.
pub fn Strings.blank(edit self, site: Site, id: Id) -> Id {
  if @node(id) is :literal(literal) and literal.site == site { return id }
  if @traits(id).is_bare { @add(:blank(site, id)) } else { id }
}

// Returns a node like this one, but with other children.
pub fn Strings.with_children(edit self, id: Id, children: [Id]) -> Id {
  if children == @node(id).children() { return id }
  match copy @node(id) {
    :concat(_) => @add(:concat(children))
    :compound(_) => @add(:compound(children))
    :choice(_) => @choice(children)
    :blank(site, _) => @blank(site, children[0])
    :step(step, site, _) => @add(:step(step, site, children[0]))
    :tidied(_) => @add(:tidied(children[0]))
    :inserted(_, _) => @add(:inserted(children[0], children[1]))
    :unplaced(_) => @add(:unplaced(children[0]))
    :literal(_) | :value(_, _) | :number(_) | :date(_) | :moment(_, _) | :zoned(_, _) =>
      panic("this node has no children")
  }
}

// Records that a changed copy of a string takes its place, so that it isn't a page in itself.
pub fn Strings.supersede(edit self, id: Id) { @entries[id].is_superseded = true }

// Returns the string's text, if there's only one that it can be.
pub fn Strings.constant(self, id: Id) -> Text? {
  if @traits(id).has_value { return none }
  match @node(id) {
    :literal(literal) => literal.text
    :blank(_, inner) => @constant(inner)
    :concat(ids) => {
      var text = ""
      for piece in ids { text.add(try @constant(piece)) }
      text
    }
    else => none
  }
}

// Returns the string's text, or else that of its first piece, if there's only one that it can be.
fn Strings.constant_start(self, id: Id) -> Text? {
  if @constant(id) is some(text) { return text }
  :concat(pieces) = @node(id) else return none
  @constant_start(try pieces.first())
}

// Records that some markup leaves the scripts, so that it's checked as a whole page.
pub fn Strings.output(edit self, id: Id) { @outputs.add(id) }

// Returns the markup that leaves the scripts, and all other markup that isn't a part of something
// larger. So a page is checked even if it's sent in a way that isn't recognized.
pub fn Strings.pages(self) -> List<Id> {
  var is_covered = List.filled(@entries.size, false), pages = List<Id>()
  for id, entry in reverse @entries {
    if entry.is_superseded { is_covered[id] = true }
    is_template = entry.node is :concat(_) and entry.traits.is_html()
    is_page = @outputs.has(id) or (is_template and not is_covered[id])
    if is_page { pages.push(id) }
    if is_page or is_covered[id] {
      for child in entry.node.children() { is_covered[child] = true }
    }
  }

  pages.reversed()
}
