// Scans literal HTML, a piece at a time, to find the position of the blanks between the pieces.
//
// This follows the HTML standard's tokenizer, but can stop anywhere and keeps only what decides a
// position. States are plain values, so branches that end up in the same one can be merged.

pub type Quote = double | single

pub type Position =
  | text
  | comment
  | attribute(Quote)
  | link(Quote)  // at the start of a link, so that the blank is the whole address
  | link_path(Quote)
  | link_query(Quote)
  | link_fragment(Quote)  // after the #
  | unquoted_attribute
  | tag
  | code            // in a script or style element, where entities aren't decoded
  | code_attribute  // in an event handler or a srcdoc, which are decoded and then run

pub fn Position.describe(self) -> Text {
  match self {
    :text => "text"
    :comment => "a comment"
    :attribute(quote) => "a {quote.name}-quoted attribute"
    :link(quote) => "a {quote.name}-quoted link"
    :link_path(quote) => "the path of a {quote.name}-quoted link"
    :link_query(quote) => "the query of a {quote.name}-quoted link"
    :link_fragment(quote) => "the fragment of a {quote.name}-quoted link"
    :unquoted_attribute => "an unquoted attribute"
    :tag => "a tag"
    :code => "a script or style element"
    :code_attribute => "an attribute that holds code"
  }
}

pub fn Position.is_link_part(self) -> Bool {
  self is :link_path(_) | :link_query(_) | :link_fragment(_)
}

// Where a value is in a link. A `mailto:` link's query doesn't read a plus as a space.
pub type LinkPart = whole | path | query | mail_query | fragment

// The elements whose content runs to their end tag, whatever else is in it.
pub type Element = ordinary | script | style | title | textarea

// How far a link has got.
pub type Link =
  | start
  | unseen  // after a whole link's value, which may have a query
  | path
  | query
  | query_ampersand  // where a # starts an entity, as in ?a=1&#38;b=2
  | query_equals     // where a value starts
  | fragment

// A srcset lists images, each of which is a link and then a size, as in `a.png 1x, b.png 2x`.
pub type Attribute =
  | plain
  | link(Link, scheme: Text)  // what has been read of `mailto:`
  | image(Link, ends_in_comma: Bool)
  | image_size
  | code

pub type State =
  | text
  | tag_open
  | end_tag_open
  | tag_name(Text)
  | in_tag(Element)
  | attribute_name(Element, Text)
  | after_attribute_name(Element, Attribute)
  | before_value(Element, Attribute)
  | quoted_value(Element, Attribute, Quote)
  | unquoted_value(Element)
  | markup_open(Text)  // what has been read of `--[if` or `---` after `<!`
  | comment(Text)      // what has been read of `-->` or `--!>`
  | declaration
  | raw_text(Element, Text)  // what has been read of the end tag

const link_attributes = "href src srcset action formaction background poster cite data xlink:href"

const special_attributes: Text = "{link_attributes} srcdoc on"

// Outlook reads the inside of <!--[if mso]> … <![endif]--> as markup, so it's scanned as markup.
const conditional_comment = "--[if"

fn element_named(name: Str) -> Element { Element.from_name(name) else :ordinary }

fn attribute_named(name: Str) -> Attribute {
  if name == "srcset" { return next_image }
  if link_attributes.words().has(name) { return :link(:start, "") }
  if name == "on" or name == "srcdoc" { :code } else { :plain }
}

fn content_of(element: Element) -> State {
  if element is :ordinary { :text } else { :raw_text(element, "") }
}

pub fn is_space(byte: u8) -> Bool { byte is ' ' | '\t' | '\n' | '\r' | 12 }

fn extended(name: Str, byte: u8) -> Text { "{name}{Char(byte.lower_ascii())}" }

// Names that can no longer become one of the `special` ones are all alike. That keeps states few.
fn extended_name(name: Str, byte: u8, special: Str) -> Text {
  longer = extended(name, byte)
  if special.words().any(each => each.starts_with(longer)) { longer } else { "x" }
}

fn extended_attribute(name: Str, byte: u8) -> Text {
  if name == "on" { name } else { extended_name(name, byte, special_attributes) }
}

fn extended_tag(name: Str, byte: u8) -> Text {
  extended_name(name, byte, "script style title textarea")
}

const mail_scheme = "mailto:"

pub fn extended_scheme(scheme: Str, byte: u8) -> Text {
  if scheme == mail_scheme { scheme } else { extended_name(scheme, byte, mail_scheme) }
}

pub fn Link.after(self, byte: u8) -> Link {
  match self {
    :start if is_space(byte) => self
    // A fragment can have a query of its own, as in #/search?q=
    _ if byte == '?' => :query
    :query_ampersand if byte == '#' => :query
    _ if byte == '#' => :fragment
    :unseen if byte == '&' => :query_ampersand
    :start | :unseen | :path => :path
    :query | :query_ampersand | :query_equals => match byte {
      '&' => :query_ampersand
      '=' => :query_equals
      else => :query
    }
    :fragment => self
  }
}

pub fn Link.after_value(self) -> Link {
  if self is :start | :unseen { :unseen } else { @after('x') }
}

fn Link.position(self, quote: Quote) -> Position {
  match self {
    :start => :link(quote)
    :unseen | :path => :link_path(quote)
    :query | :query_ampersand | :query_equals => :link_query(quote)
    :fragment => :link_fragment(quote)
  }
}

pub fn Link.part(self, scheme: Str) -> LinkPart {
  match self {
    :start => :whole
    :unseen | :path => :path
    :query | :query_ampersand | :query_equals => if scheme == mail_scheme {
      :mail_query
    } else {
      :query
    }
    :fragment => :fragment
  }
}

const next_image: Attribute = :image(:start, false)

fn Attribute.after(self, byte: u8) -> Attribute {
  match self {
    :plain | :code => self
    :link(:start, _) if is_space(byte) => self
    :link(link, scheme) => :link(link.after(byte), extended_scheme(scheme, byte))
    :image(:start, _) if is_space(byte) or byte == ',' => self
    :image(_, ends_in_comma) if is_space(byte) => if ends_in_comma {
      next_image
    } else {
      :image_size
    }
    :image(link, _) => :image(link.after(byte), byte == ',')
    :image_size => if byte == ',' { next_image } else { self }
  }
}

fn after_in_tag(element: Element, byte: u8) -> State {
  if byte == '>' { return content_of(element) }
  if is_space(byte) or byte == '/' { return :in_tag(element) }
  :attribute_name(element, extended_attribute("", byte))
}

fn after_attribute_name(element: Element, attribute: Attribute, byte: u8) -> State {
  if byte == '=' { return :before_value(element, attribute) }
  if is_space(byte) { return :after_attribute_name(element, attribute) }
  after_in_tag(element, byte)
}

fn after_markup_open(seen: Str, byte: u8) -> State {
  longer = extended(seen, byte)
  if longer == conditional_comment { return :declaration }
  if conditional_comment.starts_with(longer) or longer == "---" { return :markup_open(longer) }
  if not seen.starts_with("--") {
    return if byte == '>' { :text } else { :declaration }
  }

  after_comment(if seen is "--" | "---" and byte != '!' { "--" } else { "" }, byte)
}

fn after_comment(seen: Str, byte: u8) -> State {
  match byte {
    '>' if seen.starts_with("--") => :text
    '-' => :comment(if seen == "-" or seen == "--" { "--" } else { "-" })
    '!' if seen == "--" => :comment("--!")
    else => :comment("")
  }
}

fn after_raw_text(element: Element, seen: Str, byte: u8) -> State {
  end_tag = "</{element.name}"
  if seen == end_tag and (is_space(byte) or byte is '/' | '>') {
    return after_in_tag(:ordinary, byte)
  }

  longer = extended(seen, byte)
  if end_tag.starts_with(longer) { return :raw_text(element, longer) }
  :raw_text(element, if byte == '<' { "<" } else { "" })
}

fn State.after(self, byte: u8) -> State {
  ends_name = is_space(byte) or byte is '/' | '>'
  match self {
    :text => if byte == '<' { :tag_open } else { :text }
    :tag_open => match byte {
      'a'..='z' | 'A'..='Z' => :tag_name(extended_tag("", byte))
      '/' => :end_tag_open
      '!' => :markup_open("")
      '?' => :declaration
      '<' => :tag_open
      else => :text
    }
    :end_tag_open if byte.is_letter() => :tag_name("x")
    :end_tag_open | :declaration => if byte == '>' { :text } else { :declaration }
    :tag_name(name) if ends_name => after_in_tag(element_named(name), byte)
    :tag_name(name) => :tag_name(extended_tag(name, byte))
    :in_tag(element) => after_in_tag(element, byte)
    :attribute_name(element, name) if ends_name or byte == '=' =>
      after_attribute_name(element, attribute_named(name), byte)
    :attribute_name(element, name) => :attribute_name(element, extended_attribute(name, byte))
    :after_attribute_name(element, attribute) => after_attribute_name(element, attribute, byte)
    :before_value(element, attribute) => match byte {
      '"' => :quoted_value(element, attribute, :double)
      '\'' => :quoted_value(element, attribute, :single)
      '>' => content_of(element)
      else => if is_space(byte) { self } else { :unquoted_value(element) }
    }
    :quoted_value(element, _, :double) if byte == '"' => :in_tag(element)
    :quoted_value(element, _, :single) if byte == '\'' => :in_tag(element)
    :quoted_value(element, attribute, quote) => :quoted_value(element, attribute.after(byte), quote)
    :unquoted_value(element) if is_space(byte) or byte == '>' => after_in_tag(element, byte)
    :unquoted_value(_) => self
    :markup_open(seen) => after_markup_open(seen, byte)
    :comment(seen) => after_comment(seen, byte)
    :raw_text(element, seen) => after_raw_text(element, seen, byte)
  }
}

pub fn State.after_text(self, text: [u8]) -> State {
  var state = self
  for byte in text { state = state.after(byte) }
  state
}

// A value is taken to leave the markup as a word would. Whether it does is judged separately.
pub fn State.after_value(self) -> State {
  match self {
    :quoted_value(element, :link(:start | :unseen, _), quote) =>
      :quoted_value(element, :link(:unseen, "x"), quote)
    :quoted_value(element, :image(:start | :unseen, _), quote) =>
      :quoted_value(element, :image(:unseen, false), quote)
    else => @after('x')
  }
}

pub fn State.starts_query_value(self) -> Bool {
  self is :quoted_value(_, :link(:query_equals, _) | :image(:query_equals, _), _)
}

pub fn State.ends_whole_link(self) -> Bool {
  self is :quoted_value(_, :link(:unseen, _) | :image(:unseen, _), _)
}

pub fn State.is_in_image(self) -> Bool { self is :quoted_value(_, :image(_, _), _) }

pub fn State.link_part(self) -> LinkPart? {
  match self {
    :quoted_value(_, :link(link, scheme), _) => link.part(scheme)
    :quoted_value(_, :image(link, _), _) => link.part("")
    else => none
  }
}

pub fn State.position(self) -> Position {
  match self {
    :text | :raw_text(:title | :textarea, "") => :text
    :raw_text(:script | :style, _) => :code
    :markup_open(seen) if seen.starts_with("--") => :comment
    :comment(_) => :comment
    :before_value(_, _) | :unquoted_value(_) => :unquoted_attribute
    :quoted_value(_, attribute, quote) => match attribute {
      :plain | :image_size => :attribute(quote)
      :link(link, _) | :image(link, _) => link.position(quote)
      :code => :code_attribute
    }
    :tag_open | :end_tag_open | :tag_name(_) | :in_tag(_) | :attribute_name(_, _) => :tag
    :after_attribute_name(_, _) | :markup_open(_) | :declaration | :raw_text(_, _) => :tag
  }
}

const element_names = """
  a abbr address area article aside audio b base big blockquote body br button caption center cite
  code col dd del details div dl dt em embed figcaption figure font footer form h h1 h2 h3 h4 h5 h6
  head header hr html i iframe img input ins label li link main mark meta nav object ol option p
  picture pre q s script section select small source span strong style sub summary sup table tbody
  td textarea tfoot th thead time title tr u ul video
  """

const name_bytes = ascii_set_where(byte => byte.is_letter() or byte.is_digit() or byte is '-' | ':')

// Tells HTML from other text with angle brackets, such as `Ann <ann@example.com>` or `<file>`.
pub fn has_tag(text: Str) -> Bool {
  for at, byte in text.bytes {
    if byte != '<' { continue }
    rest = text.bytes[at + 1..]
    if rest.starts_with("/") or rest.starts_with("!") { return true }

    size = rest.skip(0, name_bytes)
    next = rest.get(size) else ' '
    if not (is_space(next) or next is '/' | '>' | '{' | '%' | '$') { continue }
    if element_names.words().any(name => name.bytes.equals_no_case_ascii(rest[..size])) {
      return true
    }

    if size > 0 and has_quoted_value(rest[size..].cut('>').0) { return true }
  }

  false
}

fn has_quoted_value(attributes: [u8]) -> Bool {
  var state = State.in_tag(:ordinary)
  for byte in attributes {
    state = state.after(byte)
    if state is :quoted_value(_, _, _) { return true }
  }

  false
}

const entity_bytes = ascii_set_where(byte => byte.is_letter() or byte.is_digit() or byte == '#')

// Returns the text with each entity, such as &amp; or &#39;, left out.
pub fn without_entities(text: Str) -> Text {
  var plain = ""
  for index, piece in text.split('&') {
    size = piece.bytes.skip(0, entity_bytes)
    if index > 0 and size > 0 and piece.get(size) == ';' {
      plain.add(piece[size + 1..])
    } else {
      plain.add(if index > 0 { "&{piece}" } else { piece })
    }
  }

  plain
}
