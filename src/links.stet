// Finds the links that are written out in some text.
//
// A link is a stretch with no literal white space or tag in it, whose literal text has `://`, or a
// `?` with a value or an `=` later in the stretch. That may only show after a value, as it does in
// `/tags/{name}?page=2`, so a stretch is read toward each value from both of its ends.
import ./markup { Link, LinkPart, extended_scheme, is_space }

// What a stretch has had so far.
pub data Stretch {
  link: Link = :start,
  scheme: Text = "",     // what has been read of `mailto:`
  separator: Text = "",  // what has been read of `://`
  has_question: Bool = false,
  is_link: Bool = false,
}

// What's still to come in a stretch.
pub data Rest {
  slashes: Int = 0,  // how many it starts with, up to two
  has_value_or_equals: Bool = false,
  is_link: Bool = false,
}

// Returns where the rest starts, if the stretch is a link.
pub fn Stretch.part(self, rest: Rest) -> LinkPart? {
  is_link = @is_link or rest.is_link or (@has_question and rest.has_value_or_equals)
  if is_link { @link.part(@scheme) } else { none }
}

pub fn Stretch.after_value(self) -> Stretch {
  Stretch { ..@after('x'), link: @link.after_value(), is_link: @is_link or @has_question }
}

pub fn Rest.before_value(self) -> Rest { Rest { has_value_or_equals: true, is_link: @is_link } }

// A constant that fills a blank is literal text, and is a value too.
pub fn Stretch.after_text(self, text: [u8], is_value: Bool) -> Stretch {
  spaced = with_plain_gaps(text)
  var stretch = self
  if is_value and @has_question and goes_on(text) { stretch.is_link = true }
  for byte in spaced { stretch = stretch.after(byte) }
  stretch
}

pub fn Rest.before_text(self, text: [u8], is_value: Bool) -> Rest {
  spaced = with_plain_gaps(text)
  var rest = self
  for byte in reverse spaced { rest = rest.before(byte) }
  if is_value and goes_on(text) { rest.has_value_or_equals = true }
  rest
}

// Returns whether the text adds to the stretch that comes before it.
pub fn goes_on(text: [u8]) -> Bool {
  with_plain_gaps(text).first() is some(byte) and not is_space(byte)
}

fn Stretch.after(self, byte: u8) -> Stretch {
  if is_space(byte) { return Stretch {} }
  separator = match (@separator[..], byte) {
    (_, ':') => ":"
    (":", '/') => ":/"
    (":/", '/') => "://"
    else => ""
  }

  Stretch {
    link: @link.after(byte),
    scheme: extended_scheme(@scheme, byte),
    separator,
    has_question: @has_question or byte == '?',
    is_link: @is_link or separator == "://" or (@has_question and byte == '='),
  }
}

fn Rest.before(self, byte: u8) -> Rest {
  if is_space(byte) { return Rest {} }
  Rest {
    slashes: if byte == '/' { min(@slashes + 1, 2) } else { 0 },
    has_value_or_equals: @has_value_or_equals or byte == '=',
    is_link: @is_link or (byte == ':' and @slashes == 2) or (byte == '?' and @has_value_or_equals),
  }
}

// Returns the text with a space for each bracket of a tag, and for each other kind of space. A tag
// may have started in earlier text, so a > straight after a quote is taken to end one.
fn with_plain_gaps(text: [u8]) -> List<u8> {
  var spaced = copy text, is_in_tag = false
  for at, byte in text {
    opens = byte == '<' and text.get(at + 1) is none | some('a'..='z' | 'A'..='Z' | '/' | '!')
    closes = byte == '>' and (is_in_tag or text[..at].last() is some('"' | '\''))
    if opens or closes { spaced[at] = ' ' }
    is_in_tag = opens or (is_in_tag and not closes)
  }

  if not text.is_ascii() {
    for space in Set.of(text.utf8_lossy().char_list().filter(character => character.is_space())) {
      spaced = spaced.replace("{space}", " ")
    }
  }

  spaced.replace("&nbsp;", " ").replace("&#160;", " ")
}
