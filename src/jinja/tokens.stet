// Splits a Jinja template into tokens. Comments, raw blocks and white-space control end here.
import unicode

// The environment's settings for white space.
pub data Spacing {
  trim_blocks: Bool = false,
  lstrip_blocks: Bool = false,
  keep_trailing_newline: Bool = false,
}

pub type Kind =
  | text
  | output_start
  | tag_start
  | end
  | name
  | string
  | number
  | operator
  | end_of_template

pub data Token { kind: Kind, start: Int, end: Int }

pub data Broken { at: Int, message: Text }

type Lexer { source: Str, spacing: Spacing, at: Int = 0, tokens: List<Token> = [] }

// The tokens stop at a mistake, so that the parser can report any that comes earlier.
pub fn split(source: Str, spacing: Spacing) -> (List<Token>, Broken?) {
  kept = if spacing.keep_trailing_newline {
    source
  } else {
    source.trim_suffix("\n").trim_suffix("\r")
  }

  var lexer = Lexer { source: kept, spacing }
  var mistake: Broken? = none
  lexer.read_all() catch broken { mistake = broken }
  lexer.add(:end_of_template, lexer.at)
  (take lexer.tokens, mistake)
}

fn Lexer.read_all(edit self) {
  while @next_opening() is some(opening) { @read_through(opening) }
  @add_text(@source.size)
}

fn Lexer.rest(self) -> Str { @source[@at..] }

fn Lexer.add(edit self, kind: Kind, end: Int) {
  @tokens.push(Token { kind, start: @at, end })
  @at = end
}

fn Lexer.add_text(edit self, end: Int) {
  if end > @at { @add(:text, end) }
}

fn Lexer.next_opening(self) -> Int? {
  for at in @at..@source.size {
    if @source[at] == '{' and @source.get(at + 1) is some('{' | '%' | '#') { return at }
  }

  none
}

fn Lexer.after_space(self, at: Int) -> Int {
  at + unicode.split_prefix_where(@source[at..], character => character.is_space()).0.size
}

fn Lexer.after_opening(self, opening: Int) -> Int {
  if @source.get(opening + 2) is some('-' | '+') { opening + 3 } else { opening + 2 }
}

// Adds the text before a tag, without the white space that the tag removes.
fn Lexer.add_text_before(edit self, opening: Int) {
  space = unicode.split_suffix_where(@source[@at..opening], character => character.is_space()).1
  line_start = opening - (space.cut_last('\n').1 else space).size
  is_alone = line_start == 0 or @source[line_start - 1] == '\n'
  @add_text(match @source.get(opening + 2) {
    some('-') => opening - space.size
    some('+') => opening
    _ if @spacing.lstrip_blocks and is_alone and @source[opening + 1] != '{' => line_start
    else => opening
  })

  @at = opening
}

// Skips the white space that a tag removes, having just passed its end.
fn Lexer.skip_space_after(edit self, closing: Str) {
  if closing.starts_with("-") {
    @at = @after_space(@at)
  } else if @spacing.trim_blocks and closing is "%}" | "#}" {
    @at = @source.size - @rest().trim_prefix("\r").trim_prefix("\n").size
  }
}

fn Lexer.read_through(edit self, opening: Int) {
  @add_text_before(opening)
  inside = @after_opening(opening)
  match @source[opening + 1] {
    '#' => {
      (comment, some(_)) = @source[inside..].cut_text("#}")
        else fail Broken { at: opening, message: "the comment isn't closed" }
      @at = inside + comment.size + 2
      if not comment.ends_with("+") {
        @skip_space_after(if comment.ends_with("-") { "-#}" } else { "#}" })
      }
    }
    '%' if @lone_word(opening, "raw") is some((end, closing)) => {
      @at = if closing == "-%}" { @after_space(end) } else { end }
      @read_raw(opening)
    }
    '%' => {
      @add(:tag_start, inside)
      @read_code(opening, tag_closings)
    }
    else => {
      @add(:output_start, inside)
      @read_code(opening, "}} -}}")
    }
  }
}

const tag_closings = "%} -%} +%}"

// Returns where and how the tag ends, if it has just this word.
fn Lexer.lone_word(self, opening: Int, word: Str) -> (Int, Text)? {
  start = @after_space(@after_opening(opening))
  if @source[opening + 1] != '%' or not @source[start..].starts_with(word) { return none }
  end = @after_space(start + word.size)
  closing = try tag_closings.words().first_where(each => @source[end..].starts_with(each))
  (end + closing.size, closing)
}

fn Lexer.read_raw(edit self, opening: Int) {
  for at in @at..@source.size - 1 {
    if @source[at] != '{' or @source[at + 1] != '%' { continue }
    (end, closing) = @lone_word(at, "endraw") else continue
    @add_text_before(at)
    @at = end
    return @skip_space_after(closing)
  }

  fail Broken { at: opening, message: "the raw block isn't closed" }
}

const operators = "// ** == != >= <= + - / * % ~ [ ] ( ) \{ } > < = . : | , ;"
const name_bytes = ascii_set_where(byte => byte.is_letter() or byte.is_digit() or byte == '_')
const digits = ascii_set("0123456789_")

// A tag doesn't end inside a string or a dictionary.
fn Lexer.read_code(edit self, opening: Int, closings: Str) {
  var depth = 0
  loop {
    @at = @after_space(@at)
    rest = @source[@at..]
    first = rest.get(0) else fail Broken { at: opening, message: "the tag isn't closed" }
    if depth <= 0
        and closings.words().first_where(each => rest.starts_with(each)) is some(closing) {
      @add(:end, @at + closing.size)
      return @skip_space_after(closing)
    }

    name = unicode.split_prefix_where(rest, is_in_name).0
    if first.is_digit() {
      @add(:number, @number_end())
    } else if not name.is_empty() {
      @add(:name, @at + name.size)
    } else if first is '"' | '\'' {
      @add(:string, @string_end())
    } else {
      operator = operators.words().first_where(each => rest.starts_with(each))
        else fail Broken { at: @at, message: "unexpected '{rest.first_chars(1)}'" }
      if first == '{' { depth += 1 } else if first == '}' { depth -= 1 }
      @add(:operator, @at + operator.size)
    }
  }
}

fn is_in_name(character: Char) -> Bool {
  character == '_' or not (character.is_space() or unicode.is_punctuation_or_symbol(character))
}

fn Lexer.number_end(self) -> Int {
  bytes = @source.bytes
  var end = bytes.skip(@at, digits)
  if bytes[@at - 1] == '.' { return end }  // It's an index, as in rows.0.1
  if bytes[@at..end] == "0" and bytes.get(end) is some('x' | 'X' | 'o' | 'O' | 'b' | 'B') {
    return bytes.skip(end, name_bytes)
  }

  for start in ". e e+ e- E E+ E-".words() {
    if bytes[end..].starts_with(start) and bytes.get(end + start.size) is some('0'..='9') {
      end = bytes.skip(end + start.size, digits)
    }
  }

  end
}

fn Lexer.string_end(self) -> Int {
  var at = @at + 1
  while @source.get(at) is some(byte) {
    if byte == @source[@at] { return at + 1 }
    at += if byte == '\\' { 2 } else { 1 }
  }

  fail Broken { at: @at, message: "the string isn't closed" }
}
