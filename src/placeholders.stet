// Splits a template into text and placeholders, in each of Python's three notations.

pub type Notation =
  | braces   // str.format
  | percent  // the % operator
  | dollar   // string.Template

pub data Placeholder {
  name: Text = "",        // a keyword, a position, or nothing for the next position
  path: List<Text> = [],  // the attributes and keys to follow from the argument
  is_repr: Bool = false,
  format: Text = "",
  stars: Int = 0,  // how many arguments come first, for its width and its precision
}

// Returns the format with a 1 for each number that an argument gives. Any would do the same to
// text.
pub fn plain_format(format: Str) -> Text {
  split(format, :braces).map(piece => if piece is :text(text) { copy text } else { "1" }).join("")
}

pub type Piece = text(Text) | placeholder(Placeholder)

// What a format specification makes of a value.
pub type Presentation = whole | truncated | number | date

pub fn presentation(format: Str) -> Presentation {
  last = format.bytes.last() else return :whole
  is_padding = format.get(1) is some('<' | '>' | '^')  // Its first character is what it pads with.
  if format.bytes[..format.size - 1].has('%') and not is_padding { return :date }
  if "bdeEfFgGinouxX%,_".has(last) { return :number }
  if format.cut_last('.').1 is some(precision)
      and precision.trim_suffix("s").parse_digits(10) is not none {
    return :truncated
  }

  :whole
}

// Whatever isn't a well-formed placeholder is kept as text.
pub fn split(template: Str, notation: Notation) -> List<Piece> {
  marks = match notation {
    :braces => ascii_set("\{}")
    :percent => ascii_set("%")
    :dollar => ascii_set("$")
  }

  var pieces = List<Piece>(), text = "", rest = template
  while rest.find_in(marks) is some(at) {
    text.add(rest[..at])
    mark = rest[at..at + 1]
    rest = rest[at + 1..]
    if not rest.starts_with(mark) and read(rest, mark) is some((placeholder, size)) {
      pieces.push(:text(replace(edit text, "")))
      pieces.push(:placeholder(placeholder))
      rest = rest[size..]
    } else {
      text.add(mark)
      rest = rest.trim_prefix(mark)
    }
  }

  pieces.push(:text(text + rest))
  pieces
}

// Reads the placeholder that follows a mark, and returns it with its size.
fn read(text: Str, mark: Str) -> (Placeholder, Int)? {
  match mark {
    "\{" => read_braces(text)
    "%" => read_percent(text)
    "$" => read_dollar(text)
    else => none
  }
}

fn read_braces(text: Str) -> (Placeholder, Int)? {
  size = try closing_brace(text)
  (head, format) = text[..size].cut(':')
  (reference, conversion) = head.cut('!')
  names = reference.replace("]", "").split_in(ascii_set(".[")).map(name => copy name)
  placeholder = Placeholder {
    name: names[0],
    path: names[1..],
    is_repr: conversion == "r" or conversion == "a",
    format: format else "",
  }

  (placeholder, size + 1)
}

fn closing_brace(text: Str) -> Int? {
  var depth = 0
  for at, byte in text.bytes {
    if byte == '}' and depth == 0 { return at }
    if byte == '{' { depth += 1 } else if byte == '}' { depth -= 1 }
  }

  none
}

fn read_percent(text: Str) -> (Placeholder, Int)? {
  start = if text.starts_with("(") { try text.find(')') + 1 } else { 0 }
  end = text.bytes.skip(start, ascii_set("#0123456789- +.*"))
  conversion = try text.get(end)
  if not "diouxXeEfFgGcrsa".has(conversion) { return none }

  is_repr = conversion is 'r' | 'a'
  format = if is_repr { text[start..end] } else { text[start..end + 1] }
  name = if start > 0 { text[1..start - 1] } else { "" }
  (
    Placeholder { name, is_repr, format: format.replace("*", "1"), stars: format.count("*") },
    end + 1,
  )
}

const name_bytes = ascii_set_where(byte => byte.is_letter() or byte.is_digit() or byte == '_')

fn read_dollar(text: Str) -> (Placeholder, Int)? {
  start = if text.starts_with("\{") { 1 } else { 0 }
  end = text.bytes.skip(start, name_bytes)
  if end == start or text[start].is_digit() or (start == 1 and text.get(end) != '}') { return none }
  (Placeholder { name: text[start..end] }, end + start)
}
