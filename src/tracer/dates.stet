// Dates, and the text that they make.
part of tracer

// A date has no special characters but those of its format.
fn Tracer.date_text(edit self, format: Str, site: Site) -> Id {
  literal = Literal { text: format.replace("%", ""), site, is_date_format: true }
  @strings.add(:tidied(@strings.add(:literal(literal))))
}

// Whatever is put in a date's format comes out in its text.
fn Tracer.formatted_date(edit self, format: Str, nested: [Value], site: Site) -> Value {
  var parts: List<Value> = [[:text(@date_text(format, site))]]
  for value in nested {
    parts.push(if @constant(value) is some(text) { [:text(@date_text(text, site))] } else { value })
  }

  @union(parts)
}

// Returns whether it's a number or a date that suits every position.
fn Tracer.fits_anywhere(self, thing: Thing) -> Bool {
  is_numeric([thing]) or (thing is :text(id) and @strings.node(id) is :date(_))
}

const numeral_bytes = ascii_set("0123456789+-.,:_T ")

const date_words = """
  January February March April May June July August September October November December
  Monday Tuesday Wednesday Thursday Friday Saturday Sunday AM PM
  """

fn is_numeral(text: Str) -> Bool { text.bytes.all(byte => numeral_bytes.has(byte)) }

fn can_be_in_date(text: Str) -> Bool {
  letters = text.trim_chars(numeral_bytes)
  letters.is_empty() or date_words.words().any(word => word.contains(letters))
}
