// Dates, and the text that they make.
part of tracer

// A date has no special characters but those of its format.
fn Tracer.date_text(edit self, format: Str, site: Site) -> Id {
  @strings.add(:tidied(@strings.literal(format.replace("%", ""), site)))
}
