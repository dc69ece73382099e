fn shown(template: Str, notation: Notation) -> Text {
  split(template, notation)
    .map(piece => match piece {
      :text(text) => text
      :placeholder(each) =>
        "<{([each.name] + each.path).join("/")}{if each.is_repr { "!" } else { "" }}|{each.format}>"
    })
    .join("")
}

expect shown(`a{}b{0!r}{{é}}{s.by[name]:>{w}}{`, :braces) == `a<|>b<0!|>{é}<s/by/name|>{w}>{`
expect shown(`%s 5%% %(a)-5.2f %r 100%"`, :percent) == `<|s> 5% <a|-5.2f> <!|> 100%"`
expect shown(`$a ${b}c $$ $5 ${`, :dollar) == `<a|> <b|>c $ $5 ${`

expect presentation(each("", "s", ">20", ".>20", "c")) == :whole
expect presentation(each(".40", "<10.5s")) == :truncated
expect presentation(each("d", ".2f", ",", ".0%")) == :number
expect presentation(each("%B %d", "%Y")) == :date

test "any text can be split" (text: Text, notation: Notation) {
  expect not split(text, notation).is_empty()
}
