fn pieces(source: Str, kinds: [Kind], spacing: Spacing = Spacing {}) -> List<Text> {
  (tokens, mistake) = split(source, spacing)
  expect mistake is none
  tokens.filter(token => kinds.has(token.kind)).map(token => copy source[token.start..token.end])
}

fn text_of(source: Str, spacing: Spacing = Spacing {}) -> Text {
  pieces(source, [:text], spacing).join("|")
}

test "code is split into names, numbers, strings and operators" {
  source = `{{ é_1.0.1|f(1.5e-3, 0x1F) ~ "}}\"" ** {'a': {}} }}`
  expect pieces(source, [:name, :number, :string, :operator]).join(" ")
    == `é_1 . 0 . 1 | f ( 1.5e-3 , 0x1F ) ~ "}}\"" ** { 'a' : { } }`
}

test "a comment is dropped, and a raw block is text" {
  expect text_of(`a{# {{ b }} #}c{%raw%}{{ d }}{% if %}{% endraw %}{ e }`)
    == `a|c|{{ d }}{% if %}|{ e }`
}

test "a minus removes the white space beside any tag" {
  tag = each(`{{- x -}}`, `{%- x -%}`, `{#- x -#}`, `{%- raw -%} {%- endraw -%}`)
  expect text_of("a \n\u{a0}{tag}\n\t b") == "a|b"
}

test "the settings remove white space around tags and comments" {
  spacing = Spacing { trim_blocks: true, lstrip_blocks: true }
  tag = each(`{% x %}`, `{# x #}`)
  expect text_of(" {tag}\n {tag}\n\na {tag} \n b", spacing) == "\na | \n b"
  expect text_of(" {tag}\nb") == " |\nb"
  expect text_of(" {each(`{{ x }}`, `{%+ x +%}`, `{#+ x +#}`)}\nb", spacing) == " |\nb"
}

test "one last newline is dropped, unless it's kept" {
  expect text_of("a\n\n") == "a\n"
  expect text_of("a\n\n", Spacing { keep_trailing_newline: true }) == "a\n\n"
}

test "what isn't closed is a mistake where it starts" {
  expect split("ab" + each(`{{ x`, `{% x`, `{# x`, `{% raw %}x`), Spacing {}).1?.at == 2
  expect split(each(`{{ "x }}`, `{{ ? }}`), Spacing {}).1?.at == 3
}

test "tokens are in order, whatever the source" (parts: List<(u8, Text)>, spacing: Spacing) {
  marks = `{{ }} {% %} {# #} - + raw endraw " 1 .`.words().list()
  source = parts.map(((pick, text)) => marks[Int(pick) % marks.size] + text.first_chars(1)).join("")
  var end = 0
  for token in split(source, spacing).0 {
    expect end <= token.start and source.slice(token.start, token.end) is not none
    end = token.end
  }
}
