fn body_of(source: Str) -> List<Statement> { parse(source, Spacing {}).body }

test "each of Jinja's tags is read" {
  expect body_of(`{% if a %}1{% elif b %}{% else %}3{% endif %}`)
    is [:branch([_, _], [:text(_, "3")])]
  expect body_of(`{% set a, b = c %}{% set n.d | e | trim %}{% endset %}`)
    is [:assign(_, _), :assign(_, _)]
  expect body_of(`{% with a = 1, b = 2 %}{{ a }}{% endwith %}`)
    is [:with_block([_, _], [:output(_)])]
  expect body_of(`{% include a ignore missing without context %}`) is [:include(_, false)]
  expect body_of(`{% extends a %}{% block b scoped %}{% endblock b %}`)
    is [:extends(_), :block(_, "b", true)]
  expect body_of(`{% from a import b, c as d with context %}{% import a as m %}`).size == 4
  expect body_of(`{% call(a, b=1) m() %}{% endcall %}{% filter e %}{% endfilter %}`)
    is [:call_block(_), :filter_block(_)]
  expect parse(`{% for a, (b, c) in d if e recursive %}{% else %}x{% endfor %}`, Spacing {}).loops
    is [Loop { condition: some(_), body: [], otherwise: [_], .. }]
}

test "an extension's tag is skipped with its body" {
  tag = each(
    `{% do a.b() %}`,
    `{% trans %}{{ a }}{% pluralize %}{% endtrans %}`,
    `{% c %}{% c %}{% endc %}{% else %}{% endc %}`,
  )
  expect body_of(tag + `{{ a }}`) is [:unfollowed(_), :output(_)]
}

test "broken syntax is refused at its line" {
  source = "<p>\n"
    + each(
      `{% if a %}`,
      `{% endif %}`,
      `{% else %}`,
      `{% for a in b %}{% endif %}`,
      `{% for a %}{% endfor %}`,
      `{% set 1 = a %}`,
      `{% block a %}{% block a %}{% endblock %}{% endblock %}`,
      `{% block a %}{% endblock b %}`,
      `{% macro m %}{% endmacro %}`,
      `{% call m %}{% endcall %}`,
      `{% %}`,
      `{{ a }`,
      `{# a`,
    )
    + "\n<p>'"

  _ = parse(source, Spacing {}) catch broken {
    expect source[..broken.at].count("\n") == 1
    return
  }

  panic("it was accepted")
}

test "no order of tokens makes the parser panic" (picks: List<u8>) {
  words = `%}{% %}{{ }}{% if for in set with block macro call from import as filter endif endfor else a 1 "\\" ( ) [ ] , . | = - is not`.words()
    .list()
  source = `{% ` + picks.map(pick => words[Int(pick) % words.size]).join(" ") + ` %}`
  _ = parse(source, Spacing {}) catch broken { expect broken.at <= source.size }
}
