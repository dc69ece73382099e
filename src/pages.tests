import ./checking { check }
import ./escaping { html_escape }
import ./verdict { Problem }

fn site(expression: Int) -> Site { Site { script: 0, expression } }

fn Strings.text(edit self, text: Str) -> Id { @literal(text, site(0)) }

fn Strings.escaped(edit self, id: Id) -> Id { @add(:step(html_escape(true), site(2), id)) }

fn Strings.outside(edit self) -> Id { @add(:value(site(1), :untrusted)) }

fn Strings.fill(edit self, before: Id, id: Id) -> Id {
  @add(:concat([before, @blank(site(3), id)]))
}

fn problems(strings: Strings) -> List<Problem> {
  fillings(strings).filter_map(filling => filling.route.problem(filling.positions))
}

test "a filling has its blank, position, source and steps" {
  var strings = Strings.new()
  _ = strings.fill(strings.text(`<a href="`), strings.escaped(strings.outside()))
  expect fillings(strings) == [
    Filling {
      blank: site(3),
      positions: [:link(:double)],
      source: site(1),
      route: Route { holds: specials_except(""), steps: [html_escape(true)], link: :whole },
      step_sites: [site(2)],
    },
  ]
}

test "text without markup isn't a page" {
  var strings = Strings.new()
  _ = strings.fill(strings.text("Subject: "), strings.outside())
  expect fillings(strings).is_empty()
}

test "a fragment is only scanned where it's used" {
  var strings = Strings.new()
  tail = strings.fill(strings.text(""), strings.escaped(strings.outside()))
  fragment = strings.fill(tail, strings.text(`"></a>`))
  _ = strings.fill(strings.text(`<a title="`), fragment)
  expect fillings(strings).map(filling => filling.positions) == [[Position.attribute(:double)]]
}

test "branches are uncertain only if they leave different positions" {
  (other, expected) = each(("<i>", 0), (`<a title="`, 1))
  var strings = Strings.new()
  before = strings.choice([strings.text("<b>"), strings.text(other)])
  _ = strings.fill(before, strings.escaped(strings.outside()))
  expect problems(strings) == List.filled(expected, Problem.branches_differ)
}

test "two hundred branches in a row are scanned once each" {
  var strings = Strings.new()
  var page = strings.text("<p>")
  for _ in 0..200 {
    page = strings.choice([page, strings.fill(page, strings.outside())])
  }

  expect problems(strings) == [:not_escaped]
}

// Each puts the text `t` between tags.
const markups: List<Text> = [
  `f"<h1>{t}</h1>"`,
  `"<h1>" + t + "</h1>"`,
  `"".join(["<h1>", t, "</h1>"])`,
  `'<a title="%s">' % t`,
  `t.replace("\n", "<br>")`,
  `f"<h1>{t}</h1>" if c else t`,
]

// Each sets `page` to something whose tags are escaped, going by the markup `m` or the text `t`.
const escapings: List<Text> = [
  `page = escape(m)`,
  `page = escape(escape(m)).strip()`,
  `page = markupsafe.escape(str(m))`,
  `page = m.replace("&", "&amp;").replace("<", "&lt;")`,
  `page = str(m) + markupsafe.escape(t)`,
  `page = "<h1>" + markupsafe.escape(t) + "</h1>"`,
  `page = markupsafe.Markup("{}").format(str(m))`,
  `page = "".join(escape(piece) for piece in ["<h1>", t, "</h1>"])`,
  `page = escape(markupsafe.Markup(x))`,
  `page = escape(markupsafe.Markup("<hr>"))`,
  `page = jinja2.Template("{{ m }}", autoescape=True).render(m=m)`,
  `page = jinja2.Template("{{ m }}", autoescape=True).render(m="<hr>")`,
  `page = jinja2.Template("{{ m|e }} {{ t }}").render(m=m, t=t)`,
  `page = jinja2.Template("{% filter forceescape %}<h1>{{ t }}{% endfilter %}").render(t=t)`,
]

test "another tag makes no difference to a page whose own tags are escaped" {
  script = """
    import jinja2, markupsafe
    t = {each("x", "escape(x)")}
    m = {each(markups)}
    {each(escapings)}
    """

  (alone, with_tag) = each(
    ("print(page)", "print(page); print('<p>')"),
    ("send(page)", "send(f'\{page}<p>')"),
    ("send([page])", "send([page, '<p>'])"),
  )

  expect check("{script}\n{alone}") == check("{script}\n{with_tag}")
}

test "a constant that's escaped on purpose isn't a page, and nor is markup in a link" {
  expect check(`print(escape("<h1>Hi</h1>")); send(escape("<h1>A &amp; B</h1>"))`) == ""
  expect check(`t = escape(x); send(quote(f"<h1>{t}</h1>"))`) == "t: ok"
}
