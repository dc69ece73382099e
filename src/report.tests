import ./escaping { Step, html_escape, specials_except }
import ./markup { Position }
import ./verdict { Route }

fn site(expression: Int) -> Site { Site { script: 0, expression } }

fn listings() -> List<Listing> {
  excerpts = [(1, "story.title"), (2, "escape(title)"), (3, "title"), (4, "a\tb")]
  [Listing { path: "a.py", excerpts: excerpts.map(((line, text)) => Excerpt { line, text }) }]
}

fn filling(blank: Int, escapes: Int, positions: [Position] = [:text]) -> Filling {
  steps: List<Step> = List.filled(escapes, html_escape(true))
  route = Route { holds: specials_except(""), steps }
  Filling {
    blank: site(blank),
    positions,
    source: site(0),
    route,
    step_sites: List.filled(escapes, site(1)),
  }
}

test "one bad route is enough to report a blank, with each of its steps" {
  fillings = [filling(2, 1), filling(2, 2)]
  expect exit_code(fillings) == 1
  expect text(listings(), fillings, true) == """
    a.py:3: repeated: `title` in text is escaped more than once
      from `story.title` at a.py:1
        then `escape(title)` at a.py:2
        then `escape(title)` at a.py:2
      fix: remove the extra step
    1 blank checked: 0 passed, 1 reported

    """
}

test "passing blanks are listed on request, in order and without control characters" {
  fillings = [filling(3, 1), filling(2, 1), filling(2, 1, [:link(:double)])]
  expect exit_code(fillings) == 0
  expect text(listings(), fillings, false) == "2 blanks checked: 2 passed, 0 reported\n"
  expect text(listings(), fillings, true).lines()[..2]
    == ["a.py:3: ok: `title` in a double-quoted link or text", "a.py:4: ok: `a\u{fffd}b` in text"]
}

test "routes with the same problem share a heading" {
  fillings = [filling(2, 0), Filling { ..filling(2, 0), source: site(1).with_field("name") }]
  expect text(listings(), fillings, false) == """
    a.py:3: missing: `title` in text isn't escaped
      from `story.title` at a.py:1
      from `escape(title)` (field name) at a.py:2
      fix: escape the value once, with html.escape
    1 blank checked: 0 passed, 1 reported

    """
}

fn in_template(filling: Filling) -> Filling {
  Filling { ..filling, blank: Site { ..filling.blank, role: :output } }
}

test "a template's fix names its filters" {
  autoescaped = Filling {
    ..in_template(filling(2, 1, [:link_query(:double)])),
    step_sites: [Site { ..site(2), role: :autoescaping }],
  }

  expect text(listings(), [autoescaped], false).lines()[2..4] == [
    "    then autoescaping at a.py:3",
    "  fix: use the urlencode filter in place of these steps",
  ]
  expect not each(Problem.all).fix_in_template().contains(each("html.", "urllib", "default"))
}

test "scripts come first, and then templates by path" {
  [script] = listings() else panic("there's one")
  all = [
    Listing { ..script, path: "z.py" },
    Listing { ..script, path: "y.py" },
    Listing { ..script, path: "b.html", is_template: true },
    Listing { ..script, path: "a.html", is_template: true },
  ]

  fillings =
    [3, 2, 1, 0].map(at => Filling { ..filling(2, 1), blank: Site { script: at, expression: 2 } })
  expect text(all, fillings, true).lines()[..4].map(line => copy line.cut(':').0)
    == ["z.py", "y.py", "a.html", "b.html"]
}

test "a gap is one uncertain blank, with no route" {
  var graph = strings.Strings.new()
  graph.gaps.add((site(2), :not_found))
  expect text(listings(), pages.fillings(graph), false) == """
    a.py:3: uncertain: `title` is a template that can't be found
      fix: use a constant name that fits one file, and give the command its folder
    1 blank checked: 0 passed, 1 reported

    """
}
