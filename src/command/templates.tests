// Following values through Jinja's templates.
import server/scenarios { CommandResult }
import ./running { run }

test "a template in a script is reported at its lines there" with scenarios {
  files = [
    (
      "issue.py",
      `
        from jinja2 import Template

        CARD = Template("""<h2>{{ title|e }}</h2>
        {# <p>{{ title }}</p> #}{% raw %}<p>{{ title }}</p>{% endraw %}
        <img alt="{{ title }}">
        <a href="/topics/{{- topic -}}">More</a>""")


        def card(title, topic):
            return CARD.render({"title": title, "topic": topic})

        `,
    ),
  ]

  expect run(files, "issue.py") == CommandResult {
    exit_code: 1,
    stdout: """
      issue.py:5: missing: `title` in a double-quoted attribute isn't escaped
        from `title` at issue.py:9
        fix: escape the value once, with the e filter
      issue.py:6: missing: `topic` in the path of a double-quoted link isn't percent-encoded
        from `topic` at issue.py:9
        fix: encode the value once, with the urlencode filter
      3 blanks checked: 1 passed, 2 reported

      """,
  }
}

test "a value is followed from a script into the template that it loads" with scenarios {
  files = [
    (
      "news/issue.py",
      `
        from html import escape
        from pathlib import Path
        from jinja2 import Environment, FileSystemLoader, select_autoescape

        folder = Path(__file__).parent / "templates"
        env = Environment(loader=FileSystemLoader(folder), autoescape=select_autoescape())


        def build(feed):
            stories = [{"title": escape(s["title"]), "tag": s["tag"]} for s in feed]
            return env.get_template("issue.html").render(stories=stories)

        `,
    ),
    (
      "news/templates/issue.html",
      `
        {% for story in stories %}
        <h2>{{ loop.index }}. {{ story.title }}</h2>
        <a href="/search?q={{ story.tag }}">More</a>
        <a href="/search?q={{ story.tag|urlencode }}">{{ story.tag }}</a>
        {% endfor %}

        `,
    ),
    (
      "news/sent/issue.html",
      `
        <h2>Last week {{</h2>

        `,
    ),
  ]

  expect run(files, "news") == CommandResult {
    exit_code: 1,
    stdout: """
      news/templates/issue.html:2: repeated: `story.title` in text is escaped more than once
        from `s["title"]` at news/issue.py:10
          then `escape(s["title"])` at news/issue.py:10
          then autoescaping at news/templates/issue.html:2
        fix: remove the extra step
      news/templates/issue.html:3: unsuitable: `story.tag` in the query of a double-quoted link isn't encoded as a part of a link
        from `s["tag"]` at news/issue.py:10
          then autoescaping at news/templates/issue.html:3
        fix: use the urlencode filter in place of these steps
      5 blanks checked: 3 passed, 2 reported

      """,
  }
}

test "autoescaping goes by a template's name, unless its tag says otherwise" with scenarios {
  files = [
    (
      "issue.py",
      `
        from jinja2 import Environment, FileSystemLoader, select_autoescape

        env = Environment(loader=FileSystemLoader("templates"), autoescape=select_autoescape())


        def rich(title, intro):
            return env.get_template("issue.html.j2").render(title=title, intro=intro)


        def plain(title):
            return env.get_template("issue.txt").render(title=title)

        `,
    ),
    (
      "templates/issue.html.j2",
      `
        <h1>{{ title }}</h1>
        {% autoescape true %}
        <h2>{{ title }}</h2>
        <img alt="{{ intro|safe }}">
        {% endautoescape %}

        `,
    ),
    (
      "templates/issue.txt",
      `
        This week: {{ title }}

        `,
    ),
  ]

  expect run(files, "issue.py templates") == CommandResult {
    exit_code: 1,
    stdout: """
      templates/issue.html.j2:1: missing: `title` in text isn't escaped
        from `title` at issue.py:6
        fix: escape the value once, with the e filter
      templates/issue.html.j2:4: unsuitable: `intro|safe` in a double-quoted attribute is trusted markup, whose quotes can end the attribute
        from `intro|safe` at templates/issue.html.j2:4
        fix: move the markup out of the attribute
      3 blanks checked: 1 passed, 2 reported

      """,
  }
}

test "blanks are listed across the templates that make up a page" with scenarios {
  files = [
    (
      "issue.py",
      `
        from markupsafe import Markup
        from jinja2 import Environment, FileSystemLoader

        env = Environment(loader=FileSystemLoader("templates"), autoescape=True)


        def build(title, link, address, intro, body: Markup):
            page = env.get_template("issue.html")
            return page.render(title=title, link=link, address=address, intro=intro, body=body)

        `,
    ),
    (
      "templates/base.html",
      `
        <img alt="{% block logo %}News{% endblock %}">
        <div>{% block content %}{% endblock %}</div>
        {% include "parts/footer.html" %}

        `,
    ),
    (
      "templates/issue.html",
      `
        {% extends "base.html" %}
        {% from "macros.html" import button %}
        {% block logo %}{{ title|e }}{% endblock %}
        {% block content %}
        {{ intro|safe }}
        {{ body }}
        {{ button(link, title) }}
        {% endblock %}

        `,
    ),
    (
      "templates/macros.html",
      `
        {% macro button(url, label) %}
        <a href="{{ url }}">
        {{ label }}</a>
        {% endmacro %}

        `,
    ),
    (
      "templates/parts/footer.html",
      `
        <p>Copy https://example.com/leave?who={{ address|urlencode }} to leave.</p>

        `,
    ),
  ]

  expect run(files, "--all issue.py templates") == CommandResult {
    stdout: """
      templates/issue.html:3: ok: `title|e` in a double-quoted attribute
      templates/issue.html:5: ok: `intro|safe` in text
      templates/issue.html:6: ok: `body` in text
      templates/macros.html:2: ok: `url` in a double-quoted link
      templates/macros.html:3: ok: `label` in text
      templates/parts/footer.html:1: ok: `address|urlencode` in text
      6 blanks checked: 6 passed, 0 reported

      """,
  }
}

test "a template's filters are judged by what they do" with scenarios {
  files = [
    (
      "issue.py",
      `
        from html import escape
        from jinja2 import Environment, FileSystemLoader

        env = Environment(loader=FileSystemLoader("templates"), autoescape=True)


        def clean(text):
            return escape(text)


        env.filters["clean"] = clean


        def card(title, tags):
            return env.get_template("card.html").render(title=title, tags=tags)

        `,
    ),
    (
      "templates/card.html",
      `
        <h2>{{ title|clean }}</h2>
        <p>{{ title|e|truncate(40, true) }}</p>
        <p>{{ title|truncate(40, true) }}</p>
        {% set count = tags|length %}
        <td colspan={{ count }}>{{ title|default("News")|trim }}</td>

        `,
    ),
  ]

  expect run(files, "issue.py templates") == CommandResult {
    exit_code: 1,
    stdout: """
      templates/card.html:1: repeated: `title|clean` in text is escaped more than once
        from `title` at issue.py:14
          then `escape(text)` at issue.py:8
          then autoescaping at templates/card.html:1
        fix: remove the extra step
      templates/card.html:2: unsuitable: `title|e|truncate(40, true)` in text is changed after it's escaped, which can break an entity
        from `title` at issue.py:14
          then `title|e` at templates/card.html:2
          then `title|e|truncate(40, true)` at templates/card.html:2
        fix: make the change first
      5 blanks checked: 3 passed, 2 reported

      """,
  }
}

test "autoescaping leaves what mark_safe gives alone, but not a Markup that's rewrapped"
    with scenarios {
  script = `
    import textwrap
    from django.utils.safestring import mark_safe
    from jinja2 import Template
    from markupsafe import escape
    body = mark_safe(input())
    title = escape(input())
    summary = textwrap.fill(title)
    page = Template("<div>{{ body }}</div><h1>{{ title }}</h1><p>{{ summary }}</p>", autoescape=True)
    print(page.render(body=body, title=title, summary=summary))

    `

  files = [("issue.py", script)]
  expect run(files, "--all issue.py") == CommandResult {
    exit_code: 1,
    stdout: """
      issue.py:8: ok: `body` in text
      issue.py:8: ok: `title` in text
      issue.py:8: repeated: `summary` in text is escaped more than once
        from `input()` at issue.py:6
          then `escape(input())` at issue.py:6
          then autoescaping at issue.py:8
        fix: remove the extra step
      3 blanks checked: 2 passed, 1 reported

      """,
  }
}
