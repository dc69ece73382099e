// These tests run the real main on a simulated machine.
import server/scenarios { CommandResult }
import ./command/running { run }

const good = "from html import escape\nprint(f'<h1>\{escape(title)}</h1>')\n"

const bad = "title = input()\nprint(f'<h1>\{title}</h1>')\n"

fn samples() -> List<(Str, Str)> {
  [("good.py", good), ("bad.py", bad), ("broken.py", "a = 1\nb = (\n")]
}

test "the exit code says whether every blank passes" with scenarios {
  expect run(samples(), "good.py")
    == CommandResult { stdout: "1 blank checked: 1 passed, 0 reported\n" }
  expect run(samples(), "--all good.py bad.py") == CommandResult {
    exit_code: 1,
    stdout: """
      good.py:2: ok: `escape(title)` in text
      bad.py:2: missing: `title` in text isn't escaped
        from `input()` at bad.py:1
        fix: escape the value once, with html.escape
      2 blanks checked: 1 passed, 1 reported

      """,
  }
}

test "a script that can't be read stops the check" with scenarios {
  expect run(samples(), "good.py x.py")
    == CommandResult { exit_code: 2, stderr: "escaped-once: x.py: no such file or folder\n" }
  expect run(samples(), "good.py broken.py")
    == CommandResult { exit_code: 2, stderr: "escaped-once: broken.py:2: '(' was never closed\n" }
  expect run(samples(), "").exit_code == 2
}

test "a folder without scripts isn't passed" with scenarios {
  expect run([("news/a.txt", "")], "news") == CommandResult {
    exit_code: 2,
    stderr: "escaped-once: news: the folder has no Python scripts\n",
  }
}

test "an HTML file that's read whole is a part of its script" with scenarios {
  files = [
    (
      "issue.py",
      `
        from html import escape
        from pathlib import Path


        def card(title, topic):
            text = Path("parts/card.html").read_text(encoding="utf-8")
            return text.format(title=escape(title), topic=escape(topic))


        def page(heading):
            with open("parts/head.html") as file:
                head = file.read()
            return head + heading + open("parts/foot.html").read()

        `,
    ),
    (
      "parts/card.html",
      `
        <h2>{title}</h2>
        <a href="/search?q={topic}">More</a>

        `,
    ),
    (
      "parts/head.html",
      `
        <html><body><h1>

        `,
    ),
    (
      "parts/foot.html",
      `
        </h1></body></html>

        `,
    ),
  ]

  expect run(files, "issue.py parts") == CommandResult {
    exit_code: 1,
    stdout: """
      issue.py:7: unsuitable: `escape(topic)` in the query of a double-quoted link isn't encoded as a part of a link
        from `topic` at issue.py:5
          then `escape(topic)` at issue.py:7
        fix: use urllib.parse.quote, with its default safe characters, in place of these steps
      issue.py:13: missing: `heading` in text isn't escaped
        from `heading` at issue.py:10
        fix: escape the value once, with html.escape
      3 blanks checked: 1 passed, 2 reported

      """,
  }
}

test "a template in a script is reported at its lines there" with scenarios {
  files = [
    (
      "issue.py",
      `
        from jinja2 import Template

        CARD = Template("""<h2>{{ title|e }}</h2>
        {# <p>{{ title }}</p> #}{% raw %}<p>{{ title }}</p>{% endraw %}
        <img alt="{{ title }}">
        <a href="/topics/{{- topic -}}">More</a>""")


        def card(title, topic):
            return CARD.render({"title": title, "topic": topic})

        `,
    ),
  ]

  expect run(files, "issue.py") == CommandResult {
    exit_code: 1,
    stdout: """
      issue.py:5: missing: `title` in a double-quoted attribute isn't escaped
        from `title` at issue.py:9
        fix: escape the value once, with the e filter
      issue.py:6: missing: `topic` in the path of a double-quoted link isn't percent-encoded
        from `topic` at issue.py:9
        fix: encode the value once, with the urlencode filter
      3 blanks checked: 1 passed, 2 reported

      """,
  }
}

test "a value is followed from a script into the template that it loads" with scenarios {
  files = [
    (
      "news/issue.py",
      `
        from html import escape
        from pathlib import Path
        from jinja2 import Environment, FileSystemLoader, select_autoescape

        folder = Path(__file__).parent / "templates"
        env = Environment(loader=FileSystemLoader(folder), autoescape=select_autoescape())


        def build(feed):
            stories = [{"title": escape(s["title"]), "tag": s["tag"]} for s in feed]
            return env.get_template("issue.html").render(stories=stories)

        `,
    ),
    (
      "news/templates/issue.html",
      `
        {% for story in stories %}
        <h2>{{ loop.index }}. {{ story.title }}</h2>
        <a href="/search?q={{ story.tag }}">More</a>
        <a href="/search?q={{ story.tag|urlencode }}">{{ story.tag }}</a>
        {% endfor %}

        `,
    ),
    (
      "news/sent/issue.html",
      `
        <h2>Last week {{</h2>

        `,
    ),
  ]

  expect run(files, "news") == CommandResult {
    exit_code: 1,
    stdout: """
      news/templates/issue.html:2: repeated: `story.title` in text is escaped more than once
        from `s["title"]` at news/issue.py:10
          then `escape(s["title"])` at news/issue.py:10
          then autoescaping at news/templates/issue.html:2
        fix: remove the extra step
      news/templates/issue.html:3: unsuitable: `story.tag` in the query of a double-quoted link isn't encoded as a part of a link
        from `s["tag"]` at news/issue.py:10
          then autoescaping at news/templates/issue.html:3
        fix: use the urlencode filter in place of these steps
      5 blanks checked: 3 passed, 2 reported

      """,
  }
}

test "autoescaping goes by a template's name, unless its tag says otherwise" with scenarios {
  files = [
    (
      "issue.py",
      `
        from jinja2 import Environment, FileSystemLoader, select_autoescape

        env = Environment(loader=FileSystemLoader("templates"), autoescape=select_autoescape())


        def rich(title, intro):
            return env.get_template("issue.html.j2").render(title=title, intro=intro)


        def plain(title):
            return env.get_template("issue.txt").render(title=title)

        `,
    ),
    (
      "templates/issue.html.j2",
      `
        <h1>{{ title }}</h1>
        {% autoescape true %}
        <h2>{{ title }}</h2>
        <img alt="{{ intro|safe }}">
        {% endautoescape %}

        `,
    ),
    (
      "templates/issue.txt",
      `
        This week: {{ title }}

        `,
    ),
  ]

  expect run(files, "issue.py templates") == CommandResult {
    exit_code: 1,
    stdout: """
      templates/issue.html.j2:1: missing: `title` in text isn't escaped
        from `title` at issue.py:6
        fix: escape the value once, with the e filter
      templates/issue.html.j2:4: unsuitable: `intro|safe` in a double-quoted attribute is trusted markup, whose quotes can end the attribute
        from `intro|safe` at templates/issue.html.j2:4
        fix: move the markup out of the attribute
      3 blanks checked: 1 passed, 2 reported

      """,
  }
}

test "a used template with broken syntax stops the check" with scenarios {
  files = [
    (
      "issue.py",
      `
        from jinja2 import Environment, FileSystemLoader

        env = Environment(loader=FileSystemLoader("templates"), autoescape=True)


        def build(title):
            return env.get_template("issue.html").render(title=title)

        `,
    ),
    (
      "templates/issue.html",
      `
        <h1>{{ title }}</h1>
        <p>{{ title| }}</p>

        `,
    ),
  ]

  expect run(files, "issue.py templates") == CommandResult {
    exit_code: 2,
    stderr: "escaped-once: templates/issue.html:2: expected a name\n",
  }
}

const loading = `
  from jinja2 import Environment, FileSystemLoader
  Environment(loader=FileSystemLoader("t"), autoescape=True).get_template("a.html").render(a=a)
  `

test "a folder without scripts needs a template that's found" with scenarios {
  files = [("issue.py", loading), ("t/a.html", `<p>{{ a }}`), ("sent/a.html", "")]
  expect run(files, "issue.py t sent") == CommandResult {
    exit_code: 2,
    stderr: "escaped-once: sent: the folder has no Python scripts\n",
  }
}

test "a template that's under two of the named folders is one file" with scenarios {
  expect run([("news/issue.py", loading), ("news/t/a.html", `<p>{{ a }}`)], "news ./news/t/")
    == CommandResult { stdout: "1 blank checked: 1 passed, 0 reported\n" }
}

test "a template in UTF-16 isn't taken for one without blanks" with scenarios {
  expect run([("issue.py", loading), ("t/a.html", "<\u{0}p\u{0}>\u{0}")], "issue.py t")
    == CommandResult {
      exit_code: 2,
      stderr: "escaped-once: t/a.html: the file isn't text in UTF-8\n",
    }
}

test "what can't be told about a template is uncertain" with scenarios {
  files = [
    (
      "issue.py",
      `
        from jinja2 import Environment, FileSystemLoader

        env = Environment(loader=FileSystemLoader("templates"), autoescape=True)


        def banner(title, wide):
            return env.get_template("banner.html").render(title=title, wide=wide)


        def section(name, title):
            return env.get_template(name).render(title=title)

        `,
    ),
    (
      "templates/banner.html",
      `
        {% if wide %}<img alt="{% else %}<p>{% endif %}
        {{ title }}
        {% if wide %}">{% else %}</p>{% endif %}
        {% include "gone.html" %}

        `,
    ),
  ]

  expect run(files, "issue.py templates") == CommandResult {
    exit_code: 1,
    stdout: """
      issue.py:11: uncertain: `name` is a template that can't be found
        fix: use a constant name that fits one file, and give the command its folder
      templates/banner.html:2: uncertain: `title` in a double-quoted attribute or text is in a position that depends on which branch ran
        from `title` at issue.py:6
          then autoescaping at templates/banner.html:2
        fix: make every branch leave the markup in the same state
      templates/banner.html:4: uncertain: `"gone.html"` is a template that can't be found
        fix: use a constant name that fits one file, and give the command its folder
      3 blanks checked: 0 passed, 3 reported

      """,
  }
}

test "blanks are listed across the templates that make up a page" with scenarios {
  files = [
    (
      "issue.py",
      `
        from markupsafe import Markup
        from jinja2 import Environment, FileSystemLoader

        env = Environment(loader=FileSystemLoader("templates"), autoescape=True)


        def build(title, link, address, intro, body: Markup):
            page = env.get_template("issue.html")
            return page.render(title=title, link=link, address=address, intro=intro, body=body)

        `,
    ),
    (
      "templates/base.html",
      `
        <img alt="{% block logo %}News{% endblock %}">
        <div>{% block content %}{% endblock %}</div>
        {% include "parts/footer.html" %}

        `,
    ),
    (
      "templates/issue.html",
      `
        {% extends "base.html" %}
        {% from "macros.html" import button %}
        {% block logo %}{{ title|e }}{% endblock %}
        {% block content %}
        {{ intro|safe }}
        {{ body }}
        {{ button(link, title) }}
        {% endblock %}

        `,
    ),
    (
      "templates/macros.html",
      `
        {% macro button(url, label) %}
        <a href="{{ url }}">
        {{ label }}</a>
        {% endmacro %}

        `,
    ),
    (
      "templates/parts/footer.html",
      `
        <p>Copy https://example.com/leave?who={{ address|urlencode }} to leave.</p>

        `,
    ),
  ]

  expect run(files, "--all issue.py templates") == CommandResult {
    stdout: """
      templates/issue.html:3: ok: `title|e` in a double-quoted attribute
      templates/issue.html:5: ok: `intro|safe` in text
      templates/issue.html:6: ok: `body` in text
      templates/macros.html:2: ok: `url` in a double-quoted link
      templates/macros.html:3: ok: `label` in text
      templates/parts/footer.html:1: ok: `address|urlencode` in text
      6 blanks checked: 6 passed, 0 reported

      """,
  }
}

test "a template's filters are judged by what they do" with scenarios {
  files = [
    (
      "issue.py",
      `
        from html import escape
        from jinja2 import Environment, FileSystemLoader

        env = Environment(loader=FileSystemLoader("templates"), autoescape=True)


        def clean(text):
            return escape(text)


        env.filters["clean"] = clean


        def card(title, tags):
            return env.get_template("card.html").render(title=title, tags=tags)

        `,
    ),
    (
      "templates/card.html",
      `
        <h2>{{ title|clean }}</h2>
        <p>{{ title|e|truncate(40, true) }}</p>
        <p>{{ title|truncate(40, true) }}</p>
        {% set count = tags|length %}
        <td colspan={{ count }}>{{ title|default("News")|trim }}</td>

        `,
    ),
  ]

  expect run(files, "issue.py templates") == CommandResult {
    exit_code: 1,
    stdout: """
      templates/card.html:1: repeated: `title|clean` in text is escaped more than once
        from `title` at issue.py:14
          then `escape(text)` at issue.py:8
          then autoescaping at templates/card.html:1
        fix: remove the extra step
      templates/card.html:2: unsuitable: `title|e|truncate(40, true)` in text is changed after it's escaped, which can break an entity
        from `title` at issue.py:14
          then `title|e` at templates/card.html:2
          then `title|e|truncate(40, true)` at templates/card.html:2
        fix: make the change first
      5 blanks checked: 3 passed, 2 reported

      """,
  }
}

test "the fields of sorted stories pass" with scenarios {
  script = `
    from urllib.parse import quote
    from markupsafe import Markup
    from jinja2 import Environment, FileSystemLoader

    env = Environment(loader=FileSystemLoader("templates"), autoescape=True)

    def page(feed):
        stories = [{"title": s["title"], "top": s["top"], "body": Markup(s["body"]), "url": "https://example.com/s/" + quote(s["slug"])} for s in feed]
        return env.get_template("digest.html").render(stories=stories)

    `

  template = `
    {% for story in stories|sort(attribute="title") %}
    <a href="{{ story.url }}">{{ story.title }}</a>
    <div>{{ story.body }}</div>
    {% endfor %}

    `

  files = [("news/digest.py", script), ("news/templates/digest.html", template)]
  expect run(files, "news") == CommandResult { stdout: "3 blanks checked: 3 passed, 0 reported\n" }
}

test "stories from outside may be sorted" with scenarios {
  script = `
    from jinja2 import Environment, FileSystemLoader

    env = Environment(loader=FileSystemLoader("templates"), autoescape=True)

    def page(feed):
        return env.get_template("digest.html").render(stories=feed)

    `

  template = `
    {% for story in stories|sort(attribute="title") %}
    <h2>{{ loop.index }}. {{ story.title }}</h2>
    {% endfor %}

    `

  files = [("news/digest.py", script), ("news/templates/digest.html", template)]
  expect run(files, "--all news") == CommandResult {
    stdout: """
      news/templates/digest.html:2: ok: `loop.index` in text
      news/templates/digest.html:2: ok: `story.title` in text
      2 blanks checked: 2 passed, 0 reported

      """,
  }
}

test "a title that's escaped twice is reported after a chain of filters" with scenarios {
  script = `
    from html import escape
    from markupsafe import Markup
    from jinja2 import Environment, FileSystemLoader

    env = Environment(loader=FileSystemLoader("templates"), autoescape=True)

    def page(feed):
        stories = [{"title": escape(s["title"]), "top": s["top"], "body": Markup(s["body"])} for s in feed]
        return env.get_template("digest.html").render(stories=stories)

    `

  template = `
    {% for story in stories|selectattr("top")|list|reverse %}
    <h2>{{ story.title }}</h2>
    <div>{{ story.body }}</div>
    {% endfor %}

    `

  files = [("news/digest.py", script), ("news/templates/digest.html", template)]
  expect run(files, "news") == CommandResult {
    exit_code: 1,
    stdout: """
      news/templates/digest.html:2: repeated: `story.title` in text is escaped more than once
        from `s["title"]` at news/digest.py:8
          then `escape(s["title"])` at news/digest.py:8
          then autoescaping at news/templates/digest.html:2
        fix: remove the extra step
      2 blanks checked: 1 passed, 1 reported

      """,
  }
}

test "a raw field is reported after some stories are left out" with scenarios {
  script = `
    from html import escape
    from jinja2 import Environment, FileSystemLoader

    env = Environment(loader=FileSystemLoader("templates"), autoescape=False)

    def page(feed):
        stories = [{"title": escape(s["title"]), "top": s["top"], "author": s["author"]} for s in feed]
        return env.get_template("digest.html").render(stories=stories)

    `

  template = `
    {% for story in stories|rejectattr("top")|unique(attribute="title") %}
    <h2>{{ story.title }}</h2>
    <p>{{ story.author }}</p>
    {% endfor %}

    `

  files = [("news/digest.py", script), ("news/templates/digest.html", template)]
  expect run(files, "--all news") == CommandResult {
    exit_code: 1,
    stdout: """
      news/templates/digest.html:2: ok: `story.title` in text
      news/templates/digest.html:3: missing: `story.author` in text isn't escaped
        from `s["author"]` at news/digest.py:7
        fix: escape the value once, with the e filter
      2 blanks checked: 1 passed, 1 reported

      """,
  }
}

test "a value to compare with doesn't reach the page" with scenarios {
  script = `
    from html import escape
    from jinja2 import Environment, FileSystemLoader

    env = Environment(loader=FileSystemLoader("templates"), autoescape=False)

    def page(feed):
        stories = [escape(s["title"]) for s in feed]
        return env.get_template("digest.html").render(stories=stories)

    `

  template = `
    <p>In this issue: {{ stories|select|reject("eq", "Q&A")|unique|sort(reverse=true)|join(", ") }}</p>

    `

  files = [("news/digest.py", script), ("news/templates/digest.html", template)]
  expect run(files, "news") == CommandResult { stdout: "1 blank checked: 1 passed, 0 reported\n" }
}

test "the fields of stories in rows pass" with scenarios {
  script = `
    from markupsafe import Markup
    from jinja2 import Environment, FileSystemLoader

    env = Environment(loader=FileSystemLoader("templates"), autoescape=True)

    def page(feed):
        stories = [{"title": s["title"], "body": Markup(s["body"])} for s in feed]
        return env.get_template("digest.html").render(stories=stories)

    `

  template = `
    <table>
    {% for row in stories|batch(2) %}
    <tr>{% for story in row %}<td title="{{ story.title }}">{{ story.body }}</td>{% endfor %}</tr>
    {% endfor %}
    </table>

    `

  files = [("news/digest.py", script), ("news/templates/digest.html", template)]
  expect run(files, "--all news") == CommandResult {
    stdout: """
      news/templates/digest.html:3: ok: `story.title` in a double-quoted attribute
      news/templates/digest.html:3: ok: `story.body` in text
      2 blanks checked: 2 passed, 0 reported

      """,
  }
}

test "a raw filler is reported" with scenarios {
  script = `
    from html import escape
    from jinja2 import Environment, FileSystemLoader

    env = Environment(loader=FileSystemLoader("templates"), autoescape=False)

    def page(feed, settings):
        stories = [escape(s["title"]) for s in feed]
        return env.get_template("digest.html").render(stories=stories, spare=settings["spare"])

    `

  template = `
    <table>
    {% for row in stories|batch(2, spare) %}
    <tr>{% for title in row %}<td>{{ title }}</td>{% endfor %}</tr>
    {% endfor %}
    </table>

    `

  files = [("news/digest.py", script), ("news/templates/digest.html", template)]
  expect run(files, "news") == CommandResult {
    exit_code: 1,
    stdout: """
      news/templates/digest.html:3: missing: `title` in text isn't escaped
        from `settings["spare"]` at news/digest.py:8
        fix: escape the value once, with the e filter
      1 blank checked: 0 passed, 1 reported

      """,
  }
}
