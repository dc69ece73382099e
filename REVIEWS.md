# Reviews

## 2027-01-07, at d225f9e
I ran about 480 small scripts and templates with the real Python and Jinja, and compared their pages with the command's reports. They covered the filters that pick and arrange over eleven kinds of list, many ways to pass a value in Python, trust, links, and most of the gaps that README.md and NOTES.md name. I also tried a script named twice, one project inside another, odd encodings, a broken link, and 1,000 scripts with 1,000 templates (1 s).

### Bugs, worst first
In each, `input()` gives `Q&A`.

**1. A page whose tags all get escaped exits with 0, even with a headline that's escaped twice.**

    from markupsafe import escape
    title = input()
    print(f"<h1>{escape(title)}</h1>" + escape(title))

- Python prints `&lt;h1&gt;Q&amp;amp;A&lt;/h1&gt;Q&amp;A`. The first title should be reported as repeated (SPEC.md, and rules 1 and 2 in NOTES.md).
- The command says `1 blank checked: 1 passed, 0 reported`, and exits with 0. So it does for `print(escape(f"<h1>{escape(title)}</h1>"))` with `html.escape`.
- The common slip `print("<h1>" + escape(title) + "</h1>")`, with markupsafe's `escape`, shows its tags as text and gets `0 blanks checked` and 0. It's rightly reported as unsuitable once the page has another tag that isn't escaped.

**2. Stories that are copied in a comprehension lose their escaping and their trust.**

    import json
    from html import escape
    from markupsafe import Markup
    stories = [{**s, "title": escape(s["title"]), "body": Markup(s["body"])}
               for s in json.load(open("stories.json"))]
    for story in stories:
        print(f"<h2>{story['title']}</h2>{story['body']}")

- Python prints `<h2>Q&amp;A</h2><b>Hi</b>`, so both blanks should pass. SPEC.md says that trusted markup is never recommended for escaping (also rules 3 and 4).
- Both are reported as missing, with `fix: escape the value once, with html.escape`. Following that would garble both.
- `dict(s, title=…, body=…)` does the same, and so does a template's loop over the list. Both pass without the `**s`.

**3. Trusted markup that's written out in the script isn't reported in an attribute.**

    from html import escape
    from markupsafe import Markup
    BRAND = Markup('<span class="brand">The Weekly</span>')
    print(f'<h1>{BRAND}</h1><img alt="{BRAND}" src="logo.png"><p>{escape(input())}</p>')

- Python prints `alt="<span class="brand">…`, where a quotation mark ends the attribute. It should be unsuitable: README.md says that trusted markup "is reported if it's escaped or put in an attribute" (also rule 2).
- The command says `1 blank checked: 1 passed, 0 reported`, and exits with 0. It also exits with 0 for `# html: trusted`, and for `<img alt="{{ brand }}">` in a template. `Markup(story["body"])` is reported there.
- Nor is it uncertain after branches, as SPEC.md and rule 5 require. With `start = '<img alt="' if input() else '<h1>'`, `print(f'{start}{BRAND}')` exits with 0.

**4. Five rarer routes pass with a garbled value.** Each exits with 0, against rule 2, and README.md names none as a gap. `escape` is `html.escape`, and autoescaping is off.

| Input | The page has | Right answer |
|-|-|-|
| `raise ValueError(f"No story called {escape(title)}")`, caught as `error` and printed by `f"<p>{escape(str(error))}</p>"` | `Q&amp;amp;A` | repeated |
| `print("<p>{}</p>".format(*reversed([escape(title), title])))` | `Q&A` | missing |
| A class whose `__setattr__` calls `super().__setattr__(k, escape(v))`, then `a.t = title` and `f"<p>{escape(a.t)}</p>"` | `Q&amp;amp;A` | repeated, or uncertain |
| `{% for s in L recursive %}<p>{{ s.t }}</p>{{ loop(s.k[:5]) }}{% endfor %}`, on five levels where only the last `t` is raw | `Q&A` | missing, as without the `[:5]` |
| `{% set l = [t\|e] %}{% set m = l\|select %}{% set _ = l.append(t) %}{% for x in m %}<p>{{ x }}</p>{% endfor %}` | `Q&A` | missing |

### Gaps for the owner to decide
README.md or NOTES.md allows each of these. I saw each exit with 0, and the likeliest come first.
- `href="{escape(url)}?utm={quote(name)}"` gives `?a=1&amp;b=2?utm=…` if the address has a query already.
- `{% for row in stories|batch(2, "") %}`, with `{{ story.title|e }}` and no `if story`, shows readers `<built-in method title of str object …>`.
- A list that's filled by `heapq.heappush` or `bisect.insort` is taken to be empty, so a loop that prints its raw titles has no blanks.
- Flask's rendering has no blanks either.
- Titles that are escaped in place over `stories[:3]`, and again as `stories[0]`, arrive escaped twice.
- The constant headline `"Tips for <table> layouts"` opens a table.
- An `&` in `topic` cuts the link short in `escape(urljoin(site, "s?q=" + topic))`, in `/share?u=https://example.com/?q={quote(topic)}`, and in a shared `quote(f"{link}&q={topic}")`.
- `quote` and the `urlencode` filter leave a `/`, so `AC/DC` becomes two parts of a path.
- A mail's subject gets `+` for its spaces from `quote_plus` after an outside `mailto:`, or from the `urlencode` filter on an outside mapping. `{change:+}` leaves a bare `+` in a query.
- Reversing hides a position or an item. `href="{{ [url, "/r?to="]|reverse|join }}"` puts an unencoded address in a query, and `for x in reversed([title, "a"])` leaves `x` raw after the loop.
- A value is also garbled by `textwrap.fill` on a long escaped word, an `__enter__` that escapes, a padding character in an outside format, and a template that's split inside a link after it has values.
- A `functools.singledispatch` helper is judged without its registered versions, which may not escape.

Two more that neither file names:
- A macro that builds `<b class="x">…</b>` passes in `alt="{{ by(name) }}"`, though its quotation marks end the attribute.
- `{% if a == "<b>" ~ title %}` reports `title` as missing, though it never reaches the page.

## 2027-01-07, a second review, at a75b138
I looked where the review above didn't, and ran about 350 more cases with the real Python and Jinja. They covered several scripts that share a module, imports, dataclasses, stories that are changed in place, hand-written escaping, `Markup`'s methods, an environment's globals, and ways to read a template or write a page. I also timed ten shapes of script at growing sizes, and checked 527 files from Python and its libraries, with no panic and none over 20 s. The code hasn't changed, so the bugs above still stand.

### Bugs, worst first
In each, `input()` gives `Q&A`, and stories.json has stories with the title `Q&A` and the body `<b>Hi</b>`. `escape` is `html.escape` unless it says otherwise.

**1. One script's escaping hides another's raw headlines.**

    # data.py
    STORIES = json.load(open("stories.json"))

    # email_issue.py
    from data import STORIES
    for s in STORIES:
        s["title"] = escape(s["title"])
        print(f"<h2>{s['title']}</h2>")

    # web.py
    from data import STORIES
    for s in STORIES:
        print(f"<h2>{s['title']}</h2>")

- web.py never imports email_issue.py, and prints `<h2>Q&A</h2>`. It should be reported as missing (SPEC.md, and rules 1 and 2).
- Given their folder, the command says `2 blanks checked: 2 passed, 0 reported`, and exits with 0. It does report it for `data.py web.py email_issue.py`, so the answer depends on the order of the names.
- If web.py is a copy of email_issue.py, both pages are right, and web.py is reported as repeated (rule 3). Following the fix would leave its headlines raw.
- A script that sets `autoescape = True` on a shared environment likewise makes another script's raw `{{ t }}` pass.

**2. Twenty optional placeholders take 52 s and 5.6 GB.**

    page = "<td>@f0@</td><td>@f1@</td>…<td>@f19@</td>"
    for key in ["f0", "f1", …, "f19"]:
        if issue.get(key):
            page = page.replace(f"@{key}@", escape(issue[key]))
        else:
            page = page.replace(f"@{key}@", "")
    print(page)

- It should take a moment, as 40 placeholders do with no condition (0.1 s). README.md gives 3 seconds for twenty thousand lines.
- Each further placeholder doubles the time and the memory: 16 take under 3 s and 0.3 GB. Writing the branches out is the same, and `try` with `except KeyError` is as slow.
- So is `if code in text: text = text.replace(code, entity)`, over a constant table of emoji and an escaped `text`. With 22 entries it took 19 s and 2.5 GB. With 25, I stopped it at a minute and 10 GB.

**3. The lead story loses its trust or its escaping.**

    stories = json.load(open("stories.json"))
    for s in stories:
        s["body"] = Markup(s["body"])
    lead = stories.pop(0)
    print(f"<div>{lead['body']}</div>")

- Python prints `<div><b>Hi</b></div>`, so it should pass, as it does with `stories[0]`. The command reports it as missing, with `fix: escape the value once, with html.escape`, which SPEC.md and rule 4 rule out.
- It gives the same fix for `lead = max(stories, key=…)`, then `lead["body"] = Markup(lead["body"])`, and then that `print`.
- If the loop escapes each title, `escape(lead['title'])` after the `pop(0)` prints `Q&amp;amp;A`. That should be repeated, and it exits with 0.

**4. A global hides the outside data that overrides it.**

    env = jinja2.Environment()
    env.globals["title"] = "The Weekly"
    for story in json.load(open("stories.json")):
        print(env.from_string("<h1>{{ title }}</h1>").render(story))

- Jinja prints `<h1>Q&A</h1>`, so it should be missing (rule 11). The command passes it, and exits with 0. So it does for `render(**story)`.

**5. Garbled entities pass.** Each exits with 0, against rule 2, and rule 11 in a template.

| Input | The page has | Right answer |
|-|-|-|
| `f'<p>{escape(title).replace(" ", "&nbsp;")}</p>'` with markupsafe's `escape`, also as a registered filter | `&amp;nbsp;` for each space | repeated, as `title\|e\|replace(" ", "&nbsp;")` is |
| `Markup("<p>{}</p>").format(textwrap.fill(escape(title)))` with markupsafe's `escape` | `Q&amp;amp;A` | repeated |
| `{% filter upper %}{{ title }} &mdash; news{% endfilter %}`, or Python's `upper()` | `&MDASH;`, which isn't an entity | reported |
| `saxutils.escape(title, {"'": "&apos;"}).upper()` in text, on `it's` | `IT&APOS;S`, likewise | reported |

**6. A dataclass's arguments reach the wrong fields.**

    @dataclass
    class Story:
        kind: ClassVar[str] = "news"
        title: str = "Untitled"
    print(f"<p>{Story(input()).title}</p>")

- Python prints `<p>Q&A</p>`, so it should be missing (rule 2). The command passes it, and exits with 0.
- So it does if `kind` is a `field(init=False, default=…)` or is annotated in a plain base class, or if a plain base's `__init__` sets `title` to a constant.
- A title that `__post_init__` escapes also passes when it's escaped again, if it's set by `object.__setattr__` in a frozen class. So does an escaped one that arrives by an `InitVar`.

**7. Rarer routes.** The first four exit with 0, against rule 2.

| Input | The page has | Right answer |
|-|-|-|
| Titles escaped in place by `for s, rank in zip(stories, ["first"])`, and then all printed | `Q&A` for the second | missing |
| `getattr(self, "r_" + kind)(escape(title))`, where that method escapes it again | `Q&amp;amp;A` | repeated, or uncertain |
| `f"<p>{io.StringIO(title).getvalue()}</p>"` | `Q&A` | missing |
| `f"<td title={date.today():%c}>"` | spaces that end the attribute | reported |
| `"".join(TABLE.get(c, c) for c in title)`, with a constant table of all five entities | `Q&amp;A` | a pass, or uncertain. It's reported as missing, and the fix would escape it twice (rule 3) |

### Gaps for the owner to decide
README.md or NOTES.md allows each of these, or can be read to. The likeliest come first, and all but the last exit with 0.
- The usual tag stripper, an `HTMLParser` whose `handle_data` collects text, is taken to give nothing. `alt="{stripper.text}"` isn't counted as a blank, though it prints `alt="The "Q&A""`.
- A template that's read by lines has no blanks, as in `for line in open("page.html"): print(line.replace("$TITLE", title))`. Nor has one from `pkgutil.get_data`, or `header + title + footer` where those come from `.inc` files.
- A raw value in a link passes as part of a whole address after `urlunparse`, `urlparse(…)._replace(query=…).geturl()`, `os.path.join` or `re.sub`. README.md only names `urljoin`.
- A page has no blanks if it's written in pieces by `click.echo`, by a helper that reopens its file to append, or into what a `@contextmanager` yields.
- Escaping twice passes if one step is a pydantic validator or an attrs converter, or is done in place on what a `@cache` function returns. So it does through a `queue.Queue`, a `Counter`'s keys, a subclass of `list`, `importlib.import_module` or ElementTree.
- If two scripts fit an import, the wrong one may be judged, with no warning. With `lib` on `sys.path`, an `archive/helpers.py` that escapes is taken for the `lib/helpers.py` that doesn't.
- `escape(s) if s else s`, and `if title is not None: title = escape(title)`, are reported as missing, though only an empty value or `None` is left unescaped.
