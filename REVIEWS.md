# Reviews

## 2027-01-07, at d225f9e
I ran about 480 small scripts and templates with the real Python and Jinja, and compared their pages with the command's reports. They covered the filters that pick and arrange over eleven kinds of list, many ways to pass a value in Python, trust, links, and most of the gaps that README.md and NOTES.md name. I also tried a script named twice, one project inside another, odd encodings, a broken link, and 1,000 scripts with 1,000 templates (1 s).

### Bugs, worst first
In each, `input()` gives `Q&A`.

**1. A page whose tags all get escaped exits with 0, even with a headline that's escaped twice.**

    from markupsafe import escape
    title = input()
    print(f"<h1>{escape(title)}</h1>" + escape(title))

- Python prints `&lt;h1&gt;Q&amp;amp;A&lt;/h1&gt;Q&amp;A`. The first title should be reported as repeated (SPEC.md, and rules 1 and 2 in NOTES.md).
- The command says `1 blank checked: 1 passed, 0 reported`, and exits with 0. So it does for `print(escape(f"<h1>{escape(title)}</h1>"))` with `html.escape`.
- The common slip `print("<h1>" + escape(title) + "</h1>")`, with markupsafe's `escape`, shows its tags as text and gets `0 blanks checked` and 0. It's rightly reported as unsuitable once the page has another tag that isn't escaped.

**2. Stories that are copied in a comprehension lose their escaping and their trust.**

    import json
    from html import escape
    from markupsafe import Markup
    stories = [{**s, "title": escape(s["title"]), "body": Markup(s["body"])}
               for s in json.load(open("stories.json"))]
    for story in stories:
        print(f"<h2>{story['title']}</h2>{story['body']}")

- Python prints `<h2>Q&amp;A</h2><b>Hi</b>`, so both blanks should pass. SPEC.md says that trusted markup is never recommended for escaping (also rules 3 and 4).
- Both are reported as missing, with `fix: escape the value once, with html.escape`. Following that would garble both.
- `dict(s, title=…, body=…)` does the same, and so does a template's loop over the list. Both pass without the `**s`.

**3. Trusted markup that's written out in the script isn't reported in an attribute.**

    from html import escape
    from markupsafe import Markup
    BRAND = Markup('<span class="brand">The Weekly</span>')
    print(f'<h1>{BRAND}</h1><img alt="{BRAND}" src="logo.png"><p>{escape(input())}</p>')

- Python prints `alt="<span class="brand">…`, where a quotation mark ends the attribute. It should be unsuitable: README.md says that trusted markup "is reported if it's escaped or put in an attribute" (also rule 2).
- The command says `1 blank checked: 1 passed, 0 reported`, and exits with 0. It also exits with 0 for `# html: trusted`, and for `<img alt="{{ brand }}">` in a template. `Markup(story["body"])` is reported there.
- Nor is it uncertain after branches, as SPEC.md and rule 5 require. With `start = '<img alt="' if input() else '<h1>'`, `print(f'{start}{BRAND}')` exits with 0.

**4. Five rarer routes pass with a garbled value.** Each exits with 0, against rule 2, and README.md names none as a gap. `escape` is `html.escape`, and autoescaping is off.

| Input | The page has | Right answer |
|-|-|-|
| `raise ValueError(f"No story called {escape(title)}")`, caught as `error` and printed by `f"<p>{escape(str(error))}</p>"` | `Q&amp;amp;A` | repeated |
| `print("<p>{}</p>".format(*reversed([escape(title), title])))` | `Q&A` | missing |
| A class whose `__setattr__` calls `super().__setattr__(k, escape(v))`, then `a.t = title` and `f"<p>{escape(a.t)}</p>"` | `Q&amp;amp;A` | repeated, or uncertain |
| `{% for s in L recursive %}<p>{{ s.t }}</p>{{ loop(s.k[:5]) }}{% endfor %}`, on five levels where only the last `t` is raw | `Q&A` | missing, as without the `[:5]` |
| `{% set l = [t\|e] %}{% set m = l\|select %}{% set _ = l.append(t) %}{% for x in m %}<p>{{ x }}</p>{% endfor %}` | `Q&A` | missing |

### Gaps for the owner to decide
README.md or NOTES.md allows each of these. I saw each exit with 0, and the likeliest come first.
- `href="{escape(url)}?utm={quote(name)}"` gives `?a=1&amp;b=2?utm=…` if the address has a query already.
- `{% for row in stories|batch(2, "") %}`, with `{{ story.title|e }}` and no `if story`, shows readers `<built-in method title of str object …>`.
- A list that's filled by `heapq.heappush` or `bisect.insort` is taken to be empty, so a loop that prints its raw titles has no blanks.
- Flask's rendering has no blanks either.
- Titles that are escaped in place over `stories[:3]`, and again as `stories[0]`, arrive escaped twice.
- The constant headline `"Tips for <table> layouts"` opens a table.
- An `&` in `topic` cuts the link short in `escape(urljoin(site, "s?q=" + topic))`, in `/share?u=https://example.com/?q={quote(topic)}`, and in a shared `quote(f"{link}&q={topic}")`.
- `quote` and the `urlencode` filter leave a `/`, so `AC/DC` becomes two parts of a path.
- A mail's subject gets `+` for its spaces from `quote_plus` after an outside `mailto:`, or from the `urlencode` filter on an outside mapping. `{change:+}` leaves a bare `+` in a query.
- Reversing hides a position or an item. `href="{{ [url, "/r?to="]|reverse|join }}"` puts an unencoded address in a query, and `for x in reversed([title, "a"])` leaves `x` raw after the loop.
- A value is also garbled by `textwrap.fill` on a long escaped word, an `__enter__` that escapes, a padding character in an outside format, and a template that's split inside a link after it has values.
- A `functools.singledispatch` helper is judged without its registered versions, which may not escape.

Two more that neither file names:
- A macro that builds `<b class="x">…</b>` passes in `alt="{{ by(name) }}"`, though its quotation marks end the attribute.
- `{% if a == "<b>" ~ title %}` reports `title` as missing, though it never reaches the page.
