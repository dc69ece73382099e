# Notes

## Open questions
There are none.

## Rules that must always hold
1. A blank passes only if every traced route escapes its value in the way that its position requires, and the command exits with 0 only if every blank passes.
2. A value that passes reaches the reader intact, with no garbled ampersand and no quotation mark that ends its attribute. So one that's escaped twice is reported, even if the tags around it are escaped too. One that's escaped or encoded once, rightly, by steps that are followed, isn't reported. All of that holds in a template as Jinja really renders it, in a mail link, in a link inside another, and whether a link is followed or read.
3. I'm never told to escape markup that I declared as trusted, even if it's optional, or its story is copied or picked.
4. If branches leave the markup around a blank in different states, the blank is reported as uncertain.
5. My scripts and templates are read, and never run or changed. Nothing outside the files and folders that I name is read, whatever a script or a template asks for.
6. Text from outside never passes by being taken for a number or a date, and I'm never told to escape a number or a plain date that my scripts work out in the ways that README.md lists.
7. A Jinja template that my scripts render is never skipped silently: its blanks are checked, or the command doesn't exit with 0. The limit is `thing.render(…)` on an object from outside. That's only taken for a template if a named script imports jinja2, or the object came from `get_template` or `from_string`.
8. A script's raw value is reported, and its rightly escaped one isn't, whatever unrelated scripts I name with it. The order of the names never changes a verdict. Rule 7 comes first, so any named script's import of jinja2 makes an outside `thing.render(…)` uncertain.

## Other rules

### Scripts and imports
- A script that another imports is also checked as if it were run alone. So a module that relies on its importer to escape shared data, or to turn autoescaping on, is reported.
- What's under `if __name__ == "__main__"` doesn't count where it's imported. A function that nothing calls is checked wherever its script is run or imported.
- An import is looked for beside its script, then in the folders above, and then among all the scripts given, in the order of their paths. A library that's followed, such as `html` or `datetime`, is only hidden by a namesake beside a script that isn't in a package. A folder is searched for .py files, apart from hidden folders and site-packages.
- One script that can't be parsed stops the whole check.
- A run that finds no blanks exits with 0, and says that it checked none.

### Pages and positions
- A string is HTML if it has a closing tag, a comment, a known element's tag, a tag with a quoted attribute, or trusted markup. `Ann <ann@example.com>` isn't. It's still HTML once all its tags are escaped, unless it has no value and nothing trusted, as `escape("<h1>Hi</h1>")` hasn't.
- All that a script and its imports write or print to one stream is one page, so a progress message that's printed beside the HTML is checked too. A list that's returned or handed to unseen code is one page, and a tuple isn't.
- A result that's markup on one route is checked as markup on all of them.
- The inside of Outlook's `<!--[if mso]>` comments is scanned as markup.
- Branches that differ only in a tag's or an attribute's name leave the same position, and aren't uncertain.

### Following a value
- Data from outside is plain text. So is the result of unseen code, unless that code was given escaped text or markup with values in it, or its name suggests escaping. A method from an unseen base class counts as given all that its object holds.
- What unseen code makes of any markup or escaped text may be a template, as gettext's result is. A value that fills it is uncertain, and so is one that `re.sub` puts in a template.
- A decorator that the scripts don't define is taken to change nothing.
- A function that nothing in the scripts calls is checked with any data, or with what its annotations say: `int`, `float`, `bool`, `Markup`, a standard date or span of time, one of the scripts' classes, or a list of those. `Union[X, None]` is read as `Optional[X]` is, and any other union is plain text. A default that's a function or trusted markup is kept, and one that's text or `None` is checked as another route. A method or property that it asks of unannotated data is taken to be from the scripts' classes that have one by that name, if some script runs or imports both.
- A function with too many routes is reported as uncertain. One that was never seen to handle markup or escaped text may be taken for unseen code instead.
- Both ways of a condition are followed, even for a constant setting, and two conditions are never related. Only a literal, or a constant that's passed for a parameter, rules one out.
- Loops and recursions of unknown length are followed twice, and then for as long as that carries a new kind of value somewhere.
- Once branches have made more than four versions of a text by `replace`, each further placeholder is taken to be filled without regard to the others. That isn't so for those that one branch fills together, if a fill opens a tag, an attribute or a query.

### Lists and stories
- An index into a list may pick any of its items once it has been reordered or has had one removed, other than its last by `pop()` or a story at a known index.
- Assigning to an outside list by an index that isn't known, as in `titles[i] = escape(t)`, may leave any item as it was. So the raw items are still reported.
- `dict(s)`, `|` and `s.copy()` copy a story as `{**s}` does.
- A lead that isn't popped stays in its list, so any other story there may be the same one. That holds for `ranked[0]` and `ranked[1:]`, and after `remove`, so escaping the lead in place and then the rest is repeated.
- A story that's popped from one of the scripts' own lists may still be among the rest, if a variable or a field also holds one of them.

### Trust
- Trusting a template doesn't cover the values in it. In `Markup(f"<b>{name}</b>")`, an unescaped `name` is reported as uncertain.
- Any library's `Markup` or `mark_safe` declares trust. A comment on a `def` may follow the colon of a long signature, unless a parameter is on that line.

### Constants
- A constant that fills a blank is judged by the characters that it has, so `"Hello"` passes and `"Q&A"` doesn't. The punctuation of one that's spelled as markup, or as a piece of a link, is taken to be meant. `"C#"` and `"50% off"` aren't pieces of a link, and nor is anything that comes straight after a query's `=`, though a code such as `%20` passes there.
- A constant that pads is never taken for a piece of markup or of a link, and a space that pads passes. If a format starts with two values and then what may be a width, as in `{fill}{align}{width}`, the first is taken to pad, unless the second is known not to be an alignment.

### Links
- A query reads a bare `+` as a space, so `quote(s, safe="+")` and the constant `"C++"` are reported there, though not in a path or a fragment. A `+` that's written between two blanks is taken to mean a space.
- A `mailto:` link's query takes no bare `+` in a value or between two, since some mail programs show it and others read a space. If only some branches make a link a mail link, its values have to suit both kinds, and aren't uncertain.
- A link's fragment, after its `#`, is judged like its path, so `quote_plus` is unsuitable there. A `?` in it starts a query again, as in `#/search?q=`.
- A blank at the very start of a link is the whole address, so `quote` is unsuitable there, even for a relative link. A link that's put in another's query may be percent-encoded again, but one that's the whole address may not.
- An `&` that continues a whole link's query may be literal text, or a constant that fills a blank. What follows is judged and described as in a query, even if the `&` is reported as repeated. One that's percent-encoded is no separator.
- If only some branches have added a query to a whole link, a constant that's empty or starts with `?`, `&` or `#` is in that query, and isn't uncertain. Nor is one that ends the link. Anything else there is.
- A whole link is still whole once `replace` has put a constant in it, though one with an `&` may then have started its query.
- A `?`, `#` or `:` that a step writes as an entity still divides an attribute's link.
- A value that's wrongly encoded for an inner link is unsuitable, and so is one whose codes the outer step leaves as they are, as `safe="%"` does. A whole address that's encoded before it goes in is repeated. As in an `href`, a host counts as a part of the path.
- A value in a link in text is judged as text, unless it's encoded as its place in that link needs. A link in a comment, or in an attribute such as `title`, is always judged as that position is. The fix for a raw or wrongly encoded value there is `html.escape`.
- A constant that fills a blank counts as literal text in the rule for links, and as a value too. One that starts with white space ends the link before it. A no-break space and `&nbsp;` are white space.
- If only some branches put a value in a link that's written out, it has to suit each of them, and isn't uncertain.
- Percent-decoding text after it's escaped is unsuitable. A `replace` that decodes a character or respells a space, as from `+` to `%20`, is judged by what it leaves. One that writes an encoded value's `%` or `+` as an entity is uncertain. So is `html.unescape` of a value whose `;` is encoded but whose `&` isn't.
- `quote` and `urlencode` are uncertain if their `safe` isn't a constant, if their options are spread from unseen data, or if `quote_via` isn't `quote` or `quote_plus`.

### Numbers and dates
- A date with a constant format that has no `%z` needs no escaping. A value that's put in a date's format, or that replaces a part of a number or a date, is checked like any other.
- The `isoformat()` of a date from outside is reported in a query until it's annotated as a `date`, or encoded. So is a part of a timestamp, such as `now.isoformat()[:10]`.
- A known date with a time is also reported in an unquoted attribute, a tag or code. A parameter that's annotated as `date` is taken to have no time.
- Any `timedelta`'s `days` is a number, and so is one span divided by another. A span that's put in whole is plain text, unless it has been divided, negated or given to `abs`. So is a date's `repr`, and any part of it that README.md doesn't list.

### Finding templates
- A named folder needs a script, or a template that's found. One that has one of several fits needs no script.
- A file's own name has to be constant in full, so `name + ".html"` fits nothing. A path is matched as it's named and as it really is. Hidden folders, site-packages, pipes and links that lead out of the named folders hold no templates.
- A list of folders, loaders or names gives the first that fits under the named folders. `FileSystemLoader`, `PackageLoader`, `DictLoader` and `ChoiceLoader` are followed, and Jinja's others give unknown templates. So does a name with `..`. `ignore missing` doesn't excuse a template that isn't found.
- A used file that has zero bytes, as UTF-16 does, stops the check. A tag that isn't closed is named at the line where it opens. The lines of a template that a script has cut or filled in first may be off.
- An unknown tag is uncertain and not broken, and its body isn't checked. With other delimiters, line statements or `finalize`, the setting is the only blank. With an extension that isn't Jinja's own, or an environment or options that can't be seen, the template is checked too.
- A template that's only handed to unseen code is uncertain, even if an unrelated script renders it, and so is a `render` method that is.

### Following templates
- A `{{ … }}` isn't a blank if the result isn't HTML. A template's blanks are reported after the scripts and in the order of the templates' paths, and their fixes name Jinja's filters.
- A variable that's never given passes, since Jinja writes nothing, unless unseen code may have added it. A loop's body is checked even if it has no items. A macro that's never called and a block that's overridden have no blanks.
- In a template, only a literal or a constant for a macro's parameter rules out a branch. `default`'s argument is always a route, and `truncate` may always cut an entity, which `safe` doesn't excuse.
- `d` and `count` are `default` and `length`. `tojson`, `urlize`, `xmlattr`, and `map` with a filter that may escape, are uncertain even on plain text.
- Autoescaping also leaves alone what `mark_safe` gives, and an object with `__html__`. A constant with a tag in it is taken for markup there. As in Jinja, a `block` ignores an `autoescape` tag around it.
- A `filter` tag is a step for each blank in it. It's only counted as a blank itself if something else in it is reported.
- Of the filters that select and arrange, only `list` keeps each item's index. A row's length isn't worked out, so `batch` and those that select may leave out any items, or all of them, and items of markup that are sorted or reversed may come in any number. So a loop's `else` is checked, and a position that depends on those items is uncertain.
- `reverse` leaves plain text plain. Where a filter selects or arranges, trusted data from outside that isn't a `Markup` is taken for a list.
- Any of `batch`'s rows may hold its filler, unless that's `none`. A filler that's text or a number has no fields, so `story.title` passes for it.
