// The ways to escape a value, and the positions that they suit.
import server/scenarios { CommandResult }
import ./running { run }

test "tags that a Markup escapes are reported, even if no other tag is left" with scenarios {
  script = `
    from markupsafe import escape
    title = input()
    print("<h1>" + escape(title) + "</h1>")

    `

  files = [("news/digest.py", script)]
  expect run(files, "news") == CommandResult {
    exit_code: 1,
    stdout: """
      news/digest.py:3: unsuitable: `"<h1>"` in text is markup that gets escaped, so its tags show as text
        from `"<h1>"` at news/digest.py:3
          then `"<h1>"` at news/digest.py:3
        fix: remove the step that's applied to the markup
      news/digest.py:3: unsuitable: `"</h1>"` in text is markup that gets escaped, so its tags show as text
        from `"</h1>"` at news/digest.py:3
          then `"</h1>"` at news/digest.py:3
        fix: remove the step that's applied to the markup
      3 blanks checked: 1 passed, 2 reported

      """,
  }
}

test "a title that's escaped twice is reported, even if its tags are escaped too" with scenarios {
  script = `
    from html import escape
    title = input()
    heading = f"<h1>{escape(title)}</h1>"
    print(escape(heading))

    `

  files = [("news/digest.py", script)]
  expect run(files, "news") == CommandResult {
    exit_code: 1,
    stdout: """
      news/digest.py:4: unsuitable: `escape(heading)` in text is markup that gets escaped, so its tags show as text
        from `escape(heading)` at news/digest.py:4
          then `escape(heading)` at news/digest.py:4
        fix: remove the step that's applied to the markup
      news/digest.py:4: repeated: `escape(heading)` in text is escaped more than once
        from `input()` at news/digest.py:2
          then `escape(title)` at news/digest.py:3
          then `escape(heading)` at news/digest.py:4
        fix: remove the extra step
      1 blank checked: 0 passed, 1 reported

      """,
  }
}

test "twenty optional placeholders are checked" with scenarios {
  script = `
    import json
    from html import escape
    issue = json.load(open("issue.json"))
    page = "<td>@f0@</td><td>@f1@</td><td>@f2@</td><td>@f3@</td><td>@f4@</td><td>@f5@</td><td>@f6@</td><td>@f7@</td><td>@f8@</td><td>@f9@</td><td>@f10@</td><td>@f11@</td><td>@f12@</td><td>@f13@</td><td>@f14@</td><td>@f15@</td><td>@f16@</td><td>@f17@</td><td>@f18@</td><td>@f19@</td><td>@note@</td>"
    for key in ["f0", "f1", "f2", "f3", "f4", "f5", "f6", "f7", "f8", "f9", "f10", "f11", "f12", "f13", "f14", "f15", "f16", "f17", "f18", "f19"]:
        if issue.get(key):
            page = page.replace(f"@{key}@", escape(issue[key]))
        else:
            page = page.replace(f"@{key}@", "")
    page = page.replace("@note@", issue["note"])
    print(page)

    `

  files = [("news/digest.py", script)]
  expect run(files, "news") == CommandResult {
    exit_code: 1,
    stdout: """
      news/digest.py:10: missing: `issue["note"]` in text isn't escaped
        from `issue["note"]` at news/digest.py:10
        fix: escape the value once, with html.escape
      2 blanks checked: 1 passed, 1 reported

      """,
  }
}

test "trusted markup passes in text, and is reported in an attribute" with scenarios {
  script = `
    body = input()  # html: trusted
    print(f"<div>{body}</div>")
    print(f'<img alt="{body}">')

    `

  files = [("issue.py", script)]
  expect run(files, "--all issue.py") == CommandResult {
    exit_code: 1,
    stdout: """
      issue.py:2: ok: `body` in text
      issue.py:3: unsuitable: `body` in a double-quoted attribute is trusted markup, whose quotes can end the attribute
        from `input()` at issue.py:1
        fix: move the markup out of the attribute
      2 blanks checked: 1 passed, 1 reported

      """,
  }
}

test "escaping by hand is judged by its order, and by what it leaves" with scenarios {
  script = `
    from xml.sax import saxutils
    title = input()
    right = title.replace("&", "&amp;").replace("<", "&lt;")
    less = title.replace("<", "&lt;")
    wrong = less.replace("&", "&amp;")
    print(f"<h1>{right}</h1>")
    print(f"<h2>{wrong}</h2>")
    print(f'<img alt="{saxutils.escape(title)}">')

    `

  files = [("issue.py", script)]
  expect run(files, "--all issue.py") == CommandResult {
    exit_code: 1,
    stdout: """
      issue.py:6: ok: `right` in text
      issue.py:7: repeated: `wrong` in text is escaped more than once
        from `input()` at issue.py:2
          then `title.replace("<", "&lt;")` at issue.py:4
          then `less.replace("&", "&amp;")` at issue.py:5
        fix: remove the extra step
      issue.py:8: unsuitable: `saxutils.escape(title)` in a double-quoted attribute has a special character left unescaped
        from `input()` at issue.py:2
          then `saxutils.escape(title)` at issue.py:8
        fix: use html.escape, with its default quote=True, in place of these steps
      3 blanks checked: 1 passed, 2 reported

      """,
  }
}

test "escaping doesn't suit an unquoted attribute or code, but does Outlook's comments"
    with scenarios {
  script = `
    from html import escape
    name = escape(input())
    print(f"<td title={name}>")
    print(f'<a onclick="go({name})">')
    print(f"<script>var n = {len(name)};</script>")
    print(f'<!--[if mso]><v:rect alt="{name}"><![endif]-->')

    `

  files = [("issue.py", script)]
  expect run(files, "--all issue.py") == CommandResult {
    exit_code: 1,
    stdout: """
      issue.py:3: unsuitable: `name` in an unquoted attribute can end the attribute with a space
        from `input()` at issue.py:2
          then `escape(input())` at issue.py:2
        fix: put quotes around the attribute
      issue.py:4: unsuitable: `name` in an attribute that holds code can't be made safe there by escaping
        from `input()` at issue.py:2
          then `escape(input())` at issue.py:2
        fix: move the value into text or a quoted attribute
      issue.py:5: ok: `len(name)` in a script or style element
      issue.py:6: ok: `name` in a double-quoted attribute
      4 blanks checked: 2 passed, 2 reported

      """,
  }
}
