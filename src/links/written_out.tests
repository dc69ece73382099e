// The links that are written out, in text or in a message that goes in another link.
import /src/checking { blanks, check, in_query }

test "a link inside a link is rightly encoded a second time" {
  inner = "u = 'https://example.com/?q=' + quote(x)\n'<a href=\"/go?to=' + "
  expect check("{inner}quote(u, safe='')") == "quote(u, safe=''): ok"
  expect check("{inner}quote(quote(u))") == "quote(quote(u)): escaped_again"
}

test "a link that isn't inside another can't be encoded a second time" {
  start = "u = 'https://example.com/?q=' + quote(x)\nt = "
  expect check("{start}quote(u, safe=':/?='); '<a href=\"' + t") == "t: escaped_again"
  expect check("{start}quote(u, safe=':/?=%'); '<a href=\"' + t") == "t: ok"
}

test "only the values in a message's links may be encoded a second time" {
  (message, expected) = each(
    (
      each(
        `"/s?" + quote("R&D")`,
        `f"Seen? {x} /s?q={quote(y)}"`,
        `f"/{quote(x)}" + ("?a=1" if c else "?b=2")`,
      ),
      "t: ok",
    ),
    (
      each(
        `f"/s?q=1<br>{quote(x)}"`,
        `f"/{quote(x)}" + ("?a=1" if c else "")`,
        `" ".join(["Seen?", quote(x)])`,
      ),
      "t: escaped_again",
    ),
  )

  expect check("t = quote({message}); {in_query}") == expected
}

test "a link may be tidied before it goes in another, or be finished by hand" {
  encoded = each(`quote(quote(u, ":/?#&%=+"))`, `quote(u).replace("/", "%2F")`)
  expect check("u = 'https://example.com/?q=' + quote(x); t = {encoded}; {in_query}") == "t: ok"
}

test "a loop goes on until a late value has taken the place of a good link" {
  late = each("quote(quote(x))", "quote('/s?q=' + quote(quote(x)))")
  start = "t = a = b = c = quote('/s?q=' + quote(x))\nwhile x: t = a; a = b; b = c; c = "
  expect check("{start}{late}\n{in_query}") == "t: escaped_again"
  expect check("{start.replace("quote('", "escape('")}quote(x)\n'<p>' + t") == "t: needs_entities"
}

test "a mistake in an inner link is named as it would be in that link alone" {
  (link, expected) = each(
    (
      each(`f"/s?q={x}"`, `f"{site}/{x}?a=1"`, `"https://example.com/#" + x.replace(" ", "-")`),
      "t: not_encoded_inside",
    ),
    (each(`"/s?q=" + quote(x, "&")`, `"mailto:?body=" + urlencode(x)`), "t: needs_encoding"),
    (`"/s?q=" + escape(x)`, "t: wrong_order"),
    (`quote(site) + "?a=1"`, "t: escaped_again"),
    (each(`site + "?a=1"`, `site + "?" + urlencode(x)`, `f"/s?page={len(x)}"`), "t: ok"),
  )

  expect check("from urllib.parse import *; t = quote({link}); {in_query}") == expected
  expect check("from urllib.parse import *; t = escape(urlencode(dict(u={link}))); {in_query}")
    == expected
}

test "encoding for an inner link isn't asked for inside trusted markup" {
  expect check("t = quote('/s?q=' + x)\npage = {in_query}  # html: trusted") == "t: unclear_trust"
}

test "a link in text runs across blanks and branches, up to a space or a tag" {
  (page, expected) = each(
    (
      each(
        `site = "https://example.com"; f"<p>{site}/{t}"`,
        `f"<td width={1}>/{t}?a={2}"`,
        `f"<textarea>/s?{t}</textarea>"`,
        `"<p>/" + t + ("?a=1" if c else f"?{1}")`,
      ),
      "t: ok",
    ),
    (
      each(
        `f'<a href="https://example.com/{1}" id={1}>{t}'`,
        `f"<h{1}>{t}?a=1"`,
        `f'<p>/{t}<a href="https://example.com/">'`,
        `f'<b title="https://example.com/{t}">'`,
        `("<p>https://example.com/" if c else "<p>") + t`,
      ),
      "t: needs_entities",
    ),
  )

  expect blanks("t = quote(x); {page}").any(blank => blank.text() == expected)
}

test "a value in a link in text may still be escaped as text" {
  page = each(`"<p>https://example.com/?q=" + t`, `("<p>/s?q=" if c else "<p>") + t`)
  expect check("t = escape(x); {page}") == "t: ok"
  expect check("t = x; {page}") == "t: not_escaped"
  expect check("t = quote(x, '<'); {page}") == "t: needs_entities"
}

test "any kind of space ends a link" {
  space = each(`\u00a0`, `\u3000`, `\r`)
  expect check("t = quote('Seen this?{space}' + x); {in_query}") == "t: ok"
  expect check("t = quote(x); '<p>https://example.com/{each(space, "&nbsp;")}' + t")
    == "t: needs_entities"
}

test "an & after a value doesn't make a link in text, or inside another" {
  expect check("t = escape(u + '&k=' + quote(x)); '<p>' + t") == "t: needs_entities"
  expect check("t = quote(u + '&k=' + quote(x)); {in_query}") == "t: escaped_again"
}
