import /src/checking { blanks, check, last_blank, passes }

test "a value is followed through variables" {
  expect check(`t = story.title; page = f"<h1>{t}</h1>"`) == "t: not_escaped"
  expect check(`t = escape(story.title); page = f"<h1>{t}</h1>"`) == "t: ok"
  expect check(`t = escape(x); page = "<h1>"; page += html.escape(t)`)
    == "html.escape(t): escaped_again"
}

test "an escaping function is known by where it comes from, and not by its name" {
  expect check(`from html import escape as e; page = "<p>" + e(x)`) == "e(x): ok"
  expect check(`from re import escape; page = "<p>" + escape(x)`) == "escape(x): not_escaped"
}

test "an option that isn't known may be either" {
  expect check(`t = escape(x, quote=False); f"<p>{t}"`) == "t: ok"
  expect check(`t = escape(x, False); f'<img alt="{t}">'`) == "t: partly_escaped"
  expect check(`t = escape(x, option); f'<img alt="{t}">'`) == "t: partly_escaped"
  expect check(`t = quote(x, safe=option); f'<a href="/{t}">'`) == "t: unseen_step"
}

test "links need one kind of escaping, and their parts another" {
  expect check(`u = escape(x); q = quote(y); f'<a href="{u}?q={q}">'`) == "u: ok; q: ok"
  expect check(`u = quote(x); q = escape(y); f'<a href="{u}?q={q}">'`)
    == "u: needs_entities; q: needs_encoding"
  expect check(`u = f"/s?a=1&q={quote(x)}"; f'<a href="{escape(u)}">'`) == "escape(u): ok"
  expect check(`u = f"/s?q={x}"; f'<a href="{escape(u)}">'`) == "escape(u): needs_encoding"
}

test "decoding escaped text can bring back what was escaped" {
  start = "from urllib.parse import unquote\nt = "
  expect check("{start}unquote(escape(x)); '<p>' + t") == "t: cut_entity"
  expect check("{start}escape(unquote(x)); '<p>' + t") == "t: ok"
}

const query = `'<a href="/s?q=' + t`

test "C++ has to keep its pluses in a query" {
  expect check("t = quote(x, safe='+'); {query}") == "t: needs_encoding"
  expect check("t = quote(x, safe='+').replace('+', '%2B'); {query}") == "t: ok"
  expect check("t = {each("'C++'", "quote('C++', safe='+')")}; {query}") == "t: not_encoded"
  expect check("t = quote('C++'); {query}") == "t: ok"
}

test "a plus that the script puts between two words is meant as a space" {
  words = each("quote(x) + '+AND+' + quote(y)", "'+'.join([quote(x), quote(y)])")
  expect check("t = escape({words}); {query}") == "t: ok"
  expect check("gap = '+'; t = escape(gap.join([quote(x), quote(y)])); {query}") == "t: ok"
  expect check("c = 'C++'; t = escape(f'\{quote(x)}+\{c}'); {query}") == "t: not_encoded"
}

test "unseen code gives plain text, unless it was given escaped text" {
  expect check(`t = escape(tidy(x)); f"<p>{t}"`) == "t: ok"
  expect check(`t = tidy(escape(x)); f"<p>{t}"`) == "t: unseen_step"
  expect check(`t = escape(tidy(escape(x)).title); f"<p>{t}"`) == "t: unseen_step"
}

test "a page that unseen code sends is checked as it's handed over" {
  expect check(`t = escape(x); m = MIMEText(f"<p>{t}", "html"); send(m.as_string())`) == "t: ok"
}

test "escaping a piece of markup is reported" {
  expect check(`b = f"<b>{escape(x)}</b>"; f"<p>{escape(b)}"`)
    == "escape(b): escaped_again markup_escaped"
}

test "urlencode encodes each value of a query" {
  start = "from urllib.parse import urlencode\n'<a href=\"/s?' + "
  expect check("{start}urlencode(\{'q': x, 'page': 2})") == "urlencode(\{'q': x, 'page': 2}): ok"
  expect check("{start}escape(urlencode(x))") == "escape(urlencode(x)): ok"
  expect check("{start}escape(escape(urlencode(x)))")
    == "escape(escape(urlencode(x))): escaped_again"
  expect check("{start}urlencode([('q', quote(x))])")
    == "urlencode([('q', quote(x))]): escaped_again"
  expect check("{start}urlencode(dict(q=escape(x)))") == "urlencode(dict(q=escape(x))): wrong_order"
}

test "urlencode is judged by its options" {
  (options, position, expected) = each(
    ("safe='/'", "?", "ok"),
    ("safe='+'", "?", "needs_encoding"),
    ("True, '+'", "?", "needs_encoding"),
    ("quote_via=quote", "#", "ok"),
    ("quote_via=quote_plus", "#", "needs_encoding"),
    ("quote_via=lambda text, *_: text", "?", "unseen_step"),
    ("**options", "?", "unseen_step"),
    ("*options", "?", "unseen_step"),
  )

  start = "from urllib.parse import quote_plus, urlencode\n"
  call = "urlencode(x, {options})"
  expect check("{start}'<a href=\"/{position}' + {call}") == "{call}: {expected}"
}

test "a link inside a link is rightly encoded a second time" {
  inner = "u = 'https://example.com/?q=' + quote(x)\n'<a href=\"/go?to=' + "
  expect check("{inner}quote(u, safe='')") == "quote(u, safe=''): ok"
  expect check("{inner}quote(quote(u))") == "quote(quote(u)): escaped_again"
}

test "a link that isn't inside another can't be encoded a second time" {
  start = "u = 'https://example.com/?q=' + quote(x)\nt = "
  expect check("{start}quote(u, safe=':/?='); '<a href=\"' + t") == "t: escaped_again"
  expect check("{start}quote(u, safe=':/?=%'); '<a href=\"' + t") == "t: ok"
}

test "urljoin keeps an encoded part" {
  start = "from urllib.parse import urljoin\nu = escape(urljoin('https://example.com/', "
  expect check("{start}{each("quote(x)", "x")})); '<a href=\"' + u") == "u: ok"
}

test "the XML functions leave quotes alone unless they're told otherwise" {
  start = "from xml.sax import saxutils\nt = saxutils."
  expect check("{start}escape(x); '<img alt=\"' + t") == "t: partly_escaped"
  expect check("{start}escape(x, \{'\"': '&quot;'}); '<img alt=\"' + t") == "t: ok"
  expect check("{start}quoteattr(x); '<img alt=' + t") == "saxutils.quoteattr(x): ok"
  expect check("{start}quoteattr(x); '<img alt=\"' + t")
    == "saxutils.quoteattr(x): no_escaping_suits"
}

test "options may come by name or be spread" {
  expect check(`t = escape(quote=False, s=x); "<p>" + t`) == "t: ok"
  expect check(`t = escape(x, **options); '<img alt="' + t`) == "t: partly_escaped"
  expect check(`t = quote(x, *options); '<a href="/' + t`) == "t: unseen_step"
  expect check(`t = (lambda *given: quote(*given))(x, ""); '<a href="/' + t`) == "t: ok"
}

test "an unseen function whose name suggests escaping is uncertain" {
  call = each("utils.escape_html(x)", "escape(utils.esc(x))", "bleach.clean(x)")
  expect check("import bleach, utils; t = {call}; '<p>' + t") == "t: unseen_step"
}

test "the second image of a srcset is a whole link too" {
  image = `f'<img srcset="{escape(small)} 1x, {t} 2x">'`
  expect check("t = escape(large); {image}") == "escape(small): ok; t: ok"
  expect check("t = quote(large); {image}") == "escape(small): ok; t: needs_entities"
}

test "a srcset can be joined, or escaped as a whole" {
  images = each(
    `", ".join(f"{escape(u)} {int(w)}w" for u, w in all)`,
    `escape(f"{a} 1x, {b} 2x")`,
    `escape(", ".join(f"/i/{quote(u)} {int(w)}w" for u, w in all))`,
  )

  expect passes("t = {images}; '<img srcset=\"' + t")
}

test "a tracking parameter that's added to a whole link is in its query" {
  link =
    `from urllib.parse import quote_plus; f'<a href="{escape(u)}&amp;utm_term={quote_plus(t)}">'`
  expect check(link) == "escape(u): ok; quote_plus(t): ok"
}

test "a mail link takes a space as %20, however a plus would be written" {
  (value, expected) = each(
    (
      each(
        "quote(x)",
        "escape(urlencode(x, quote_via=quote))",
        "quote_plus(x).replace('+', '%20')",
        "quote_plus('News')",
        "escape(quote(x) + '+news@example.com')",
      ),
      "t: ok",
    ),
    (
      each(
        "quote_plus(x)",
        "escape(urlencode(x))",
        "quote_plus('Big news')",
        "escape(quote(x) + '+' + quote(y))",
      ),
      "t: needs_encoding",
    ),
  )

  start = each(`'<a href="mailto:?' + t`, `'<a href=" MAIL' + 'to:ann@example.com?' + t`)
  expect check("from urllib.parse import *; t = {value}; {start}") == expected
}

test "only the start of a link makes it a mail link" {
  start = each("/mailto:", "mailto.html", "https://example.com/?to=mailto:", `mailto:a" src="`)
  expect check("from urllib.parse import *; t = quote_plus(x); '<a href=\"{start}?' + t") == "t: ok"
}

test "a query that's a mail link's on one branch has to suit both" {
  page = `('<a href="mailto:?body=' if c else '<a href="/share?text=') + t`
  expect check("t = quote(x); {page}") == "t: ok"
  expect check("from urllib.parse import *; t = quote_plus(x); {page}") == "t: needs_encoding"
}

test "a whole link keeps its = and +, wherever they are in it" {
  link = each("x", "'/s?q=a+b'", `f"/{quote(x)}?q=a+b"`, `f"/{len(x)}?q={len(x)}+b"`)
  (safe, expected) = each(("=+", "t: ok"), (each("", "=", "+"), "t: needs_entities"))
  expect check("t = escape(quote({link}, ':/?#&%{safe}')); '<a href=\"' + t") == expected
}

test "a value's own = and + may be encoded inside a whole link" {
  value = each("'C++'", `quote(f"{a}+{b}=")`)
  expect check("t = quote('/s?q=' + str({value}), '/?%='); '<a href=\"' + t") == "t: ok"
}

test "a constant may have an = in any position" {
  before = each("<p>", "<td ", "<td id=", "<script>", "<a href=\"/s?q=")
  expect check("t = escape('a=1'); '{before}' + t") == "t: ok"
}

test "unescaping a half-encoded entity is doubted" {
  start = `u = quote(x, ":/?#&%=+"); t = escape(html.unescape(`
  expect check("{start}u)); '<a href=\"' + t") == "t: unseen_step"
  expect check("{start}escape(u))); '<a href=\"' + t") == "t: ok"
}

test "only the values in a message's links may be encoded a second time" {
  (message, expected) = each(
    (
      each(
        `"/s?" + quote("R&D")`,
        `f"Seen? {x} /s?q={quote(y)}"`,
        `f"/{quote(x)}" + ("?a=1" if c else "?b=2")`,
      ),
      "t: ok",
    ),
    (
      each(
        `f"/s?q=1<br>{quote(x)}"`,
        `f"/{quote(x)}" + ("?a=1" if c else "")`,
        `" ".join(["Seen?", quote(x)])`,
      ),
      "t: escaped_again",
    ),
  )

  expect check("t = quote({message}); {query}") == expected
}

test "a link may be tidied before it goes in another, or be finished by hand" {
  encoded = each(`quote(quote(u, ":/?#&%=+"))`, `quote(u).replace("/", "%2F")`)
  expect check("u = 'https://example.com/?q=' + quote(x); t = {encoded}; {query}") == "t: ok"
}

test "a loop goes on until a late value has taken the place of a good link" {
  late = each("quote(quote(x))", "quote('/s?q=' + quote(quote(x)))")
  start = "t = a = b = c = quote('/s?q=' + quote(x))\nwhile x: t = a; a = b; b = c; c = "
  expect check("{start}{late}\n{query}") == "t: escaped_again"
  expect check("{start.replace("quote('", "escape('")}quote(x)\n'<p>' + t") == "t: needs_entities"
}

test "a mistake in an inner link is named as it would be in that link alone" {
  (link, expected) = each(
    (
      each(`f"/s?q={x}"`, `f"{site}/{x}?a=1"`, `"https://example.com/#" + x.replace(" ", "-")`),
      "t: not_encoded_inside",
    ),
    (each(`"/s?q=" + quote(x, "&")`, `"mailto:?body=" + urlencode(x)`), "t: needs_encoding"),
    (`"/s?q=" + escape(x)`, "t: wrong_order"),
    (`quote(site) + "?a=1"`, "t: escaped_again"),
    (each(`site + "?a=1"`, `site + "?" + urlencode(x)`, `f"/s?page={len(x)}"`), "t: ok"),
  )

  expect check("from urllib.parse import *; t = quote({link}); {query}") == expected
  expect check("from urllib.parse import *; t = escape(urlencode(dict(u={link}))); {query}")
    == expected
}

test "a constant passes in an inner link just when it would in that link alone" {
  constant = each("News", "R&D", "Big news", "C++", "C#", "50%", "R%26D", "?a=1&b=2", "a.html#top")
  start = "k = '{constant}'; u = 'https://example.com/{each("", "?", "?q=", "#")}' + k\n"
  expect (check("{start}t = quote(u); {query}") == "t: ok")
    == (check("{start}'<a href=\"' + u") == "k: ok")
}

test "a constant may start an inner link, or come after it" {
  start = `site = "https://example.com/?a=1&q="; end = " & more"; `
  expect check("{start}t = quote(site + quote(x) + end); {query}") == "t: ok"
}

test "encoding for an inner link isn't asked for inside trusted markup" {
  expect check("t = quote('/s?q=' + x)\npage = {query}  # html: trusted") == "t: unclear_trust"
}

test "a link in text runs across blanks and branches, up to a space or a tag" {
  (page, expected) = each(
    (
      each(
        `site = "https://example.com"; f"<p>{site}/{t}"`,
        `f"<td width={1}>/{t}?a={2}"`,
        `f"<textarea>/s?{t}</textarea>"`,
        `"<p>/" + t + ("?a=1" if c else f"?{1}")`,
      ),
      "t: ok",
    ),
    (
      each(
        `f'<a href="https://example.com/{1}" id={1}>{t}'`,
        `f"<h{1}>{t}?a=1"`,
        `f'<p>/{t}<a href="https://example.com/">'`,
        `f'<b title="https://example.com/{t}">'`,
        `("<p>https://example.com/" if c else "<p>") + t`,
      ),
      "t: needs_entities",
    ),
  )

  expect blanks("t = quote(x); {page}").any(blank => blank.text() == expected)
}

test "a value in a link in text may still be escaped as text" {
  page = each(`"<p>https://example.com/?q=" + t`, `("<p>/s?q=" if c else "<p>") + t`)
  expect check("t = escape(x); {page}") == "t: ok"
  expect check("t = x; {page}") == "t: not_escaped"
  expect check("t = quote(x, '<'); {page}") == "t: needs_entities"
}

test "any kind of space ends a link" {
  space = each(`\u00a0`, `\u3000`, `\r`)
  expect check("t = quote('Seen this?{space}' + x); {query}") == "t: ok"
  expect check("t = quote(x); '<p>https://example.com/{each(space, "&nbsp;")}' + t")
    == "t: needs_entities"
}

test "words that are joined by pluses are reported in a mail link" {
  words = `' + "+".join(quote(w) for w in x.split())`
  expect check(`'<a href="mailto:?subject=` + words) == `"+": needs_encoding; quote(w): ok`
  expect check(`'<a href="/s?q=` + words) == "quote(w): ok"
}

fn check_link(link: Str) -> Text {
  check("from urllib.parse import *; t = {link}; '<a href=\"' + t")
}

test "a link's punctuation still divides it when a step writes it as an entity" {
  (link, replacement) = each(
    (`"/s?k=" + quote(x, "+")`, `"?", "&#63;"`),
    (`"/s?k=1#" + quote_plus(x)`, `"#", "&num;"`),
    (`"mailto:?body=" + quote_plus(x)`, `":", "&#58;"`),
  )

  expect check_link("({link}).replace({replacement})") == "t: needs_encoding"
}

test "an escaped & only starts a query straight after a whole link" {
  before = each(`u + "/a&k="`, `"/a&k="`, `u + "#a&k="`, `u + "&#"`, `u + "&" + urlencode(y) + "#"`)
  expect check_link("escape({before} + quote(x, '+'))") == "t: ok"
  expect check_link("escape({before} + quote_plus(x))") == "t: needs_encoding"
}

test "an & that's percent-encoded is no separator" {
  expect check_link("escape(u + quote('&') + quote_plus(x))") == "t: needs_encoding"
  expect check_link("escape(u + quote(quote('&')) + quote_plus(x))")
    == "t: escaped_again needs_encoding"
}

test "an & after a value doesn't make a link in text, or inside another" {
  expect check("t = escape(u + '&k=' + quote(x)); '<p>' + t") == "t: needs_entities"
  expect check("t = quote(u + '&k=' + quote(x)); {query}") == "t: escaped_again"
}

test "a separator may follow a parameter that only some branches add to a whole link" {
  rest = each(
    `"&k=" + quote_plus(x)`,
    `("&" if c else "?") + urlencode(x)`,
    `("&b=2" if d else "")`,
    `"#top"`,
  )

  expect check_link("escape(u + ('{each("&", "?")}a=1' if c else '') + {rest})") == "t: ok"
}

test "anything else is uncertain after a parameter that only some branches add" {
  rest = each(`quote(x)`, `"/more"`, `"more?k=1"`, `quote("&")`)
  expect check_link("escape(u + ('{each("&", "?")}a=1' if c else '') + {rest})")
    == "t: branches_differ"
  expect check_link(`escape("/a" + ("?a=1" if c else "") + "&k=1")`) == "t: branches_differ"
}

test "a whole link is still whole when a character in it is replaced" {
  expect check_link(`escape(u.replace('"', "'") + "&" + urlencode(x))`) == "t: ok"
}

test "a # after urlencode starts the fragment" {
  expect check_link(`"/s?" + urlencode(x) + "#" + quote_plus(y)`)
    == "urlencode(x): ok; quote_plus(y): needs_encoding"
}

test "what follows urlencode is judged as it is after a query that's spelled out" {
  rest = "'{each("", "#", "#a&b=", "#/?b=", "&b=", "&#38;b=", "&amp;b=")}' + v"
  start = "from urllib.parse import *; v = {each("quote_plus(y)", "quote(y, '+')")}; '<a href=\"?'"
  step = each("str", "escape")
  encoded = last_blank("{start} + {step}(urlencode(x)) + {rest}")
  spelled = last_blank("{start} + {step}('a=' + quote_plus(x)) + {rest}")
  expect encoded == spelled
}
