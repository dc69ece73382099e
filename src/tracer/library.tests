import /src/checking { check }

test "a value is followed through variables" {
  expect check(`t = story.title; page = f"<h1>{t}</h1>"`) == "t: not_escaped"
  expect check(`t = escape(story.title); page = f"<h1>{t}</h1>"`) == "t: ok"
  expect check(`t = escape(x); page = "<h1>"; page += html.escape(t)`)
    == "html.escape(t): escaped_again"
}

test "an escaping function is known by where it comes from, and not by its name" {
  expect check(`from html import escape as e; page = "<p>" + e(x)`) == "e(x): ok"
  expect check(`from re import escape; page = "<p>" + escape(x)`) == "escape(x): not_escaped"
}

test "an option that isn't known may be either" {
  expect check(`t = escape(x, quote=False); f"<p>{t}"`) == "t: ok"
  expect check(`t = escape(x, False); f'<img alt="{t}">'`) == "t: partly_escaped"
  expect check(`t = escape(x, option); f'<img alt="{t}">'`) == "t: partly_escaped"
  expect check(`t = quote(x, safe=option); f'<a href="/{t}">'`) == "t: unseen_step"
}

test "decoding escaped text can bring back what was escaped" {
  start = "from urllib.parse import unquote\nt = "
  expect check("{start}unquote(escape(x)); '<p>' + t") == "t: cut_entity"
  expect check("{start}escape(unquote(x)); '<p>' + t") == "t: ok"
}

test "unseen code gives plain text, unless it was given escaped text" {
  expect check(`t = escape(tidy(x)); f"<p>{t}"`) == "t: ok"
  expect check(`t = tidy(escape(x)); f"<p>{t}"`) == "t: unseen_step"
  expect check(`t = escape(tidy(escape(x)).title); f"<p>{t}"`) == "t: unseen_step"
}

test "a page that unseen code sends is checked as it's handed over" {
  expect check(`t = escape(x); m = MIMEText(f"<p>{t}", "html"); send(m.as_string())`) == "t: ok"
}

test "escaping a piece of markup is reported" {
  expect check(`b = f"<b>{escape(x)}</b>"; f"<p>{escape(b)}"`)
    == "escape(b): escaped_again markup_escaped"
}

test "urlencode encodes each value of a query" {
  start = "from urllib.parse import urlencode\n'<a href=\"/s?' + "
  expect check("{start}urlencode(\{'q': x, 'page': 2})") == "urlencode(\{'q': x, 'page': 2}): ok"
  expect check("{start}escape(urlencode(x))") == "escape(urlencode(x)): ok"
  expect check("{start}escape(escape(urlencode(x)))")
    == "escape(escape(urlencode(x))): escaped_again"
  expect check("{start}urlencode([('q', quote(x))])")
    == "urlencode([('q', quote(x))]): escaped_again"
  expect check("{start}urlencode(dict(q=escape(x)))") == "urlencode(dict(q=escape(x))): wrong_order"
}

test "urlencode is judged by its options" {
  (options, position, expected) = each(
    ("safe='/'", "?", "ok"),
    ("safe='+'", "?", "needs_encoding"),
    ("True, '+'", "?", "needs_encoding"),
    ("quote_via=quote", "#", "ok"),
    ("quote_via=quote_plus", "#", "needs_encoding"),
    ("quote_via=lambda text, *_: text", "?", "unseen_step"),
    ("**options", "?", "unseen_step"),
    ("*options", "?", "unseen_step"),
  )

  start = "from urllib.parse import quote_plus, urlencode\n"
  call = "urlencode(x, {options})"
  expect check("{start}'<a href=\"/{position}' + {call}") == "{call}: {expected}"
}

test "urljoin keeps an encoded part" {
  start = "from urllib.parse import urljoin\nu = escape(urljoin('https://example.com/', "
  expect check("{start}{each("quote(x)", "x")})); '<a href=\"' + u") == "u: ok"
}

test "the XML functions leave quotes alone unless they're told otherwise" {
  start = "from xml.sax import saxutils\nt = saxutils."
  expect check("{start}escape(x); '<img alt=\"' + t") == "t: partly_escaped"
  expect check("{start}escape(x, \{'\"': '&quot;'}); '<img alt=\"' + t") == "t: ok"
  expect check("{start}quoteattr(x); '<img alt=' + t") == "saxutils.quoteattr(x): ok"
  expect check("{start}quoteattr(x); '<img alt=\"' + t")
    == "saxutils.quoteattr(x): no_escaping_suits"
}

test "options may come by name or be spread" {
  expect check(`t = escape(quote=False, s=x); "<p>" + t`) == "t: ok"
  expect check(`t = escape(x, **options); '<img alt="' + t`) == "t: partly_escaped"
  expect check(`t = quote(x, *options); '<a href="/' + t`) == "t: unseen_step"
  expect check(`t = (lambda *given: quote(*given))(x, ""); '<a href="/' + t`) == "t: ok"
}

test "an unseen function whose name suggests escaping is uncertain" {
  call = each("utils.escape_html(x)", "escape(utils.esc(x))", "bleach.clean(x)")
  expect check("import bleach, utils; t = {call}; '<p>' + t") == "t: unseen_step"
}

test "unescaping a half-encoded entity is doubted" {
  start = `u = quote(x, ":/?#&%=+"); t = escape(html.unescape(`
  expect check("{start}u)); '<a href=\"' + t") == "t: unseen_step"
  expect check("{start}escape(u))); '<a href=\"' + t") == "t: ok"
}
