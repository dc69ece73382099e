// The links that are an attribute's value, and their parts.
import /src/checking { check, passes }

test "links need one kind of escaping, and their parts another" {
  expect check(`u = escape(x); q = quote(y); f'<a href="{u}?q={q}">'`) == "u: ok; q: ok"
  expect check(`u = quote(x); q = escape(y); f'<a href="{u}?q={q}">'`)
    == "u: needs_entities; q: needs_encoding"
  expect check(`u = f"/s?a=1&q={quote(x)}"; f'<a href="{escape(u)}">'`) == "escape(u): ok"
  expect check(`u = f"/s?q={x}"; f'<a href="{escape(u)}">'`) == "escape(u): needs_encoding"
}

test "the second image of a srcset is a whole link too" {
  image = `f'<img srcset="{escape(small)} 1x, {t} 2x">'`
  expect check("t = escape(large); {image}") == "escape(small): ok; t: ok"
  expect check("t = quote(large); {image}") == "escape(small): ok; t: needs_entities"
}

test "a srcset can be joined, or escaped as a whole" {
  images = each(
    `", ".join(f"{escape(u)} {int(w)}w" for u, w in all)`,
    `escape(f"{a} 1x, {b} 2x")`,
    `escape(", ".join(f"/i/{quote(u)} {int(w)}w" for u, w in all))`,
  )

  expect passes("t = {images}; '<img srcset=\"' + t")
}

test "a mail link takes a space as %20, however a plus would be written" {
  (value, expected) = each(
    (
      each(
        "quote(x)",
        "escape(urlencode(x, quote_via=quote))",
        "quote_plus(x).replace('+', '%20')",
        "quote_plus('News')",
        "escape(quote(x) + '+news@example.com')",
      ),
      "t: ok",
    ),
    (
      each(
        "quote_plus(x)",
        "escape(urlencode(x))",
        "quote_plus('Big news')",
        "escape(quote(x) + '+' + quote(y))",
      ),
      "t: needs_encoding",
    ),
  )

  start = each(`'<a href="mailto:?' + t`, `'<a href=" MAIL' + 'to:ann@example.com?' + t`)
  expect check("from urllib.parse import *; t = {value}; {start}") == expected
}

test "only the start of a link makes it a mail link" {
  start = each("/mailto:", "mailto.html", "https://example.com/?to=mailto:", `mailto:a" src="`)
  expect check("from urllib.parse import *; t = quote_plus(x); '<a href=\"{start}?' + t") == "t: ok"
}

test "a query that's a mail link's on one branch has to suit both" {
  page = `('<a href="mailto:?body=' if c else '<a href="/share?text=') + t`
  expect check("t = quote(x); {page}") == "t: ok"
  expect check("from urllib.parse import *; t = quote_plus(x); {page}") == "t: needs_encoding"
}
