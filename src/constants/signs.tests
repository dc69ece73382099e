import /src/checking { check, in_query }

test "C++ has to keep its pluses in a query" {
  expect check("t = quote(x, safe='+'); {in_query}") == "t: needs_encoding"
  expect check("t = quote(x, safe='+').replace('+', '%2B'); {in_query}") == "t: ok"
  expect check("t = {each("'C++'", "quote('C++', safe='+')")}; {in_query}") == "t: not_encoded"
  expect check("t = quote('C++'); {in_query}") == "t: ok"
}

test "a plus that the script puts between two words is meant as a space" {
  words = each("quote(x) + '+AND+' + quote(y)", "'+'.join([quote(x), quote(y)])")
  expect check("t = escape({words}); {in_query}") == "t: ok"
  expect check("gap = '+'; t = escape(gap.join([quote(x), quote(y)])); {in_query}") == "t: ok"
  expect check("c = 'C++'; t = escape(f'\{quote(x)}+\{c}'); {in_query}") == "t: not_encoded"
}

test "words that are joined by pluses are reported in a mail link" {
  words = `' + "+".join(quote(w) for w in x.split())`
  expect check(`'<a href="mailto:?subject=` + words) == `"+": needs_encoding; quote(w): ok`
  expect check(`'<a href="/s?q=` + words) == "quote(w): ok"
}

test "a whole link keeps its = and +, wherever they are in it" {
  link = each("x", "'/s?q=a+b'", `f"/{quote(x)}?q=a+b"`, `f"/{len(x)}?q={len(x)}+b"`)
  (safe, expected) = each(("=+", "t: ok"), (each("", "=", "+"), "t: needs_entities"))
  expect check("t = escape(quote({link}, ':/?#&%{safe}')); '<a href=\"' + t") == expected
}

test "a value's own = and + may be encoded inside a whole link" {
  value = each("'C++'", `quote(f"{a}+{b}=")`)
  expect check("t = quote('/s?q=' + str({value}), '/?%='); '<a href=\"' + t") == "t: ok"
}

test "a constant may have an = in any position" {
  before = each("<p>", "<td ", "<td id=", "<script>", "<a href=\"/s?q=")
  expect check("t = escape('a=1'); '{before}' + t") == "t: ok"
}
