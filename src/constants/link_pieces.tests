import /src/checking { check, in_query }

test "a constant passes in an inner link just when it would in that link alone" {
  constant = each("News", "R&D", "Big news", "C++", "C#", "50%", "R%26D", "?a=1&b=2", "a.html#top")
  start = "k = '{constant}'; u = 'https://example.com/{each("", "?", "?q=", "#")}' + k\n"
  expect (check("{start}t = quote(u); {in_query}") == "t: ok")
    == (check("{start}'<a href=\"' + u") == "k: ok")
}

test "a constant may start an inner link, or come after it" {
  start = `site = "https://example.com/?a=1&q="; end = " & more"; `
  expect check("{start}t = quote(site + quote(x) + end); {in_query}") == "t: ok"
}
