fn after_unknown(text: Str) -> Ending { Ending {}.followed_by(whole(text)) }

test "a path fits by whole names, from its end" {
  ending = each(
    whole("parts/card.html"),
    whole("./parts//card.html"),
    whole("../parts/old/../card.html"),
    whole("").joined(whole("card.html")),
    whole("mail").joined(whole("/news/parts/card.html")),
    whole("mail").joined(Ending {}).joined(whole("card.html")),
    whole("parts/issue.py").parent().joined(whole("card.html")),
    after_unknown("rts/card.html"),
    after_unknown("card.html"),
    after_unknown("x/../card.html"),
  )

  expect ending.fits("news/parts/card.html")
  expect not ending.fits(each("news/parts/old_card.html", "news/parts/card.html/a", "Card.html"))
}

test "a folder that's known has to fit too" {
  expect not whole("parts/card.html")
    .fits(each("card.html", "sent/card.html", "old_parts/card.html"))
}

test "a name that's only partly known fits nothing" {
  ending = each(Ending {}, whole(""), whole(".."), after_unknown(".html"), after_unknown("/"))
  expect not ending.fits("parts/card.html")
}
