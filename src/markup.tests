import html

fn position_after(text: Str) -> Position { State.text.after_text(text).position() }

test "a blank is in text, an attribute or a link" {
  expect position_after("<h1 class='big'>") == :text
  expect position_after("1 < 2 ") == :text
  expect position_after(`<img alt="`) == :attribute(:double)
  expect position_after(`<img alt = 'a "b" > `) == :attribute(:single)
  expect position_after(`<A HREF=" `) == :link(:double)
  expect position_after(`<a href="https://example.com/`) == :link_path(:double)
  expect position_after(`<a href='/search?q=`) == :link_query(:single)
  expect position_after(`<a href="/" title="`) == :attribute(:double)
}

test "a link's query runs from its ? to its #" {
  query = each("?", "/a?b=1&c=", "/a?b=1&amp;c=", "/a?b=1&#38;c=", "/#/search?q=")
  expect position_after("<a href='{query}") == :link_query(:single)
  fragment = each("#", "/a#b-", "/a?b=1#", "/a?b=1&c#", "#a&")
  expect position_after("<a href='{fragment}") == :link_fragment(:single)
}

test "an attribute is a link or code by its whole name" {
  link = each(
    "href",
    "src",
    "srcset",
    "action",
    "formaction",
    "background",
    "poster",
    "cite",
    "data",
    "xlink:href",
  )
  expect position_after("<a {link}='") == :link(:single)
  expect position_after("<a {link}-x='") == :attribute(:single)
  expect position_after("<a {each("srcdoc", "onload")}='") == :code_attribute
}

test "some positions have no quotes to protect them" {
  expect position_after(each("<a href=", "<td width=1")) == :unquoted_attribute
  expect position_after(each("<", "</", "<h", "<td ", `<td a="b"`, "<title></ti")) == :tag
  expect position_after(each("<script>a<b; '", "<style media='x'></styles>")) == :code
  expect position_after(`<a onclick="`) == :code_attribute
}

test "a title and a comment hide the tags in them" {
  expect position_after(`<title><a href="`) == :text
  expect position_after(`<title></TITLE ><a href="`) == :link(:double)
  expect position_after(each("<!--", `<!-- <a href="`, "<!-- -> ", "<!--!>")) == :comment
  expect position_after(each("<!-- -->", "<!-->", "<!--->", "<!-- --!>", "<!DOCTYPE html>"))
    == :text
}

test "a comment that starts with three dashes isn't ended by !>" {
  expect position_after("<!---!>") == :comment
}

test "Outlook's conditional comments are markup" {
  expect position_after(`<!--[if mso]><v:roundrect href="`) == :link(:double)
  expect position_after("<!--[if mso]><td><![endif]-->") == :text
  expect position_after("<!--[if !mso]><!--><td><!--<![endif]-->") == :text
}

test "a value at the start of a link leaves the rest for its path" {
  expect State.text.after_text(`<a href="`).after_value().position() == :link_path(:double)
}

test "HTML is told from other angle brackets" {
  expect has_tag(each("<p>", "a<BR/>", "</x>", "<td ", "<h", "<!DOCTYPE", `<mj-image src="`))
  expect not has_tag(each("", "1 < 2", "Ann <", "<a@example.com>", "usage: send <file>"))
}

table Piece   | text: Str {
  open        | "<"
  open_tag    | "<p "
  close       | ">"
  slash       | "/"
  name        | "alt"
  equals      | "="
  attribute   | " alt="
  double      | "\""
  single      | "'"
  space       | " "
  bang        | "!"
  dash        | "-"
  comment     | "<!--"
  comment_end | "-->"
  title       | "<title>"
  title_end   | "</title"
}

test "positions agree with the library's HTML tokenizer" (pieces: List<Piece>) {
  before = pieces.map(piece => piece.text).join("")
  position = position_after(before)
  ending = match position {
    :attribute(:double) => "\">"
    :attribute(:single) => "'>"
    else => ">"
  }

  var found = "tag"
  var tokens = html.tokenizer("{before}MARK{ending}")
  while tokens.next() is some(token) {
    match token {
      :text(text) if text.contains("MARK") => found = "text"
      :comment(text) if text.contains("MARK") => found = "comment"
      :start(tag) if tag.attributes.any(((_, value)) => value.contains("MARK")) => found = "value"
      else => {}
    }
  }

  // The tokenizer drops a repeated attribute, and an end tag's, so a value may show as "tag".
  match position {
    :text => expect found == "text"
    :comment => expect found == "comment"
    :attribute(_) | :unquoted_attribute => expect found == "value" or found == "tag"
    else => expect found != "value"
  }
}

test "each of the images in a srcset has the positions that it would have in a src" {
  earlier = each("", "a.png 1x, ", "a.png 1x,", "a.png, ", "/?w=1,2 640w,\n  /#b 2x , ")
  address = each("", "/", "https://example.com/w_1,h_2/", "/i?w=", "/i?a=1,", "/i#")
  expect position_after("<img srcset='{earlier}{address}") == position_after("<img src='{address}")
  expect position_after("<img srcset='{earlier}{address}x ") == :attribute(:single)
}

test "what goes on from a whole link is where it would be after a link that's spelled out" {
  (link, rest) = each(
    ("/a?b=1", each("&", "&c=", "&amp;c=", "&#38;c=", "&c=1#")),
    ("/a", each("", "/", "/b&c/", "?", "?c=", "#")),
  )

  start = each(`<a href="`, `<img srcset="a.png 1x, `)
  var state = State.text.after_text(start)
  for _ in 0..each(1, 2) { state = state.after_value() }
  expect state.after_text(rest).position() == position_after("{start}{link}{rest}")
}

test "any tag whose attribute has an opening quote is HTML" {
  space = each(" ", "\n  ", "\t")
  equals = each("=", " = ", "=\n")
  tag =
    "<{each("mj-image", "v:fill", "Hero")}{space}{each("", "fluid ")}alt{equals}{each("'", "\"")}"
  expect position_after(tag) is :attribute(_)
  expect has_tag(tag)
}
