"""What a newsletter's reader gets from each position, going by Python's HTML and URL parsers."""

import dataclasses
import functools
import html
import html.parser
import re
import urllib.parse


class Parser(html.parser.HTMLParser):
    def __init__(self):
        super().__init__()
        self.parts = []

    def handle_starttag(self, tag, attributes):
        self.parts += [("tag", tag), *attributes]

    def handle_endtag(self, tag):
        self.parts.append(("end", tag))

    def handle_data(self, data):
        self.parts.append(("text", data))

    def handle_comment(self, data):
        self.parts.append(("comment", data))


@functools.cache
def parse(page):
    parser = Parser()
    parser.feed(page)
    parser.close()
    return parser.parts


def is_same(content, value):
    return content == value


def is_same_comment(content, value):
    """Nobody decodes a comment, so its entities may stand for the value's characters or be them."""
    return ">" not in content and value in (content, html.unescape(content))


def is_same_link(content, value):
    """Encoding a link's punctuation makes another link, and so does any change to what its query says."""
    def plain(link):
        return re.sub("%(?!3A|2F|3F|23|26|25)[0-9A-F]{2}", lambda code: urllib.parse.unquote(code[0]), link)

    def as_query(link):
        return urllib.parse.parse_qsl(link, keep_blank_values=True)

    return plain(content) == plain(value) and as_query(content) == as_query(value)


def is_same_part(start, unquote):
    def is_same(content, value):
        part = content.removeprefix(start)
        return not re.search("[ ?#&]", part) and unquote(part) == value

    return is_same


@dataclasses.dataclass(frozen=True)
class Position:
    name: str  # as a report has it
    before: str
    after: str
    is_same: object = is_same

    @functools.cache
    def delivers(self, text, value):
        """Returns whether putting the text here gives the value, and changes nothing around it."""
        parts, usual = parse(self.before + text + self.after), parse(f"{self.before}WORD{self.after}")
        return len(parts) == len(usual) and all(
            part[0] == kind and self.is_same(part[1], value) if "WORD" in content else part == (kind, content)
            for part, (kind, content) in zip(parts, usual))


def link_part(name, quote, start, unquote):
    quoted = "double" if quote == '"' else "single"
    return Position(f"the {name} of a {quoted}-quoted link", f"<a href={quote}{start}", f"{quote}></a>",
                    is_same_part(start, unquote))


OUTSIDE_TAGS = [Position("text", "<p>", "</p>"), Position("a comment", "<!--", "-->", is_same_comment)]
WHOLE = [
    *OUTSIDE_TAGS,
    Position("a double-quoted attribute", '<b title="', '"></b>'),
    Position("a single-quoted attribute", "<b title='", "'></b>"),
    Position("a double-quoted link", '<a href="', '"></a>', is_same_link),
]
LINK_PARTS = [
    link_part("path", '"', "/tags/", urllib.parse.unquote),
    link_part("path", "'", "https://example.com/", urllib.parse.unquote),
    link_part("query", '"', "/s?q=", urllib.parse.unquote_plus),
    link_part("query", "'", "?q=", urllib.parse.unquote_plus),
    link_part("fragment", '"', "/s?q=1#", urllib.parse.unquote),
]
POSITIONS = WHOLE + LINK_PARTS


def unquote_mail(part):
    """A mail program shows a plus as it is, but a mail site may read a space, so neither can be counted on."""
    return None if "+" in part else urllib.parse.unquote(part)


MAIL_QUERIES = [
    link_part("query", '"', "mailto:?subject=", unquote_mail),
    link_part("query", "'", "MailTo:ann@example.com?body=", unquote_mail),
]
