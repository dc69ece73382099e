from html import escape
from urllib.parse import quote

from helpers import headline, link


def render(stories, sponsor):
    advert = sponsor["markup"]  # html: trusted
    parts = [f"<div>{advert}</div><ul>"]
    for story in stories:
        parts.append(f"<li>{link(story['url'], headline(story))} by {story['author']}")
        for tag in story["tags"]:
            parts.append(f' <a href="/tags/{quote(tag)}">{escape(tag)}</a>')
    return "\n".join(parts) + "</ul>"
