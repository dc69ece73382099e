from html import escape


def headline(story):
    return escape(story["title"])


def link(url, label):
    return f'<a href="{escape(url, quote=False)}">{escape(label)}</a>'
