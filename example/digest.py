from pathlib import Path

from jinja2 import Environment, FileSystemLoader, select_autoescape

folder = Path(__file__).parent / "templates"
env = Environment(loader=FileSystemLoader(folder), autoescape=select_autoescape())


def digest(feed):
    stories = [{"title": story["title"], "tag": story["tag"]} for story in feed]
    return env.get_template("digest.html").render(stories=stories)
