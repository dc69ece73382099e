{% for story in stories %}
<h2>{{ loop.index }}. {{ story.title }}</h2>
<a href="/search?q={{ story.tag }}">More</a>
{% endfor %}
