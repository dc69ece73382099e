import /src/checking { check, last_blank }

const item = """
  class Item:
    def __init__(self, title): self.title = escape(title)
    def render(self): return "<li>" + self.title

  """

test "a value is followed through an instance" {
  expect check("{item}Item(x).render()") == "self.title: ok"
  expect check("{item}Item(escape(x)).render()") == "self.title: escaped_again"
  expect check("{item}i = Item(x); i.title = y; i.render()") == "self.title: not_escaped"
  expect check(item) == "self.title: ok"
}

test "an uncalled method sees what another may have stored" {
  expect check("{item}  def rename(self, title): self.title = title") == "self.title: not_escaped"
}

test "an unseen caller's data may be one of the scripts' instances" {
  expect check("{item}def page(items): return '<ul>' + ''.join(i.render() for i in items)")
    == "self.title: ok"
  expect check("{item}'<ul>' + load().render()") == "self.title: ok; load().render(): not_escaped"
}

test "a subclass fills in its base's blanks" {
  base = "class A:\n  def page(self): return '<p>' + self.body()\n  def body(self): raise NotImplementedError\n"
  expect check("{base}class B(A):\n  def body(self): return escape(x)") == "self.body(): ok"
  expect check("{base}class B(A):\n  def body(self): return x") == "self.body(): not_escaped"
  again = "class B(Item):\n  def __init__(self, t): super().__init__(escape(t))"
  expect check("{item}{again}") == "self.title: escaped_again"
}

test "properties, class methods and __str__ are followed" {
  script = """
    class A:
      @classmethod
      def of(cls, t):
        a = cls()
        a.title = t
        return a
      @property
      def title(self): return self._title
      @title.setter
      def title(self, t): self._title = self.clean(t)
      @staticmethod
      def clean(t): return escape(t)
      def __str__(self): return self.title
    a = A.of(x)

    """

  expect check("{script}f'<p>\{a}\{escape(a.title)}'") == "a: ok; escape(a.title): escaped_again"
}

test "a dataclass keeps its fields apart" {
  script = """
    from dataclasses import dataclass, field
    @dataclass
    class S:
      a: str
      b: str = ""
      tags: list = field(default_factory=list)
    s = S(escape(x), b=y); other = S("")
    other.tags.append(z)

    """

  expect check("{script}'<p>\{0.a}\{0.b}'.format(s) + ''.join(s.tags)")
    == "s/a: ok; s/b: not_escaped"
}

test "a class's value shows through where an instance has none" {
  expect check("class A: t = x\na = A()\nif c: a.t = escape(x)\n'<p>' + a.t") == "a.t: not_escaped"
}

test "a tree of the scripts' own objects is followed to its leaves" {
  script = """
    class Node:
      def __init__(self, kid): self.kid = kid
      def __str__(self): return f"<div>\{self.kid}"
    def div(kid): return Node(kid)
    str(div(div(div(div(div(x))))))
    """

  expect check(script) == "self.kid: not_escaped"
}

test "an unseen caller is taken to pass what the annotations say" {
  script = """
    class Story:
      title: str
      votes: int
      body: str  # html: trusted
    def page(stories: list[Story]):
      for s in stories: s.title = escape(s.title)
      return ["<p>"] + [f"\{s.title}\{s.votes}\{s.body}\{s.author}" for s in stories]
    """

  expect check(script) == "s.title: ok; s.votes: ok; s.body: ok; s.author: not_escaped"
  expect check("class A:\n  def __init__(self, a: A): self.a = a\ndef f(a: A): return f'<p>\{a.a}'")
    == "a.a: not_escaped"
}

test "a TypedDict is a dictionary" {
  script = "class S(TypedDict):\n  a: str\ndef f(s: S):\n  s['a'] = escape(s['a'])\n"
  expect check("{script}  return '<p>' + s.get('a') + escape(s['a'])")
    == "s.get('a'): ok; escape(s['a']): escaped_again"
}

test "an instance that's its own __call__ comes to an end" {
  expect check("class A: pass\nA.__call__ = A()\nt = A()(); '<p>' + t") == "t: not_escaped"
}

test "a title that's kept in a named tuple's subclass can't pass with a second escape" {
  script = "class Story(namedtuple('Story', 'title')): pass\nt = Story(escape(x)).title"
  expect check("{script}\n'<h1>' + escape(t)") == "escape(t): unseen_step"
}

// Each of these escapes `x` once, and gets it into `b` by way of an object.
const hiding_places: List<Text> = [
  "class C(Base): pass\nb = C(escape(x)).t",
  "class C(Base): pass\nb = C(t=escape(x)).get_title()",
  "class C(dict):\n  def __missing__(self, k): return ''\nb = C(t=escape(x))['t']",
  "class C(dict): pass\nb = C(\{'t': escape(x)}).get('t')",
  "class C(Base):\n  def __init__(self, t): super().__init__(t=escape(t))\nb = C(x).t",
  "class C(Base):\n  def __init__(self, t): self.t = t\n  def f(self): return super().f()\nb = C(escape(x)).f()",
  "class C(NamedTuple):\n  t: str\nb = C(escape(x))._asdict()['t']",
  "class C(Base):\n  a: int\nb = C(a=1, t=escape(x)).t",
  "class C:\n  def __getattr__(self, name): return escape(getattr(x, name))\nb = C().t",
  "class C:\n  def __repr__(self): return escape(x)\nb = str(C())",
  "class C:\n  def __format__(self, spec): return escape(x)\nb = f'\{C()}'",
  "class C:\n  def __add__(self, t): return escape(t)\nb = C() + x",
  "class C:\n  def __iadd__(self, t): self.t = escape(t); return self\nc = C(); c += x; b = c.t",
  "class C: pass\nc = C(); setattr(c, name, escape(x)); b = c.t",
  "class C:\n  def f(self): return escape(x)\nc = C(); c.__dict__.update(row); b = c.f()",
]

test "escaped text that's hidden in an object isn't taken for plain text" {
  place = each(hiding_places)
  once = last_blank("{place}\n'<p>' + b").verdict()
  expect once is "ok" | "unseen_step"
  twice = last_blank("{place}\n'<p>' + escape(b)").verdict()
  expect twice is "escaped_again" | "unseen_step"
}

test "plain text that's hidden in an object is still plain" {
  place = each(hiding_places).replace("escape(", "tidy(")
  expect check("{place}\nt = escape(b); '<p>' + t") == "t: ok"
}

test "a template with a delimiter of its own is uncertain" {
  expect check("class T(string.Template): delimiter = '@'\nT('<p>@t').substitute(t=x)")
    == "x: unseen_template"
}

test "an instance that's formatted by formatting it comes to an end" {
  script =
    "from functools import partial\nclass A: pass\na = A(); A.__format__ = partial('\{}'.format, a)"
  expect check("{script}\nf'<p>\{a}'") == "a: not_escaped"
}
