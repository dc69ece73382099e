import /src/checking { verdicts }

// Each of these gets the value in `a` into `b` unchanged, on at least one route.
const carriers: List<Text> = [
  "p = ['', a]; b = p.pop()",
  "p = ['', a]; b = p[-1]",
  "p = [a]; b = p.pop(0)",
  "p = ['', '']; p[i] = a; b = p[0]",
  "p = ['']; p.insert(i, a); b = p[0]",
  "p = ['']; p[:1] = [a]; b = p[0]",
  "p = ['', a]; p.reverse(); b = p[0]",
  "b = tuple([a])[0]",
  "b = max('', a)",
  "b = ''.join(y for _, y in zip([1], [a]))",
  "import itertools; b = ''.join(itertools.chain([], [a]))",
  "b = \{}.get('k', a)",
  "b = \{'k': a}.copy()['k']",
  "b = (\{} | \{'k': a})['k']",
  "b = ''.join(\{'k': a}.values())",
  "b = globals()['a']",
  "(b := a)",
  "b = str(a) * 2",
  "b = format(a, '')",
  "b = '\{0[0]}'.format([a])",
  "b = str(a).split()[0]",
  "b = str(a).replace('\\n', '', 1)",
  "import io; s = io.StringIO(); s.writelines([a]); b = s.getvalue()",
  "def f(*, k): return k\nb = f(k=a)",
  "def f():\n  v = ''\n  def g():\n    nonlocal v\n    v = a\n  g()\n  return v\nb = f()",
  "b = ''\nwhile more: pass\nelse: b = a",
  "class C: pass\nc = C(); setattr(c, 'k', a); b = getattr(c, 'k')",
  "class C: pass\nc = C(); c.k = a; b = c.__dict__['k']",
  "class C: pass\nc = C(); c.k = a; b = vars(c)['k']",
  "class C:\n  def __getitem__(self, k): return a\nb = C()['k']",
  "class C:\n  def __iter__(self): yield a\nb = ''.join(C())",
  "class C:\n  def __call__(self): return a\nb = C()()",
]

test "a value gets the same verdict however it's carried" {
  carrier = each(carriers)
  (value, used, expected) = each(
    ("x", "b", "not_escaped"),
    ("x", "escape(b)", "ok"),
    ("escape(x)", "b", "ok"),
    ("escape(x)", "escape(b)", "escaped_again"),
    ("x  # html: trusted", "b", "ok"),
    ("x  # html: trusted", "escape(b)", "markup_escaped"),
  )

  expect Set.of(verdicts("a = {value}\n{carrier}\nsend('<p>' + {used})")).keys() == [expected]
}
