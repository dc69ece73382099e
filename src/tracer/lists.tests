import /src/checking { check }

test "the pieces of a list are scanned in order" {
  expect check(`p = ['<a href="/', quote(u), '">']; p.append(escape(t)); "".join(p)`)
    == "quote(u): ok; escape(t): ok"
  expect check(`p = [escape(u)]; p.insert(0, '<a href="/'); "".join(p)`)
    == "escape(u): needs_encoding"
  expect check(`'<a href="' + '">'.join([escape(u), t])`) == "escape(u): ok; t: not_escaped"
}

test "a list is changed through any of its names" {
  expect check("def add(out): out.append(t)\np = ['<p>']; add(p); ''.join(p)") == "t: not_escaped"
  expect check(`p = ['<p>']; q = p; q += [t]; "".join(p)`) == "t: not_escaped"
  expect check(`p = ['<p>']; add = p.append; add(t); "".join(p)`) == "t: not_escaped"
  expect check(`p = ['<p>']; q = p.copy(); q.append(t); "".join(p + [u])`) == "u: not_escaped"
}

test "what a branch appends stays together" {
  link = "p = ['<p>']\nif c: p.extend(['<a href=\"', escape(u), '\">'])\n"
  expect check("{link}p.append(escape(t)); ''.join(p)") == "escape(u): ok; escape(t): ok"
  expect check("p = []\nif c: p.append('<a href=\"')\np.append(escape(t)); ''.join(p)")
    == "escape(t): branches_differ"
}

test "items are told apart by position, when that's known" {
  expect check(`a, *_, b = escape(x), 1, y; f"<p>{a}{b}"`) == "a: ok; b: not_escaped"
  expect check(`p = [x, y]; p[0] = escape(x); f"<p>{p[-2]}{p[i]}"`)
    == "p[-2]: ok; p[i]: not_escaped"
}

test "a returned list is one page, and a returned tuple isn't" {
  expect check("def f(t): return ['<p>', t]") == "t: not_escaped"
  expect check("def f(t): return t, '<p>' + escape(t)") == "escape(t): ok"
}

test "cutting escaped text can split an entity" {
  expect check(`f"<p>{escape(t[:9])}{escape(t)[:9]}"`)
    == "escape(t[:9]): ok; escape(t)[:9]: cut_entity"
}

test "unseen code that's given a list is given its items" {
  expect check(`t = pick([[escape(x)]]); "<p>" + escape(t)`) == "escape(t): unseen_step"
}

test "an index can pick any item of a list that has been reordered" {
  pick = each(
    "p.reverse(); t = p[0]",
    "p.sort(); t = p[0]",
    "t = sorted(p)[0]",
    "t, _ = reversed(p)",
    "t = ([''] + sorted(p))[1]",
    "t = sorted([x, escape(x)]).pop()",
  )

  expect check("p = [escape(x), x]; {pick}; '<p>' + t") == "t: not_escaped"
}

test "a loop over a sorted list still meets each item once" {
  script = "p = [\{'t': x}, \{'t': 'Q&A'}]\nfor s in sorted(p, key=f): s['t'] = escape(s['t'])\n"
  expect check("{script}t = p[1]['t']; '<p>' + t") == "t: ok"
}

test "rows that are chained together are one page" {
  rows = "('<td>', s.title, '</td>') for s in stories"
  expect check("from itertools import chain; ''.join(chain.from_iterable({rows}))")
    == "s.title: not_escaped"
}

test "pieces keep their order, however a list is put together from others" {
  pieces = each(
    "row + row",
    "row * 2",
    "len(xs) * row",
    "row * n",
    "[*row, *row]",
    "sum([row, row], row)",
    "chain(row, row)",
    "chain.from_iterable([row, row])",
    "chain.from_iterable(row for _ in xs)",
    "piece for each in [row, row] for piece in each",
  )

  row = each("['<a href=\"/', t, '\">']", "('<a href=\"/', t, '\">')")
  (value, expected) = each(("quote(x)", "t: ok"), ("escape(x)", "t: needs_encoding"))
  result = check("from itertools import chain; t = {value}; row = {row}\nsend(''.join({pieces}))")
  expect result.replace("piece:", "t:") == expected
}

test "the next item moves up when the first item is taken" {
  expect check("p = [escape(x), y]; p.pop(0); '<p>' + p[0]") == "p[0]: not_escaped"
}

// A change to the list `p` of three items, and the old position of each item that's then in it.
const list_changes: List<(Text, List<Int>)> = [
  ("p.pop()", [0, 1]),
  ("p.pop(0)", [1, 2]),
  ("p.pop(-2)", [0, 2]),
  ("p.remove(p[0])", [1, 2]),
  ("del p[0]", [1, 2]),
  ("del p[-1]", [0, 1]),
  ("del p[:2]", [2]),
  ("del (q, p[1])", [0, 2]),
  ("p = deque(p); p.popleft()", [1, 2]),
  ("p = deque(p); p.rotate()", [2, 0, 1]),
  ("p.reverse()", [2, 1, 0]),
  ("random.shuffle(p)", [1, 2, 0]),
  ("p = p[1:]", [1, 2]),
  ("p[:1] = []", [1, 2]),
  ("p.insert(1, p[2])", [0, 2, 1, 2]),
  ("p = [t for t in reversed(p)]", [2, 1, 0]),
  ("p = list(map(str, sorted(p)))", [1, 2, 0]),
  ("q = p; p = []\nfor t in sorted(q): p.append(t)", [2, 0, 1]),
]

test "an index is reported if the item that it really picks is raw" {
  (change, positions) = each(list_changes)
  index = each(0..positions.size)
  items = List.filled_by(3, at => if at == positions[index] { "x" } else { "escape(x)" })
  from = each(0, positions.size)
  start = "import random; from collections import deque\np = [{items.join(", ")}]"
  expect check("{start}\n{change}\nv = p[{index - from}]; '<p>' + v") == "v: not_escaped"
}
