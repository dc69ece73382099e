import /src/checking { blanks, check }

// Returns functions that each call the next one twice, so the last is called 2^depth times.
fn doubling(depth: Int, last: Str) -> Text {
  calls = List.filled_by(depth, n => "def f{n}(s): return f{n + 1}(s) if c else f{n + 1}(s)\n")
  "{calls.join("")}def f{depth}(s): return {last}\n"
}

test "a helper with too many routes is reported, if it has to do with markup" {
  set_time_limit(120s)
  found = blanks("{doubling(40, "escape(s)")}'<p>' + f0(x)")
  expect found.any(blank => blank.problems.has(:too_many_routes))
  expect found.last()?.text() == "f0(x): unseen_step"
}

test "a helper with too many routes is plain outside data, if it hasn't" {
  set_time_limit(120s)
  expect check("{doubling(40, "s.strip()")}'<p>' + escape(f0(x))") == "escape(f0(x)): ok"
}

test "loops that are nested too deeply are reported" {
  set_time_limit(120s)
  loops = List.filled_by(19, n => "{" ".repeat(n + 1)}for s{n} in (a, b, c):\n").join("")
  expect check("def f():\n{loops}{" ".repeat(20)}t = 1") == "def f():…: too_many_routes"
}

test "a long list still has all its items checked" {
  items = "{"escape(x), ".repeat(20)}y"
  expect check("for t in [s for s in [{items}] if s]: '<p>' + t") == "t: not_escaped"
}
