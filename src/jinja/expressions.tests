fn parsed(code: Str) -> Expression {
  source = "\{\{ {code} }}"
  var parser = Parser.new(source, Spacing {})
  parser.at = 1
  expression = parser.expressions()
  _ = parser.next(:end, "the end")
  expression
}

// Writes an expression with its grouping made plain.
fn grouped(expression: Expression) -> Text {
  match expression.shape {
    :variable(name) | :text(name) => name
    :number(number) => "{number else 0}"
    :undefined => "undefined"
    :attribute(owner, name) => group(".{name}", [owner])
    :subscript(owner, key) => group("item", [owner, key])
    :sliced(owner, bounds) => group("slice", [owner] + bounds)
    :call(callee, arguments) => group("call", [callee] + arguments.map(each => each.source))
    :filtered(subject, name, arguments) | :tested(subject, name, arguments) =>
      group(name, [subject] + arguments.map(each => each.source))
    :operation(operator, left, right) => group(operator.name, [left, right])
    :joined(operands) => group("~", operands)
    :conditional(condition, then, otherwise) => group("if", [condition, then, otherwise])
    :conjunction(left, right) => group("and", [left, right])
    :disjunction(left, right) => group("or", [left, right])
    :equality(left, right) => group("==", [left, right])
    :negation(operand) => group("not", [operand])
    :comparison(operands) => group("compare", operands)
    :list_of(items, _) => group("list", items)
    else => "other"
  }
}

fn group(name: Str, operands: [Expression]) -> Text { "({name} {operands.map(grouped).join(" ")})" }

test "operators bind as they do in Jinja" {
  expect grouped(parsed("a + b ~ c|e * 2")) == "(add a (~ b (multiply (e c) 2)))"
  expect grouped(parsed("(a ~ b)|f(c, d=1,)|g")) == "(g (f (~ a b) c 1))"
  expect grouped(parsed("a or not b and c != d")) == "(or a (and (not b) (not (== c d))))"
  expect grouped(parsed("a if b else c if d")) == "(if b a (if d c undefined))"
  expect grouped(parsed("a is not odd or b is by 3 and c not in d"))
    == "(or (not (odd a)) (and (by b 3) (compare c d)))"
  expect grouped(parsed("a.b.0[-1][1:](*c), [d],"))
    == "(list (call (slice (item (item (.b a) 0) -1) 1) c) (list d))"
}

test "a string's escapes are decoded" {
  expect grouped(parsed(`"\x3c\u0026\76" '\'\n\\\é'`)) == "<&>'\n\\\\é"
}

test "a broken expression is refused" {
  expect parsed(
    each("", "a|", "a b", "a.", "(a", "[a b]", "f(a b)", "a if", "a[1 2]", "a ~")
  ) fails Broken { .. }
}

test "an expression that's too deep is refused, and a wide one isn't" {
  deep = each(
    "(".repeat(9999),
    "-".repeat(9999) + "a",
    "not ".repeat(9999) + "a",
    "a" + "|e".repeat(9999),
  )
  expect parsed(deep) fails Broken { message: "the template is nested too deeply", .. }
  expect parsed("a" + " ~ a.b|e".repeat(9999)).shape is :joined(_)
}
