// Jinja's expressions, from the operators that bind least to those that bind most.
part of syntax

fn Parser.made(edit self, first: Int, take shape: Shape) -> Expression {
  Expression { id: @span_from(first), shape }
}

// Makes an expression around the one before it, as each link in a chain is.
fn Parser.wrapped(edit self, first: Int, take shape: Shape) -> Expression {
  @descend()
  @made(first, shape)
}

// Reads an expression, or a tuple that has no parentheses.
fn Parser.expressions(edit self, allows_if: Bool = true) -> Expression {
  first = @at
  only = @expression(allows_if)
  if @word() != "," { return only }

  var items: List<Expression> = [only]
  while @eat(",") and @token().kind is not :end and @word() is not ")" | "recursive" {
    items.push(@expression(allows_if))
  }

  @made(first, :list_of(items, true))
}

fn Parser.expression(edit self, allows_if: Bool = true) -> Expression fails Broken {
  (first, depth) = (@at, @depth)
  @descend()
  var result = @disjunction()
  while allows_if and @eat("if") {
    condition = @disjunction()
    otherwise = if @eat("else") { @expression() } else { @made(first, :undefined) }
    result = @wrapped(first, :conditional(condition, result, otherwise))
  }

  @depth = depth
  result
}

fn Parser.disjunction(edit self) -> Expression {
  first = @at
  var left = @conjunction()
  while @eat("or") { left = @wrapped(first, :disjunction(left, @conjunction())) }
  left
}

fn Parser.conjunction(edit self) -> Expression {
  first = @at
  var left = @negation()
  while @eat("and") { left = @wrapped(first, :conjunction(left, @negation())) }
  left
}

fn Parser.negation(edit self) -> Expression fails Broken {
  first = @at
  if not @eat("not") { return @comparison() }
  @descend()
  @made(first, :negation(@negation()))
}

fn Parser.comparison(edit self) -> Expression {
  first = @at
  left = @operation("+ -")
  operator = @word()
  var others = List<Expression>()
  loop {
    if @word() == "not" and @word(1) == "in" { @at += 1 }
    if @word() is not "==" | "!=" | "<" | "<=" | ">" | ">=" | "in" { break }
    @at += 1
    others.push(@operation("+ -"))
  }

  match (operator[..], others[..]) {
    (_, []) => left
    ("==", [right]) => @made(first, :equality(left, right))
    ("!=", [right]) => @made(first, :negation(@made(first, :equality(left, right))))
    else => @made(first, :comparison([left] + others))
  }
}

table operator_for(sign: Str) -> Operator {
  "+"  => :add
  "-"  => :subtract
  "*"  => :multiply
  "%"  => :modulo
  else => :arithmetic
}

// A power is only ever a number, so it needn't bind more than a product.
const product_signs = "* / // % **"

fn Parser.operation(edit self, signs: Str) -> Expression fails Broken {
  first = @at
  var left = @operand_of(signs)
  while signs.words().has(@word()) {
    operator = operator_for(@next(:operator, "an operator"))
    left = @wrapped(first, :operation(operator, left, @operand_of(signs)))
  }

  left
}

fn Parser.operand_of(edit self, signs: Str) -> Expression {
  if signs == product_signs { @filtered() } else { @joined() }
}

fn Parser.joined(edit self) -> Expression {
  first = @at
  only = @operation(product_signs)
  if @word() != "~" { return only }

  var operands: List<Expression> = [only]
  while @eat("~") { operands.push(@operation(product_signs)) }
  @made(first, :joined(operands))
}

fn Parser.filtered(edit self) -> Expression {
  (first, depth) = (@at, @depth)
  var subject = @signed()
  loop {
    if @eat("|") {
      subject = @filter(first, subject)
    } else if @eat("is") {
      subject = @test(first, subject)
    } else if @word() == "(" {
      subject = @wrapped(first, :call(subject, @arguments()))
    } else {
      @depth = depth
      return subject
    }
  }
}

fn Parser.dotted_name(edit self) -> Text {
  var name = @name()
  while @eat(".") { name.add(".{@name()}") }
  name
}

fn Parser.filter(edit self, first: Int, take subject: Expression) -> Expression {
  @wrapped(first, :filtered(subject, @dotted_name(), @arguments()))
}

fn Parser.test(edit self, first: Int, take subject: Expression) -> Expression {
  is_negated = @eat("not")
  name = @dotted_name()
  has_bare_argument = @word() is "[" | "\{"
    or (@token().kind is :name | :string | :number and @word() is not "else" | "or" | "and")
  arguments: List<Argument> = if has_bare_argument {
    [Argument { passing: :position, source: @postfixed() }]
  } else {
    @arguments()
  }

  tested = @wrapped(first, :tested(subject, name, arguments))
  if is_negated { @made(first, :negation(tested)) } else { tested }
}

fn Parser.signed(edit self) -> Expression fails Broken {
  first = @at
  if not (@eat("-") or @eat("+")) { return @postfixed() }
  is_minus = @word(-1) == "-"
  @descend()
  operand = @signed()
  if is_minus and operand.shape is :number(some(number)) { return @made(first, :number(-number)) }
  @made(first, :operation(:arithmetic, @made(first, :number(0)), operand))
}

fn Parser.postfixed(edit self) -> Expression {
  first = @at
  var owner = @made(first, @primary())
  loop {
    if @eat(".") {
      shape: Shape = if @token().kind is :number {
        :subscript(owner, @made(@at, @primary()))
      } else {
        :attribute(owner, @name())
      }

      owner = @wrapped(first, shape)
    } else if @eat("[") {
      owner = @wrapped(first, @subscript(owner))
    } else if @word() == "(" {
      owner = @wrapped(first, :call(owner, @arguments()))
    } else {
      return owner
    }
  }
}

fn Parser.subscript(edit self, take owner: Expression) -> Shape {
  var bounds = List<Expression>(), is_slice = false
  loop {
    if @word() is not ":" | "]" { bounds.push(@expression()) }
    if not (@eat(":") or @eat(",")) { break }
    is_slice = true
  }

  @need("]")
  if not is_slice and bounds is [key] { :subscript(owner, key) } else { :sliced(owner, bounds) }
}

// Moves to the next item of a list with commas. Returns false, having passed `closing`, at its end.
fn Parser.has_item(edit self, closing: Str, is_first: Bool) -> Bool {
  if (is_first or @eat(",")) and @word() != closing { return true }
  @need(closing)
  false
}

fn Parser.primary(edit self) -> Shape {
  if @token().kind is :number { return :number(@next(:number, "a number").to_int()) }
  if @token().kind is :string {
    var text = ""
    while @token().kind is :string { text.add(unquoted(@next(:string, "a string"))) }
    return :text(text)
  }

  if @eat("(") {
    if @eat(")") { return :list_of([], true) }
    inner = @expressions()
    @need(")")
    return take inner.shape
  }

  if @eat("[") {
    var items = List<Expression>()
    while @has_item("]", items.is_empty()) { items.push(@expression()) }
    return :list_of(items, false)
  }

  if @eat("\{") {
    var pairs = List<(Expression, Expression)>()
    while @has_item("}", pairs.is_empty()) {
      key = @expression()
      @need(":")
      pairs.push((key, @expression()))
    }

    return :dict_of(pairs)
  }

  name = @next(:name, "an expression")
  match name[..] {
    "true" | "True" => :truth(true)
    "false" | "False" => :truth(false)
    "none" | "None" => :nothing
    else => :variable(name)
  }
}

// Reads the arguments in parentheses, if any follow.
fn Parser.arguments(edit self) -> List<Argument> {
  var arguments = List<Argument>()
  if not @eat("(") { return arguments }
  while @has_item(")", arguments.is_empty()) {
    arguments.push(Argument { passing: @passing(), source: @expression() })
  }

  arguments
}

fn Parser.passing(edit self) -> Passing {
  if @eat("*") { return :spread }
  if @eat("**") { return :spread_keywords }
  if @word(1) != "=" { return :position }
  name = @name()
  @need("=")
  :keyword(name)
}

// Returns what a quoted string stands for. Its backslashes work as Python's do.
fn unquoted(quoted: Str) -> Text {
  var text = "", rest = quoted[1..quoted.size - 1]
  while rest.find('\\') is some(at) {
    (meaning, size) = read_escape(rest[at + 1..])
    text.add(rest[..at] + meaning)
    rest = rest[at + 1 + size..]
  }

  text + rest
}

// Returns the meaning of what follows a backslash, and its size.
fn read_escape(text: Str) -> (Text, Int) {
  code = match text[0] {
    '\\' | '\'' | '"' => return (text[..1], 1)
    '\n' => return ("", 1)
    'x' => character_code(text, 1, 3, 16)
    'u' => character_code(text, 1, 5, 16)
    'U' => character_code(text, 1, 9, 16)
    _ if "abtnvfr".find(text[0]) is some(at) => return ("{Char(u8(7 + at))}", 1)
    else => character_code(text, 0, min(text.bytes.skip(0, ascii_set("01234567")), 3), 8)
  }

  code else ("\\", 0)
}

fn character_code(text: Str, start: Int, end: Int, radix: Int) -> (Text, Int)? {
  number = try (try text.slice(start, end)).parse_digits(radix)
  ("{try Char.of(u32(number))}", end)
}
