// Jinja's tags.
part of syntax

// Reads up to the name of a tag that's one of `closings`, or to the template's end.
fn Parser.statements(edit self, closings: Str) -> List<Statement> fails Broken {
  depth = @depth
  @descend()
  var body = List<Statement>()
  while @token().kind is not :end_of_template {
    token = @token()
    @at += 1
    match token.kind {
      :text => body.push(:text(@span_from(@at - 1), @source[token.start..token.end]))
      :tag_start if closings.words().has(@word()) => break
      else => {
        if token.kind is :tag_start {
          body.append(@tag())
        } else {
          body.push(:output(@expressions()))
        }

        _ = @next(:end, "the end of the tag")
      }
    }
  }

  @depth = depth
  body
}

// Ends a tag and reads its body. `first` is the token that has the tag's name.
fn Parser.body(edit self, first: Int, closings: Str) -> List<Statement> {
  _ = @eat(":")
  _ = @next(:end, "the end of the tag")
  body = @statements(closings)
  if @token().kind is not :end_of_template { return body }
  fail @mistake
    else Broken { at: @tokens[first].start, message: "'{@word(first - @at)}' isn't closed" }
}

fn Parser.closed_body(edit self, first: Int) -> List<Statement> {
  closing = "end{@word(first - @at)}"
  body = @body(first, closing)
  @need(closing)
  body
}

fn Parser.tag(edit self) -> List<Statement> {
  first = @at
  name = @name()
  statement: Statement = match name[..] {
    "if" => @branch(first)
    "for" => @for_loop(first)
    "set" => @assignment(first)
    "with" => @with_block(first)
    "autoescape" => :autoescape(@expression(), @closed_body(first))
    "filter" => :filter_block(@captured(first, is_filtered: true))
    "print" => :output(@expression())
    "extends" => :extends(@expression())
    "block" => @block(first)
    "include" => {
      included = @expression()
      if @eat("ignore") { @need("missing") }
      :include(included, @context() else true)
    }
    "macro" => :assign(@variable(), @macro(first, @parameters()))
    "call" => @call_block(first)
    "import" => {
      imported = @expression()
      @need("as")
      :assign(@variable(), @made(first, :imported(imported, @context() else false)))
    }
    "from" => return @imports(first)
    else => @unknown_tag(first, name)
  }

  [statement]
}

fn Parser.branch(edit self, first: Int) -> Statement {
  var ways = List<(Expression, List<Statement>)>()
  while ways.is_empty() or @eat("elif") {
    ways.push((@expressions(allows_if: false), @body(first, "elif else endif")))
  }

  :branch(ways, @otherwise(first))
}

fn Parser.otherwise(edit self, first: Int) -> List<Statement> {
  if @name() == "else" { @closed_body(first) } else { [] }
}

fn Parser.for_loop(edit self, first: Int) -> Statement {
  target = @targets()
  @need("in")
  items = @expressions(allows_if: false)
  condition = if @eat("if") { some(@expression()) } else { none }
  _ = @eat("recursive")
  body = @body(first, "else endfor")
  otherwise = @otherwise(first)
  @loops.push(Loop { target, items, condition, body, otherwise })
  :for_loop(@loops.size - 1)
}

fn Parser.variable(edit self) -> Expression { @made(@at, :variable(@name())) }

fn Parser.targets(edit self) -> Expression {
  (first, depth) = (@at, @depth)
  var items: List<Expression> = [@postfixed()]
  while @eat(",") { items.push(@postfixed()) }
  if not items.all(is_target) { fail @broken("that can't be assigned to") }
  @depth = depth
  if items is [only] { only } else { @made(first, :list_of(items, true)) }
}

fn is_target(expression: Expression) -> Bool {
  match expression.shape {
    :variable(_) | :attribute(Expression { shape: :variable(_), .. }, _) => true
    :list_of(items, true) => items.all(is_target)
    else => false
  }
}

fn Parser.assignment(edit self, first: Int) -> Statement {
  target = @targets()
  if @eat("=") { return :assign(target, @expressions()) }
  source = Expression { id: target.id, shape: :set_block(@captured(first, @eat("|"))) }
  :assign(target, source)
}

// Reads any filters, and then the body that they're applied to.
fn Parser.captured(edit self, first: Int, is_filtered: Bool) -> Expression {
  depth = @depth
  var filters = List<(Text, List<Argument>, Int)>()
  while is_filtered and (filters.is_empty() or @eat("|")) {
    @descend()
    filters.push((@dotted_name(), @arguments(), @span_from(first)))
  }

  var result = Expression { id: @span_from(first), shape: :captured(@closed_body(first)) }
  for (name, arguments, id) in take filters {
    result = Expression { id, shape: :filtered(result, name, arguments) }
  }

  @depth = depth
  result
}

fn Parser.with_block(edit self, first: Int) -> Statement {
  var assignments = List<(Expression, Expression)>()
  while @token().kind is not :end and (assignments.is_empty() or @eat(",")) {
    target = @targets()
    @need("=")
    assignments.push((target, @expression()))
  }

  :with_block(assignments, @closed_body(first))
}

fn Parser.block(edit self, first: Int) -> Statement {
  name = @name()
  if @blocks.has(name) { fail @broken("the block '{name}' is defined twice") }
  @blocks[name] = []
  id = @span_from(first)
  is_scoped = @eat("scoped")
  _ = @eat("required")
  body = @closed_body(first)
  @blocks[name] = body
  _ = @eat(name)
  :block(id, name, is_scoped)
}

// Reads `with context` or `without context`, if either follows.
fn Parser.context(edit self) -> Bool? {
  if @word() is not "with" | "without" or @word(1) != "context" { return none }
  @at += 2
  @word(-2) == "with"
}

fn Parser.parameters(edit self) -> List<(Text, Expression?)> {
  var parameters = List<(Text, Expression?)>()
  @need("(")
  while @has_item(")", parameters.is_empty()) {
    parameters.push((@name(), if @eat("=") { some(@expression()) } else { none }))
  }

  parameters
}

fn Parser.macro(edit self, first: Int, take parameters: List<(Text, Expression?)>) -> Expression {
  id = @span_from(first)
  body = @closed_body(first)
  @macros.push(Macro { id, parameters, body })
  Expression { id, shape: :macro(@macros.size - 1) }
}

// The block's body is a macro, which is passed as `caller`.
fn Parser.call_block(edit self, first: Int) -> Statement {
  parameters = if @word() == "(" { @parameters() } else { [] }
  call = @expression()
  :call(callee, arguments) = call.shape else fail @broken("expected a call")
  caller = Argument { passing: :keyword("caller"), source: @macro(first, parameters) }
  :call_block(Expression { id: call.id, shape: :call(callee, arguments + [caller]) })
}

fn Parser.imports(edit self, first: Int) -> List<Statement> {
  imported = @expression()
  module = @made(first, :variable("<module>"))
  @need("import")
  var assignments = List<Statement>()
  while assignments.is_empty() or (@eat(",") and @word(1) != "context") {
    name = @name()
    member = @made(@at - 1, :attribute(module, name))
    target = if @eat("as") { @variable() } else { @made(@at - 1, :variable(name)) }
    assignments.push(:assign(target, member))
  }

  [Statement.assign(module, @made(first, :imported(imported, @context() else false)))] + assignments
}

// Only an extension knows what its tag does, so any body is skipped with it.
fn Parser.unknown_tag(edit self, first: Int, name: Str) -> Statement {
  if name.starts_with("end") or name is "elif" | "else" { fail @broken("unexpected '{name}'") }
  while @token().kind is not :end | :end_of_template { @at += 1 }
  id = @span_from(first)
  closing = "end{name}"
  var open = 1
  for at in @at..@tokens.size - 1 {
    if @tokens[at].kind is not :tag_start { continue }
    next = @source[@tokens[at + 1].start..@tokens[at + 1].end]
    if next == name { open += 1 } else if next == closing { open -= 1 }
    if open == 0 {
      @at = at
      break
    }
  }

  while @token().kind is not :end | :end_of_template { @at += 1 }
  :unfollowed(id)
}
