// A Jinja template's syntax tree, and its parser. Nothing in a template is ever run.
part expressions
part statements

import /src/python { Operator, Passing }
import ./tokens { Broken, Kind, Spacing, Token }

pub data Template {
  body: List<Statement>,
  blocks: Map<Text, List<Statement>>,
  macros: List<Macro>,
  loops: List<Loop>,
  spans: List<Span>,
}

pub data Macro { id: Int, parameters: List<(Text, Expression?)>, body: List<Statement> }

pub data Loop {
  target: Expression,
  items: Expression,
  condition: Expression?,
  body: List<Statement>,
  otherwise: List<Statement>,
}

pub type Statement =
  | text(id: Int, Text)
  | output(Expression)  // {{ … }}
  | filter_block(Expression)
  | call_block(Expression)
  | branch(List<(Expression, List<Statement>)>, otherwise: List<Statement>)
  | for_loop(index: Int)
  | assign(target: Expression, source: Expression)  // also for a macro or an import
  | with_block(List<(Expression, Expression)>, body: List<Statement>)
  | autoescape(setting: Expression, body: List<Statement>)
  | include(name: Expression, with_context: Bool)
  | extends(name: Expression)
  | block(id: Int, name: Text, is_scoped: Bool)
  | unfollowed(id: Int)  // a tag that isn't one of Jinja's own

pub data Span { start: Int, end: Int }

pub data Expression { id: Int, shape: Shape }  // The id is the index of its span.

pub type Shape =
  | text(Text)
  | number(Int?)
  | truth(Bool)
  | nothing
  | undefined  // what a conditional without an `else` gives
  | variable(Text)
  | attribute(Expression, Text)
  | subscript(Expression, Expression)
  | sliced(Expression, bounds: List<Expression>)
  | call(Expression, List<Argument>)
  | filtered(Expression, name: Text, List<Argument>)
  | tested(Expression, name: Text, List<Argument>)
  | operation(Operator, Expression, Expression)
  | joined(List<Expression>)  // by ~
  | conditional(condition: Expression, then: Expression, otherwise: Expression)
  | conjunction(Expression, Expression)
  | disjunction(Expression, Expression)
  | negation(Expression)
  | equality(Expression, Expression)
  | comparison(List<Expression>)  // any other, which may go either way
  | list_of(List<Expression>, is_tuple: Bool)
  | dict_of(List<(Expression, Expression)>)
  // These are what tags make.
  | captured(List<Statement>)  // the output of a `filter` or a `set` block
  | set_block(Expression)
  | macro(index: Int)
  | imported(name: Expression, with_context: Bool)

pub data Argument { passing: Passing, source: Expression }

type Parser {
  source: Str,
  tokens: List<Token>,
  mistake: Broken?,  // why the tokens stop early, if they do
  at: Int = 0,
  depth: Int = 0,
  spans: List<Span> = [],
  blocks: Map<Text, List<Statement>> = Map(),
  macros: List<Macro> = [],
  loops: List<Loop> = [],
}

pub fn parse(source: Str, spacing: Spacing) -> Template {
  var parser = Parser.new(source, spacing)
  body = parser.statements("")
  if parser.mistake is some(mistake) { fail mistake }
  Parser { blocks, macros, loops, spans, .. } = take parser
  Template { body, blocks, macros, loops, spans }
}

fn Parser.new(source: Str, spacing: Spacing) -> Parser {
  (found, mistake) = tokens.split(source, spacing)
  Parser { source, tokens: found, mistake }
}

fn Parser.token(self, ahead: Int = 0) -> Token { @tokens[min(@at + ahead, @tokens.size - 1)] }

// Returns a coming name or operator, or "" for any other token.
fn Parser.word(self, ahead: Int = 0) -> Text {
  token = @token(ahead)
  if token.kind is :name | :operator { @source[token.start..token.end] } else { "" }
}

fn Parser.eat(edit self, word: Str) -> Bool {
  is_next = @word() == word
  if is_next { @at += 1 }
  is_next
}

fn Parser.broken(self, message: Str) -> Broken {
  if @token().kind is :end_of_template and @mistake is some(mistake) { return mistake }
  Broken { at: @token().start, message }
}

fn Parser.need(edit self, word: Str) {
  if not @eat(word) { fail @broken("expected '{word}'") }
}

fn Parser.next(edit self, kind: Kind, description: Str) -> Text {
  token = @token()
  if token.kind != kind { fail @broken("expected {description}") }
  @at += 1
  @source[token.start..token.end]
}

fn Parser.name(edit self) -> Text { @next(:name, "a name") }

// Returns the id of what has been read since the token `first`.
fn Parser.span_from(edit self, first: Int) -> Int {
  @spans.push(Span { start: @tokens[first].start, end: @tokens[@at - 1].end })
  @spans.size - 1
}

// Jinja itself runs out of stack well before this.
const max_nesting = 1000

fn Parser.descend(edit self) {
  @depth += 1
  if @depth > max_nesting { fail @broken("the template is nested too deeply") }
}
