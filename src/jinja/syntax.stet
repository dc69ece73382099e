// A Jinja template's syntax tree, and its parser. Nothing in a template is ever run.
part expressions

import /src/python { Operator, Passing }
import ./tokens { Broken, Kind, Spacing, Token }

pub data Span { start: Int, end: Int }

pub data Expression { id: Int, shape: Shape }  // The id is the index of its span.

pub type Shape =
  | text(Text)
  | number(Int?)
  | truth(Bool)
  | nothing
  | undefined  // what a conditional without an `else` gives
  | variable(Text)
  | attribute(Expression, Text)
  | subscript(Expression, Expression)
  | sliced(Expression, bounds: List<Expression>)
  | call(Expression, List<Argument>)
  | filtered(Expression, name: Text, List<Argument>)
  | tested(Expression, name: Text, List<Argument>)
  | operation(Operator, Expression, Expression)
  | joined(List<Expression>)  // by ~
  | conditional(condition: Expression, then: Expression, otherwise: Expression)
  | conjunction(Expression, Expression)
  | disjunction(Expression, Expression)
  | negation(Expression)
  | equality(Expression, Expression)
  | comparison(List<Expression>)  // any other, which may go either way
  | list_of(List<Expression>, is_tuple: Bool)
  | dict_of(List<(Expression, Expression)>)

pub data Argument { passing: Passing, source: Expression }

type Parser {
  source: Str,
  tokens: List<Token>,
  mistake: Broken?,  // why the tokens stop early, if they do
  at: Int = 0,
  depth: Int = 0,
  spans: List<Span> = [],
}

fn Parser.new(source: Str, spacing: Spacing) -> Parser {
  (found, mistake) = tokens.split(source, spacing)
  Parser { source, tokens: found, mistake }
}

fn Parser.token(self, ahead: Int = 0) -> Token { @tokens[min(@at + ahead, @tokens.size - 1)] }

// Returns a coming name or operator, or "" for any other token.
fn Parser.word(self, ahead: Int = 0) -> Text {
  token = @token(ahead)
  if token.kind is :name | :operator { @source[token.start..token.end] } else { "" }
}

fn Parser.eat(edit self, word: Str) -> Bool {
  is_next = @word() == word
  if is_next { @at += 1 }
  is_next
}

fn Parser.broken(self, message: Str) -> Broken {
  if @token().kind is :end_of_template and @mistake is some(mistake) { return mistake }
  Broken { at: @token().start, message }
}

fn Parser.need(edit self, word: Str) {
  if not @eat(word) { fail @broken("expected '{word}'") }
}

fn Parser.next(edit self, kind: Kind, description: Str) -> Text {
  token = @token()
  if token.kind != kind { fail @broken("expected {description}") }
  @at += 1
  @source[token.start..token.end]
}

fn Parser.name(edit self) -> Text { @next(:name, "a name") }

// Returns the id of what has been read since the token `first`.
fn Parser.span_from(edit self, first: Int) -> Int {
  @spans.push(Span { start: @tokens[first].start, end: @tokens[@at - 1].end })
  @spans.size - 1
}

// Jinja itself runs out of stack well before this.
const max_nesting = 1000

fn Parser.descend(edit self) {
  @depth += 1
  if @depth > max_nesting { fail @broken("the template is nested too deeply") }
}
