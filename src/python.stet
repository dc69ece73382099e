// A script's syntax tree, cut down to what decides where text goes. python.py answers the port with
// Python's ast module, and never runs the script.

pub data Script {
  body: List<Statement>,
  functions: List<Function>,
  // A result can only nest so deep, so the deeper parts of the tree are kept here by index.
  deep_expressions: List<Expression>,
  deep_blocks: List<List<Statement>>,
  excerpts: List<Excerpt>,  // by each expression's id
  // For a constant that may be a Jinja template, the byte at which each later line of the script
  // starts.
  line_starts: Map<Int, List<Int>>,
  imports_jinja: Bool,
}

pub data Excerpt { line: Int, text: Text }

// What a report can quote from a script, or from a template's file.
pub data Listing { path: Text, excerpts: List<Excerpt>, is_template: Bool = false }

pub data Function {
  id: Int,
  parameters: List<Parameter>,
  body: List<Statement>,
  globals: List<Text>,
  nonlocals: List<Text>,
  is_generator: Bool,
  is_trusted: Bool,  // of its result
}

pub type ParameterKind = ordinary | keyword_only | extra_positions | extra_keywords

// A name may have dots, as dt.date does.
pub type Annotation =
  | other
  | number
  | markup
  | named(Text)
  | collection(Annotation)
  | optional(Annotation)

pub fn Annotation.innermost_name(self) -> Text? {
  match self {
    :named(name) => name
    :collection(inner) | :optional(inner) => inner.innermost_name()
    :other | :number | :markup => none
  }
}

pub data Parameter {
  id: Int,
  name: Text,
  kind: ParameterKind,
  default: Expression?,
  annotation: Annotation,
  is_trusted: Bool,
}

pub type Statement =
  | evaluate(Expression)
  | assign(targets: List<Expression>, source: Expression)
  | update(target: Expression, operator: Operator, source: Expression)
  | branch(condition: Expression, then: List<Statement>, otherwise: List<Statement>)
  | for_loop(target: Expression, items: Expression, body: List<Statement>, after: List<Statement>)
  | while_loop(condition: Expression, body: List<Statement>, after: List<Statement>)
  | attempt(Attempt)
  | give(Expression)  // return
  | jump(Jump)
  | import_all(Expression)
  | deep_block(index: Int)

pub type Jump = returning | breaking | continuing | raising

pub data Attempt {
  body: List<Statement>,
  handlers: List<List<Statement>>,
  on_success: List<Statement>,
  cleanup: List<Statement>,
}

pub data Expression { id: Int, shape: Shape }

pub type Operator = add | subtract | modulo | multiply | merge | arithmetic

pub type Shape =
  | text(Text)
  | number(Int?)
  | truth(Bool)
  | nothing
  | variable(Text)
  | attribute(Expression, Text)
  | subscript(Expression, Expression)
  | sliced(Expression, bounds: List<Expression>)
  | call(Expression, List<Argument>)
  | formatted(List<Field>)
  | operation(Operator, List<Expression>)  // applied from the left
  | conditional(condition: Expression, then: Expression, otherwise: Expression)
  | conjunction(Expression, Expression)
  | disjunction(Expression, Expression)
  | negation(Expression)
  | equality(Expression, Expression)
  | comparison(List<Expression>)  // any other test, which may go either way
  | list_of(List<Argument>)
  | tuple_of(List<Argument>)
  | dict_of(List<Argument>)         // each is a pair, or is spread
  | comprehension(List<Statement>)  // the list of what these statements yield
  | yielded(Argument)
  | bound(target: Expression, source: Expression)
  | function(index: Int)
  | decorated(decorator: Expression, target: Expression)
  | class_of(bases: List<Expression>, fields: List<Parameter>, body: List<Statement>)
  | imported(level: Int, dotted_name: Text)
  | part_of(Expression)  // what a pattern captures
  | trusted(Expression)
  | deep_expression(index: Int)

// A piece of an f-string. Its format has a {} for each of `nested`, as for {price:{width}}.
pub data Field { source: Expression, is_repr: Bool, format: Text, nested: List<Expression> }

pub type Passing = position | keyword(Text) | spread | spread_keywords

pub data Argument { passing: Passing, source: Expression }

pub data Unreadable { line: Int?, message: Text }

pub port Parser {
  parse(source: [u8]) readonly -> Script fails Unreadable
}
