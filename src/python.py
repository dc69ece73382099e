"""The Python side of python.stet. It parses a script and reshapes the tree, and runs none of it."""

import ast
import contextlib
import gc
import importlib.util
import io
import itertools
import re
import sys
import tokenize
import warnings

from stet import (
    Annotation, Argument, Attempt, Excerpt, Expression, Field, Function, Jump, Operator,
    Parameter, ParameterKind, Passing, Script, Shape, Statement, Unreadable,
)

# A script's warnings, such as for an odd backslash, aren't ours to print.
warnings.simplefilter("ignore")
# Reshaping takes a few frames for each level of a tree that Python itself accepts.
sys.setrecursionlimit(20_000)
# The trees have no cycles, and looking for some takes most of the time on a large script.
gc.disable()

EXCERPT_SIZE = 60
MAX_NESTING = 16
OPERATORS = {
    ast.Add: Operator.add, ast.Sub: Operator.subtract, ast.Mod: Operator.modulo,
    ast.Mult: Operator.multiply, ast.BitOr: Operator.merge,
}
ANNOTATIONS = {
    "int": Annotation.number, "float": Annotation.number, "bool": Annotation.number,
    "Markup": Annotation.markup, "SafeString": Annotation.markup,
}
COLLECTIONS = {"list", "List", "Sequence", "Iterable"}
JUMPS = {ast.Break: Jump.breaking, ast.Continue: Jump.continuing}


def parse(source):
    try:
        text = importlib.util.decode_source(source)
        return Lowering(text).script(ast.parse(text))
    except SyntaxError as error:
        raise Unreadable(error.lineno or None, valid_text(error.msg))
    except (ValueError, LookupError) as error:
        raise Unreadable(None, valid_text(str(error)))
    except (RecursionError, MemoryError):
        raise Unreadable(None, "the script is nested too deeply")


def valid_text(text):
    return text.encode(errors="replace").decode()


def trusted_lines(text):
    if "trusted" not in text:
        return set()
    tokens = tokenize.generate_tokens(io.StringIO(text).readline)
    return {
        token.start[0] for token in tokens
        if token.type == tokenize.COMMENT and re.search(r"#\s*html:\s*trusted\b", token.string)
    }


def line_starts(source):
    """Returns the byte of a string constant at which each later line of its source starts."""
    starts, size = [], 0
    for token in tokenize.generate_tokens(io.StringIO(f"({source})").readline):
        if token.type == tokenize.STRING:
            prefix, quote = re.match("""(\\w*)('{3}|"{3}|.)""", token.string).groups()
            lines = io.StringIO(token.string[len(prefix + quote):-len(quote)])
            for earlier, line in enumerate(lines, token.start[0] - 1):
                starts += [size] * (earlier - len(starts))
                size += len(valid_text(ast.literal_eval(prefix + quote + line + quote)).encode())
    return starts


def has_jinja(node):
    return isinstance(node, ast.Constant) and isinstance(node.value, str) and re.search("{[{%#]", node.value)


def name_of(node):
    return getattr(node, "id", None) or getattr(node, "attr", None)


def dotted_name(node):
    if isinstance(node, ast.Attribute):
        owner = dotted_name(node.value)
        return owner and f"{owner}.{node.attr}"
    return node.id if isinstance(node, ast.Name) else None


def members_of(node):
    """Returns the types that an annotation allows, with None for None."""
    match node:
        case ast.Constant(None):
            return [None]
        case ast.Constant(str(text)):
            with contextlib.suppress(SyntaxError, ValueError):
                return members_of(ast.parse(f"({text})", mode="eval").body)
        case ast.BinOp(left, ast.BitOr(), right):
            return members_of(left) + members_of(right)
        case ast.Subscript(generic, inner) if name_of(generic) == "Optional":
            return members_of(inner) + [None]
        case ast.Subscript(generic, ast.Tuple(items)) if name_of(generic) == "Union":
            return [member for item in items for member in members_of(item)]
    return [node]


def annotation_of(node, in_collection=False):
    members = members_of(node)
    types = [member for member in members if member]
    if len(types) != 1:
        return Annotation.other
    annotation = single_annotation(types[0], in_collection)
    return Annotation.optional(annotation) if None in members else annotation


def single_annotation(node, in_collection):
    if isinstance(node, ast.Subscript) and name_of(node.value) in COLLECTIONS and not in_collection:
        return Annotation.collection(annotation_of(node.slice, in_collection=True))
    if name_of(node) in ANNOTATIONS:
        return ANNOTATIONS[name_of(node)]
    name = dotted_name(node)
    return Annotation.named(name) if name else Annotation.other


class Scope:
    def __init__(self):
        self.globals, self.nonlocals, self.is_generator = [], [], False


class Lowering:
    def __init__(self, text):
        self.lines = [line.encode() for line in text.split("\n")]
        self.trusted = trusted_lines(text)
        self.open_trust = set()  # lines whose comment is for the arguments or items that end there
        self.used_trust = set()
        self.excerpts, self.functions, self.scope = [], [], Scope()
        self.deep_expressions, self.deep_blocks, self.nesting = [], [], 0
        self.f_string_depth = 0
        self.line_starts = {}
        self.packages = set()  # those that the script imports

    def script(self, module):
        body = self.block(module.body)
        return Script(
            body, self.functions, self.deep_expressions, self.deep_blocks, self.excerpts, self.line_starts,
            "jinja2" in self.packages)

    def site(self, node):
        if self.f_string_depth:
            text = ast.unparse(node)  # Before Python 3.12, columns in an f-string are unreliable.
        else:
            is_whole = node.lineno == node.end_lineno
            line = self.lines[node.lineno - 1]
            end = min(node.end_col_offset if is_whole else len(line), node.col_offset + 8 * EXCERPT_SIZE)
            text = line[node.col_offset:end].decode(errors="ignore") + ("" if is_whole else "…")
            if not is_whole and has_jinja(node):
                first, *middle, last = self.lines[node.lineno - 1:node.end_lineno]
                source = b"\n".join([first[node.col_offset:], *middle, last[:node.end_col_offset]])
                self.line_starts[len(self.excerpts)] = line_starts(source.decode())
        if len(text) > EXCERPT_SIZE:
            text = text[:EXCERPT_SIZE - 1] + "…"
        self.excerpts.append(Excerpt(node.lineno, valid_text(text)))
        return len(self.excerpts) - 1

    def at(self, node, shape):
        return Expression(self.site(node), shape)

    def nested(self, lower, can_move=True):
        """Lowers one more level of the tree. Also returns whether that has to be kept separately."""
        outer = self.nesting
        is_deep = can_move and outer >= MAX_NESTING
        self.nesting = 0 if is_deep else outer + 1
        lowered = lower()
        self.nesting = outer
        return lowered, is_deep

    # Trust

    def declared(self, statement, node):
        """Lowers a statement's value, which is trusted by a comment on its first or last line."""
        self.open_trust = set(range(statement.lineno, statement.end_lineno)) & self.trusted
        value = self.expression(node)
        self.open_trust = set()
        lines = {statement.lineno, statement.end_lineno} & self.trusted
        return self.at(node, Shape.trusted(value)) if lines - self.used_trust else value

    def element(self, node):
        """Lowers an argument, item or operand, which is trusted by a comment where it ends."""
        line = node.end_lineno
        if line not in self.open_trust or self.f_string_depth:
            return self.expression(node)
        self.open_trust.remove(line)
        value = self.expression(node)
        self.open_trust.add(line)
        self.used_trust.add(line)
        return self.at(node, Shape.trusted(value))

    def trusts_result(self, function):
        """A function's comment is on its first line, or follows its colon if no parameter is there."""
        ends = [getattr(node, "end_lineno", 0) for node in ast.walk(function.args)]
        after = range(max(function.lineno, *ends) + 1, function.body[0].lineno)
        lines = [line for line in after if self.lines[line - 1].partition(b"#")[0].rstrip().endswith(b":")]
        return not self.trusted.isdisjoint([function.lineno, *lines])

    # Statements

    def block(self, nodes):
        block, is_deep = self.nested(lambda: [each for node in nodes for each in self.statements(node)])
        return self.move_block(block) if is_deep and block else block

    def move_block(self, block):
        self.deep_blocks.append(block)
        return [Statement.deep_block(len(self.deep_blocks) - 1)]

    def assign(self, node, name, value):
        return Statement.assign([self.at(node, Shape.variable(name))], value)

    def statements(self, node):
        match node:
            case ast.Expr(ast.Call() as call):
                self.open_trust = set(range(node.lineno, node.end_lineno + 1)) & self.trusted
                yield Statement.evaluate(self.expression(call))
                self.open_trust = set()
            case ast.Expr(ast.Constant()):
                pass
            case ast.Expr(value) | ast.Assert(value):
                yield Statement.evaluate(self.declared(node, value))
            case ast.Assign(targets, value):
                yield Statement.assign(self.expressions(targets), self.declared(node, value))
            case ast.AnnAssign(target, _, value) if value:
                yield Statement.assign([self.expression(target)], self.declared(node, value))
            case ast.AugAssign(target, op, value):
                operator = OPERATORS.get(type(op), Operator.arithmetic)
                yield Statement.update(self.expression(target), operator, self.declared(node, value))
            case ast.Return(value):
                yield Statement.give(self.declared(node, value) if value else self.at(node, Shape.nothing))
            case ast.Delete(targets):
                for target in targets:
                    yield from self.deletions(target)
            case ast.Raise(error):
                if error:
                    yield Statement.evaluate(self.expression(error))
                yield Statement.jump(Jump.raising)
            case ast.Break() | ast.Continue():
                yield Statement.jump(JUMPS[type(node)])
            case ast.If(test, body, orelse):
                yield Statement.branch(self.expression(test), self.block(body), self.block(orelse))
            case ast.While(test, body, orelse):
                yield Statement.while_loop(self.expression(test), self.block(body), self.block(orelse))
            case ast.For(target, items, body, orelse) | ast.AsyncFor(target, items, body, orelse):
                yield Statement.for_loop(
                    self.expression(target), self.declared(items, items), self.block(body), self.block(orelse))
            case ast.With(items, body) | ast.AsyncWith(items, body):
                for item in items:
                    targets = self.expressions([item.optional_vars])
                    yield Statement.assign(targets, self.declared(item.context_expr, item.context_expr))
                if any("suppress(" in ast.unparse(item.context_expr) for item in items):
                    yield Statement.attempt(Attempt(self.block(body), [[]], [], []))
                else:
                    yield from self.block(body)
            case ast.Try() | ast.TryStar():
                handlers = [self.handler(handler) for handler in node.handlers]
                yield Statement.attempt(Attempt(
                    self.block(node.body), handlers, self.block(node.orelse), self.block(node.finalbody)))
            case ast.Match(subject, cases):
                yield self.assign(subject, "<subject>", self.expression(subject))
                yield from self.cases(subject, cases)
            case ast.FunctionDef() | ast.AsyncFunctionDef():
                yield self.definition(node, self.function(node))
            case ast.ClassDef(_, bases, _, body):
                fields = [self.class_field(each) for each in body if isinstance(each, ast.AnnAssign) and each.simple]
                yield self.definition(node, Shape.class_of(self.expressions(bases), fields, self.block(body)))
            case ast.Import(names):
                for alias in names:
                    top = alias.name.partition(".")[0]
                    self.packages.add(top)
                    module = self.at(alias, Shape.imported(0, alias.name if alias.asname else top))
                    yield self.assign(alias, alias.asname or top, module)
            case ast.ImportFrom(name, names, level):
                if not level:
                    self.packages.add(name.partition(".")[0])
                for alias in names:
                    module = self.at(node, Shape.imported(level, name or ""))
                    if alias.name == "*":
                        yield Statement.import_all(module)
                    else:
                        member = self.at(alias, Shape.attribute(module, alias.name))
                        yield self.assign(alias, alias.asname or alias.name, member)
            case ast.Global(names):
                self.scope.globals += names
            case ast.Nonlocal(names):
                self.scope.nonlocals += names

    def deletions(self, target):
        """Only deleting an item matters, since that moves the others."""
        match target:
            case ast.Subscript(owner, key):
                method = self.at(target, Shape.attribute(self.expression(owner), "__delitem__"))
                yield Statement.evaluate(self.at(target, Shape.call(method, [self.argument(key)])))
            case ast.Tuple(targets) | ast.List(targets):
                for each in targets:
                    yield from self.deletions(each)

    def class_field(self, node):
        return Parameter(
            self.site(node.target), node.target.id, ParameterKind.ordinary, None,
            annotation_of(node.annotation), bool({node.lineno, node.end_lineno} & self.trusted))

    def handler(self, node):
        error = self.at(node, Shape.variable("<error>"))
        return ([self.assign(node, node.name, error)] if node.name else []) + self.block(node.body)

    def cases(self, subject, cases):
        """Turns a match into a chain of branches, any of which may be taken."""
        chain = []
        for case in reversed(cases):
            body = []
            for pattern in ast.walk(case.pattern):
                name = getattr(pattern, "name", None) or getattr(pattern, "rest", None)
                if name:
                    value = self.at(subject, Shape.variable("<subject>"))
                    if pattern is not case.pattern:
                        value = self.at(pattern, Shape.part_of(value))
                    body.append(self.assign(pattern, name, value))
            test = self.at(case.pattern, Shape.comparison(self.expressions([case.guard])))
            is_default = isinstance(case.pattern, ast.MatchAs) and not case.pattern.pattern and not case.guard
            block = self.block(case.body)
            chain = body + (block if is_default else [Statement.branch(test, block, self.move_block(chain))])
        return chain

    def definition(self, node, shape):
        value = self.at(node, shape)
        for decorator in reversed(node.decorator_list):
            value = self.at(decorator, Shape.decorated(self.expression(decorator), value))
        return self.assign(node, node.name, value)

    def function(self, node):
        parameters = self.parameters(node)
        outer, self.scope = self.scope, Scope()
        if isinstance(node, ast.Lambda):
            body = [Statement.give(self.expression(node.body))]
        else:
            body = self.block(node.body)
        scope, self.scope = self.scope, outer
        self.functions.append(Function(
            self.site(node), parameters, body, scope.globals, scope.nonlocals, scope.is_generator,
            not isinstance(node, ast.Lambda) and self.trusts_result(node)))
        return Shape.function(len(self.functions) - 1)

    def parameters(self, function):
        arguments = function.args
        ordinary = arguments.posonlyargs + arguments.args
        defaults = [None] * (len(ordinary) - len(arguments.defaults)) + arguments.defaults
        rows = [
            *zip(ordinary, itertools.repeat(ParameterKind.ordinary), defaults),
            (arguments.vararg, ParameterKind.extra_positions, None),
            *zip(arguments.kwonlyargs, itertools.repeat(ParameterKind.keyword_only), arguments.kw_defaults),
            (arguments.kwarg, ParameterKind.extra_keywords, None),
        ]
        return [
            Parameter(
                self.site(node), node.arg, kind, default and self.expression(default),
                annotation_of(node.annotation),
                bool(({node.lineno, (default or node).end_lineno} - {function.lineno}) & self.trusted))
            for node, kind, default in rows if node
        ]

    # Expressions

    def expressions(self, nodes):
        return [self.expression(node) for node in nodes if node]

    def expression(self, node, is_callee=False):
        # The tracer looks at the shape of a method and of a target, so those stay in place.
        is_method = is_callee and isinstance(node, ast.Attribute)
        can_move = not is_method and not isinstance(getattr(node, "ctx", None), ast.Store)
        expression, is_deep = self.nested(lambda: self.at(node, self.shape(node)), can_move)
        if not is_deep:
            return expression
        self.deep_expressions.append(expression)
        return Expression(expression.id, Shape.deep_expression(len(self.deep_expressions) - 1))

    def argument(self, node):
        if isinstance(node, ast.Starred):
            return Argument(Passing.spread, self.element(node.value))
        return Argument(Passing.position, self.element(node))

    def pair(self, key, value):
        items = [Argument(Passing.position, self.expression(key)), self.argument(value)]
        return Argument(Passing.position, self.at(key, Shape.tuple_of(items)))

    def shape(self, node):
        match node:
            case ast.Constant(str(text)):
                return Shape.text(valid_text(text))
            case ast.Constant(bytes(data)):
                return Shape.text(data.decode(errors="replace"))
            case ast.Constant(bool(truth)):
                return Shape.truth(truth)
            case ast.Constant(None):
                return Shape.nothing
            case ast.Constant(number):
                return Shape.number(number if isinstance(number, int) and number < 2**63 else None)
            case ast.UnaryOp(ast.USub(), ast.Constant(int(number))) if number < 2**63:
                return Shape.number(-number)
            case ast.UnaryOp(ast.Not(), operand):
                return Shape.negation(self.expression(operand))
            case ast.UnaryOp(_, operand):
                return Shape.operation(Operator.arithmetic, [self.at(node, Shape.number(0)), self.expression(operand)])
            case ast.Name(name):
                return Shape.variable(name)
            case ast.Attribute(value, name):
                return Shape.attribute(self.expression(value), name)
            case ast.Subscript(value, ast.Slice(lower, upper, step)):
                return Shape.sliced(self.expression(value), self.expressions([lower, upper, step]))
            case ast.Subscript(value, key):
                return Shape.subscript(self.expression(value), self.expression(key))
            case ast.Call(function, arguments, keywords):
                return Shape.call(self.expression(function, is_callee=True), [*map(self.argument, arguments), *(
                    Argument(Passing.keyword(each.arg) if each.arg else Passing.spread_keywords, self.element(each.value))
                    for each in keywords)])
            case ast.JoinedStr(pieces):
                self.f_string_depth += 1
                fields = [self.field(piece) for piece in pieces]
                self.f_string_depth -= 1
                if node.lineno != node.end_lineno:
                    self.number_lines(node, fields)
                return Shape.formatted(fields)
            case ast.BinOp(_, op):
                operands = []
                while isinstance(node, ast.BinOp) and type(node.op) is type(op):
                    operands.append(node.right)
                    node = node.left
                operands = [self.element(operand) for operand in [node, *reversed(operands)]]
                return Shape.operation(OPERATORS.get(type(op), Operator.arithmetic), operands)
            case ast.IfExp(test, body, orelse):
                return Shape.conditional(*self.expressions([test, body, orelse]))
            case ast.BoolOp(op, [first, *rest]):
                right = rest[0] if len(rest) == 1 else ast.copy_location(ast.BoolOp(op, rest), rest[0])
                combine = Shape.conjunction if isinstance(op, ast.And) else Shape.disjunction
                return combine(self.expression(first), self.expression(right))
            case ast.Compare(left, [ast.Eq() | ast.Is()], [right]):
                return Shape.equality(self.expression(left), self.expression(right))
            case ast.Compare(left, [ast.NotEq() | ast.IsNot()], [right]):
                return Shape.negation(self.at(node, Shape.equality(self.expression(left), self.expression(right))))
            case ast.Compare(left, _, rest):
                return Shape.comparison(self.expressions([left, *rest]))
            case ast.List(items) | ast.Set(items):
                return Shape.list_of([self.argument(item) for item in items])
            case ast.Tuple(items):
                return Shape.tuple_of([self.argument(item) for item in items])
            case ast.Dict(keys, values):
                return Shape.dict_of([
                    self.pair(key, value) if key else Argument(Passing.spread_keywords, self.element(value))
                    for key, value in zip(keys, values)])
            case ast.ListComp(item) | ast.SetComp(item) | ast.GeneratorExp(item):
                return self.comprehension(node, self.argument(item))
            case ast.DictComp(key, value):
                pairs = self.at(node, self.comprehension(node, self.pair(key, value)))
                return Shape.dict_of([Argument(Passing.spread, pairs)])
            case ast.Yield(value):
                self.scope.is_generator = True
                item = self.expression(value) if value else self.at(node, Shape.nothing)
                return Shape.yielded(Argument(Passing.position, item))
            case ast.YieldFrom(value):
                self.scope.is_generator = True
                return Shape.yielded(Argument(Passing.spread, self.expression(value)))
            case ast.NamedExpr(target, value):
                return Shape.bound(self.expression(target), self.expression(value))
            case ast.Lambda():
                return self.function(node)
            case ast.Await(value):
                return self.shape(value)
        return Shape.variable("<unknown>")

    def field(self, node):
        if isinstance(node, ast.Constant):
            return Field(self.expression(node), False, "", [])
        pieces = node.format_spec.values if node.format_spec else []
        spec = "".join(piece.value if isinstance(piece, ast.Constant) else "{}" for piece in pieces)
        nested = self.expressions(piece.value for piece in pieces if isinstance(piece, ast.FormattedValue))
        is_repr = node.conversion in (ord("r"), ord("a"))
        return Field(self.expression(node.value), is_repr, valid_text(spec), nested)

    def number_lines(self, f_string, fields):
        """An f-string's pieces have no positions of their own, so each newline is taken to start a line."""
        earlier = 0
        for piece, field in zip(f_string.values, fields):
            if isinstance(piece, ast.Constant):
                starts = [each.end() for each in re.finditer(b"\n", valid_text(piece.value).encode())]
                if has_jinja(piece):
                    count = f_string.end_lineno - f_string.lineno
                    self.line_starts[field.source.id] = ([0] * earlier + starts)[:count]
                earlier += len(starts)

    def comprehension(self, node, item):
        body = [Statement.evaluate(self.at(node, Shape.yielded(item)))]
        for clause in reversed(node.generators):
            for test in reversed(clause.ifs):
                body = [Statement.branch(self.expression(test), body, [])]
            body = [Statement.for_loop(self.expression(clause.target), self.expression(clause.iter), body, [])]
        return Shape.comprehension(body)
