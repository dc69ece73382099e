// Scans each page from its start, and lists what can fill each blank and where that blank is.
import ./constants
import ./escaping { Encoding, Special, Step, shown, specials_except }
import ./links { Rest, Stretch }
import ./lookahead { Lookahead, Surroundings, before_text, before_value, distinct }
import ./markup { LinkPart, Position, State }
import ./strings { Id, Literal, Site, Strings }
import ./verdict { Route, Trust }

pub data Filling {
  blank: Site,
  positions: List<Position>,
  source: Site,
  route: Route,
  step_sites: List<Site>,
}

// What's known on the way down from a page to one of its parts.
data Context {
  // The innermost blank that's outside every step, since that's where the result meets the markup.
  blank: Site? = none,
  steps: List<Step> = [],  // in the order that they're applied
  is_between_blanks: Bool = false,  // this is the literal text of a string that has steps
  whole_link: States = [],  // where the link starts, if its innermost encoding is of all of it
  // The innermost step that encodes a string to go in a link. That string is decoded before it's
  // read, so it may have links of its own.
  wrapper: Int? = none,
  link: LinkPart? = none,  // where the outermost wrapper is
  rests: List<Rest>,       // what may follow, in the page or in the wrapper's string
}

fn Context.between_blanks(self) -> Context {
  Context { ..self, is_between_blanks: not @steps.is_empty() }
}

fn Context.fills_blank(self) -> Bool { @blank is not none and not @is_between_blanks }

// Returns the steps that are applied inside the wrapper's string.
fn Context.own_steps(self) -> List<Step> { @steps[..(@wrapper else @steps.size)] }

fn Context.wrapping(self) -> Encoding? {
  :to_percent(encoding) = @steps[try @wrapper] else panic("a wrapper is an encoding")
  encoding
}

// Returns the context of something that's in this part of a link, or in no link.
fn Context.placed(self, link: LinkPart?) -> Context {
  (some(at), some(encoding)) = (@wrapper, @wrapping()) else return Context { ..self, link }
  var context = self
  context.steps[at] = :to_percent(Encoding { ..encoding, inner_link: link })
  context
}

// Returns whether an encoding makes a value for this part of a link, and doesn't just tidy a link.
fn Context.is_wrapper(self, encoding: Encoding, link: LinkPart?) -> Bool {
  match link {
    some(:whole) => false
    some(:query | :mail_query) => true
    some(:path | :fragment) =>
      encoding.specials.any(special => special is :question | :percent_sign)
    // The later step only adds to this one, as in quote(link).replace("/", "%2F").
    none => @wrapping() is some(later) and not later.specials.has(:percent_sign)
  }
}

// The states that the markup may be in, by the branches so far. None means that it can't be seen.
type States = List<State>

fn positions_of(states: States) -> List<Position> {
  distinct(states.map(state => state.position()))
}

fn states_after(states: States, text: [u8]) -> States {
  distinct(states.map(state => state.after_text(text)))
}

// A whole link may end in its query, so it's taken to if that's where the other branches are.
fn joined_in_query(states: States) -> States {
  if not states.any(state => state.position() is :link_query(_)) { return states }
  states.map(state => if state.ends_whole_link() { state.after_text("&") } else { copy state })
}

// Returns where a constant is judged. A separator, or an empty constant, is as much at home at the
// end of a whole link as in a query. Any other takes those branches to different places.
fn constant_states(before: States, after: States) -> States {
  if positions_of(joined_in_query(after)).size == 1 { joined_in_query(before) } else { before }
}

// How far the scan has got. The stretches are in the wrapper's string, or else in the page's text.
data Point { states: States, stretches: List<Stretch> }

// Returns each part of a link that may start here, with none for a route that's in no link.
fn Point.link_parts(self, rests: [Rest], context: Context) -> List<LinkPart?> {
  var parts = @stretches.flat_map(stretch => rests.map(rest => stretch.part(rest)))
  if context.wrapper is none {
    parts.append(@states.filter(state => not is_text(state)).map(state => state.link_part()))
  }

  if parts.is_empty() { [none] } else { distinct(parts) }
}

fn Point.stretches_after_value(self) -> List<Stretch> {
  distinct(@stretches.map(stretch => stretch.after_value()))
}

fn is_text(state: State) -> Bool { state.position() is :text }

// A page only has stretches where it's text.
fn Context.point(self, take states: States, stretches: [Stretch]) -> Point {
  has_stretches = @wrapper is not none or states.any(is_text)
  Point { states, stretches: if has_stretches { distinct(stretches) } else { [] } }
}

fn any_of(points: [Point]) -> Point {
  Point {
    states: distinct(points.flat_map(point => point.states)),
    stretches: distinct(points.flat_map(point => point.stretches)),
  }
}

// What may turn up inside a whole link doesn't start a path after it.
fn with_insertion(without: Point, take inserted: Point) -> Point {
  if without.states.all(state => state.ends_whole_link()) {
    inserted.states.retain(state => state.position() is not :link_path(_))
  }

  any_of([without, inserted])
}

type Scan {
  fillings: Set<Filling> = Set(),
  // Few points and contexts differ, so each is only kept once.
  starts: Map<(Point, Context), Int> = Map(),
  ends: Map<Point, Frozen<Point>> = Map(),
  done: Map<(Id, Int), Frozen<Point>> = Map(),  // by node and start
  lookahead: Lookahead = Lookahead.new(),
  // These aren't in the Context, so routes that differ only in the lines of their steps are
  // scanned once. There can be exponentially many of them.
  step_sites: List<Site> = [],
}

pub fn fillings(strings: Strings) -> List<Filling> {
  // What couldn't be checked is never passed.
  claim strings.gaps.is_empty()
    or any filling in result { filling.route.problem(filling.positions) is not none }

  gaps = strings.gaps.keys().map(((site, gap)) => Filling {
    blank: site,
    positions: [],
    source: site,
    route: Route { holds: [], steps: [], gap },
    step_sites: [],
  })

  gaps + scan_pages(strings)
}

fn scan_pages(strings: Strings) -> List<Filling> {
  var scan = Scan {}
  start = Point { states: [:text], stretches: [Stretch {}] }
  for page in strings.pages() {
    _ = scan.visit(strings, page, start, Context { rests: [Rest {}] })
  }

  scan.fillings.keys().filter(filling => {
    filling.blank.role is not :filter_tag or filling.route.problem(filling.positions) is not none
  })
}

fn Scan.key(edit self, id: Id, point: Point, context: Context) -> (Id, Int) {
  next = @starts.size
  (id, @starts.get_or_insert((copy point, copy context), next))
}

// A template has blanks of its own, so it needn't be scanned again for each blank that it's in.
fn Context.of_node(take self, strings: Strings, id: Id) -> Context {
  if @steps.is_empty() and not strings.traits(id).is_bare { @blank = none }
  self
}

// Scans one node, and returns where it can end. A page that grows by += is as deep as it's long, so
// the nodes that start it are scanned from the innermost out, and not by recursion.
fn Scan.visit(edit self, strings: Strings, id: Id, point: Point, context: Context) -> Point {
  var waiting = List<((Id, Int), Context)>(), after: Frozen<Point>? = none
  var next: (Id, Context)? = (id, copy context)
  while next.take() is some((node, given)) {
    inner = (copy given).of_node(strings, node)
    key = @key(node, point, inner)
    after = copy @done.get(key)
    if after is none {
      next = @first_part(strings, node, inner)
      waiting.push((key, inner))
    }
  }

  while waiting.pop() is some((key, inner)) {
    end = @visit_node(strings, key.0, point, inner)
    @done[key] = @ends.get_or_insert_by(end, () => Frozen.of(copy end))
    after = @done[key]
  }

  after else panic("a node has either been scanned or was waiting")
}

fn Scan.first_part(edit self, strings: Strings, id: Id, context: Context) -> (Id, Context)? {
  match strings.node(id) {
    :choice(options) => (try options.first(), copy context)
    :concat(pieces) => {
      first = try pieces.first()
      (
        first,
        Context { ..context.between_blanks(), rests: @rests_after(strings, pieces, context)[0] },
      )
    }
    else => none
  }
}

fn Scan.visit_node(edit self, strings: Strings, id: Id, point: Point, context: Context) -> Point {
  match strings.node(id) {
    :literal(literal) if literal.is_padding and literal.trust is not :trusted => @visit_value(
      literal.site,
      literal.trust,
      constants.specials_in_value(literal.text, point.states),
      point,
      context,
    )
    :literal(literal) => @visit_literal(literal, point, context)
    :value(site, trust) => @visit_value(site, trust, specials_except(""), point, context)
    :number(site) | :date(site) => @visit_value(site, :untrusted, [], point, context)
    :moment(site, trust) => @visit_value(site, trust, [:space, :colon, :plus_sign], point, context)
    :zoned(site, trust) =>
      @visit_value(site, trust, constants.specials_in_value("+", point.states), point, context)
    :concat(pieces) => @visit_pieces(strings, pieces, point, context.between_blanks())
    :compound(pieces) => @visit_pieces(strings, pieces, point, copy context)
    :choice(options) => any_of(options.map(option => @visit(strings, option, point, context)))
    :blank(site, inner)
      if site.role is :output
        and (context.steps.is_empty() or context.blank?.role == :filter_tag) =>
          @visit_output(strings, site, inner, point, context)
    :blank(site, inner) if context.steps.is_empty() =>
      @visit(strings, inner, point, Context { blank: site, rests: copy context.rests })
    :blank(_, inner) =>
      @visit(strings, inner, point, Context { ..copy context, is_between_blanks: false })
    :tidied(inner) => @visit(strings, inner, point, context)
    :step(step, site, inner) => @visit_step(strings, step, site, inner, point, context)
    :inserted(value, constant) => {
      without = @visit(strings, value, point, context)
      with_insertion(without, @visit(strings, constant, without, context))
    }
    :unplaced(inner) => {
      _ = @visit(strings, inner, Point { states: [], stretches: [] }, context)
      copy point
    }
  }
}

fn Scan.visit_output(
  edit self,
  strings: Strings,
  site: Site,
  inner: Id,
  point: Point,
  outer: Context,
) -> Point {
  context = Context { ..copy outer, blank: site, is_between_blanks: false }

  // It's a blank even if its constant has nothing to judge.
  if not strings.traits(inner).has_value {
    var states = copy point.states
    if states.any(state => state.ends_whole_link()) {
      var trial = Scan {}  // This only finds where the constant ends.
      states = constant_states(states, trial.visit(strings, inner, point, context).states)
    }

    @record(site, Route { holds: [], steps: [] }, states, context)
  }

  @visit(strings, inner, point, context)
}

// Returns what may follow each piece.
fn Scan.rests_after(
  edit self,
  strings: Strings,
  pieces: [Id],
  context: Context,
) -> List<List<Rest>> {
  var rests = List.filled(pieces.size, context.rests)
  for at in reverse 1..pieces.size {
    rests[at - 1] = @lookahead.rests_from(strings, pieces[at], Surroundings {
      steps: context.own_steps(),
      rests: copy rests[at],
    })
  }

  rests
}

fn Scan.visit_pieces(
  edit self,
  strings: Strings,
  pieces: [Id],
  point: Point,
  take context: Context,
) -> Point {
  rests = @rests_after(strings, pieces, context)
  var current = copy point
  for at, piece in pieces {
    context.rests = copy rests[at]
    current = @visit(strings, piece, current, context)
  }

  current
}

fn encodes_whole_link(encoding: Encoding, states: States) -> Bool {
  not encoding.specials.has(:question) and states.all(state => state.position() is :link(_))
}

fn Scan.visit_step(
  edit self,
  strings: Strings,
  step: Step,
  site: Site,
  inner: Id,
  point: Point,
  outer: Context,
) -> Point {
  @step_sites.insert(0, site)
  after = any_of(point.link_parts(before_value(outer.rests), outer).map(link => {
    if step is :to_percent(encoding) and outer.is_wrapper(encoding, link) {
      // The result is one value in the text around it.
      context = Context {
        ..outer.placed(link).inside(step, site, point.states),
        wrapper: 0,
        rests: [Rest {}],
      }

      end = @visit(strings, inner, Point { ..copy point, stretches: [Stretch {}] }, context)
      return Point { ..end, stretches: point.stretches_after_value() }
    }

    // A constant with a tag in it may well be meant as an example, but markup with blanks isn't.
    context = outer.inside(step, site, point.states)
    traits = strings.traits(inner)
    if traits.has_tag and traits.has_value and step.apply(:less_than, :raw) is :entity {
      route = Route { trust: :built_markup, holds: [:less_than], steps: context.steps }
      @record(site, route, point.states, context)
    }

    @visit(strings, inner, point, context)
  }))

  _ = @step_sites.remove(0)
  after
}

// Returns the context of the string that a step is applied to.
fn Context.inside(self, step: Step, site: Site, states: States) -> Context {
  whole_link: States = match step {
    :to_percent(encoding) => if encodes_whole_link(encoding, states) { copy states } else { [] }
    else => @whole_link
  }

  Context {
    ..self,
    blank: @blank else site,
    steps: [step] + @steps,
    is_between_blanks: false,
    whole_link,
    wrapper: @wrapper.map(at => at + 1),
  }
}

fn Scan.visit_value(
  edit self,
  source: Site,
  trust: Trust,
  holds: [Special],
  point: Point,
  context: Context,
) -> Point {
  for link in point.link_parts(before_value(context.rests), context) {
    placed = context.placed(link)
    var route = Route { trust, holds: copy holds, steps: placed.steps, link: placed.link }
    if escaping.misreads_entities(route.steps) { route.steps.push(:opaque) }
    @record(source, route, point.states, context)
  }

  Point {
    states: distinct(point.states.map(state => state.after_value())),
    stretches: point.stretches_after_value(),
  }
}

fn Scan.record(edit self, source: Site, take route: Route, states: States, context: Context) {
  route.is_only_autoescaped = @step_sites is [Site { role: :autoescaping, .. }]
  @fillings.add(Filling {
    blank: context.blank else source,
    positions: positions_of(states),
    source,
    route,
    step_sites: @step_sites,
  })
}

fn Scan.visit_literal(edit self, literal: Literal, point: Point, context: Context) -> Point {
  text = shown(literal.text, context.own_steps())
  in_markup = escaping.shown_in_markup(literal.text, context.steps)
  if context.blank is not none or constants.is_judged_outside_blanks(literal.text, point.states) {
    states = constant_states(point.states, states_after(point.states, in_markup.first_items(1)))
    for link in point.link_parts(before_text(text, context.fills_blank(), context.rests), context) {
      placed = context.placed(link)
      place = constants.Place {
        states,
        stretches: point.stretches,
        link,
        steps: placed.steps,
        shown: text,
        is_between_blanks: context.is_between_blanks,
        is_written_by_jinja: context.blank?.role is some(:output | :filter_tag),
      }

      for route in take constants.routes(literal, place) {
        @record(literal.site, Route { ..route, link: placed.link }, states, context)
      }
    }
  }

  if context.is_between_blanks and not context.whole_link.is_empty() {
    route = constants.route_in_whole_link(literal, context.steps)
    @record(literal.site, route, context.whole_link, context)
  }

  var stretches = point.stretches.map(stretch => stretch.after_text(text, context.fills_blank()))
  if context.wrapper is none and not point.states.all(is_text) {
    after_tag = text.cut('>').1 else text
    stretches.push(Stretch {}.after_text(after_tag, false))
  }

  context.point(states_after(point.states, in_markup), stretches)
}
