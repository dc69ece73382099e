// Turns the fillings of the blanks into what the command prints, and its exit code.
import printf
import ./pages { Filling }
import ./python { Excerpt, Listing }
import ./strings { Site }
import ./verdict { Problem }

data Finding { filling: Filling, problem: Problem }

fn problem_of(filling: Filling) -> Problem? { filling.route.problem(filling.positions) }

fn findings(fillings: [Filling]) -> List<Finding> {
  claim result.is_empty() == fillings.all(filling => problem_of(filling) is none)

  fillings.filter_map(filling => problem_of(filling).map(problem => Finding { filling, problem }))
}

// A blank, and everything that can fill it.
data Blank { site: Site, fillings: List<Filling> }

fn Blank.passes(self) -> Bool {
  claim result == every filling in @fillings { filling.route.problem(filling.positions) is none }

  findings(@fillings).is_empty()
}

pub fn exit_code(fillings: [Filling]) -> u8 {
  claim (result == 0)
    == every filling in fillings { filling.route.problem(filling.positions) is none }

  if findings(fillings).is_empty() { 0 } else { 1 }
}

fn excerpt(listings: [Listing], site: Site) -> read Excerpt {
  listings[site.script].excerpts[site.expression]
}

fn location(listings: [Listing], site: Site) -> Text {
  "{printf.replace_control_chars(listings[site.script].path)}:{excerpt(listings, site).line}"
}

fn label(listings: [Listing], site: Site) -> Text {
  if site.role is :autoescaping { return "autoescaping" }
  field = if site.field.is_empty() { "" } else { " (field {site.field})" }
  printf.replace_control_chars("`{excerpt(listings, site).text}`{field}")
}

fn mention(listings: [Listing], site: Site) -> Text {
  "{label(listings, site)} at {location(listings, site)}"
}

fn in_positions(fillings: [Filling]) -> Text {
  names = Set.of(fillings.flat_map(filling => filling.positions.map(each => each.describe())))
  if names.is_empty() { "" } else { " in {names.keys().sorted().join(" or ")}" }
}

fn route_text(listings: [Listing], filling: Filling) -> Text {
  if filling.route.gap is not none { return "" }
  steps = filling.step_sites.map(site => "    then {mention(listings, site)}\n")
  "  from {mention(listings, filling.source)}\n{steps.join("")}"
}

// The routes that have the same problem in the same position are listed under one heading.
fn Blank.findings_text(self, listings: [Listing]) -> Text {
  groups =
    findings(@fillings).group_by(finding => (finding.problem, in_positions([finding.filling])))
  groups
    .map(((problem, positions), group) => {
      heading = "{label(listings, @site)}{positions} {problem.message}"
      routes = Set.of(group.map(finding => route_text(listings, finding.filling))).keys().join("")
      fix = if @site.role is :script { copy problem.fix } else { problem.fix_in_template() }
      "{location(listings, @site)}: {problem.kind.name}: {heading}\n{routes}  fix: {fix}\n"
    })
    .join("")
}

fn Blank.text(self, listings: [Listing], shows_passes: Bool) -> Text {
  if not @passes() { return @findings_text(listings) }
  if not shows_passes { return "" }
  "{location(listings, @site)}: ok: {label(listings, @site)}{in_positions(@fillings)}\n"
}

pub fn text(listings: [Listing], fillings: [Filling], shows_passes: Bool) -> Text {
  var blanks = List<Blank>()
  for site, group in fillings.group_by(filling => filling.blank) {
    blanks.push(Blank { site, fillings: group })
  }

  blanks.sort_by(blank => {
    listing = listings[blank.site.script]
    path = if listing.is_template { copy listing.path } else { "" }
    (path, blank.site.script, excerpt(listings, blank.site).line, blank.site.expression)
  })

  passed = blanks.count(blank => blank.passes())
  summary = "{blanks.size.with_noun("blank", "blanks")} checked: {passed} passed, {blanks.size - passed} reported\n"
  blanks.map(blank => blank.text(listings, shows_passes)).join("") + summary
}
