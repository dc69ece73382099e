// Parsing a template's text, and finding the file and the line of each of its expressions.
part of tracer

type Content = file(name: Text) | constant(List<Literal>)

data Source { tree: syntax.Template, sites: List<Site> }  // by each span's id

// A piece of a template's text, and where it's written.
data Passage {
  start: Int,  // in the template's text
  listing: Int,
  constant: Int?,  // its expression, if it's in a script
  first_line: Int,
  line_starts: List<Int>,
}

fn Passage.line_at(self, at: Int) -> Int {
  @first_line + @line_starts.partition_point(start => start <= at - @start)
}

fn passage_at(passages: [Passage], at: Int) -> read Passage {
  passages[passages.partition_point(passage => passage.start <= at) - 1]
}

fn Tracer.passage(self, literal: Literal, start: Int) -> Passage {
  if literal.file is some(listing) {
    var line_starts = List<Int>()
    for at, byte in literal.text.bytes {
      if byte == '\n' { line_starts.push(at + 1) }
    }

    return Passage { start, listing, constant: none, first_line: 1, line_starts }
  }

  site = literal.site
  if site.role is not :script {
    return Passage {
      start,
      listing: site.script,
      constant: site.expression,
      first_line: @listings.line_of(site),
      line_starts: [],
    }
  }

  script = @program.scripts[site.script]
  Passage {
    start,
    listing: site.script,
    constant: site.expression,
    first_line: script.excerpts[site.expression].line,
    line_starts: script.line_starts.get(site.expression) else [],
  }
}

const excerpt_size = 60  // as in python.py

fn excerpt_of(code: Str) -> Text {
  (line, rest) = code.trim().cut('\n')
  text = if rest is none { copy line } else { "{line}…" }
  if text.char_count() > excerpt_size { "{text.first_chars(excerpt_size - 1)}…" } else { text }
}

fn Tracer.span_site(edit self, passages: [Passage], text: Str, span: syntax.Span) -> Site {
  passage = passage_at(passages, span.start)
  excerpt = Excerpt {
    line: passage.line_at(span.start),
    text: excerpt_of(text[span.start..span.end]),
  }

  written_at = listings.Span {
    listing: passage.listing,
    constant: passage.constant,
    offset: span.start - passage.start,
  }

  @listings.site_of(written_at, excerpt)
}

// Returns none if it can't be read or parsed, which stops the check once the tracing is over.
fn Tracer.source_of(edit self, content: Content, spacing: Spacing, site: Site) -> Frozen<Source>? {
  key = (copy content, spacing)
  if not @process().sources.has(key) {
    literals: List<Literal> = match content {
      :constant(pieces) => pieces
      :file(name) => {
        file = try @listings.read_file(name)
        [Literal { text: file.text, site, file: file.listing }]
      }
    }

    source = @parse_source(literals, spacing)
    @process().sources[key] = source
  }

  @process().sources[key]
}

fn Tracer.parse_source(edit self, literals: [Literal], spacing: Spacing) -> Frozen<Source>? {
  var text = "", passages = List<Passage>()
  for literal in literals {
    passages.push(@passage(literal, text.size))
    text.add(literal.text)
  }

  tree = syntax.parse(text, spacing) catch broken {
    passage = passage_at(passages, broken.at)
    @listings.note_broken(passage.listing, passage.line_at(broken.at), broken.message)
    return none
  }

  @process().effort += effort_per_expression * tree.spans.size
  var sites = List<Site>()
  for span in tree.spans { sites.push(@span_site(passages, text, span)) }
  Frozen.of(Source { tree, sites })
}

// Returns each text that a value may give a template.
fn Tracer.contents_of(edit self, value: Value) -> List<Lookup> {
  var found = List<Lookup>()
  for thing in without_none(value) {
    id = thing.text_id() else {
      path: List<Ending> = if thing.object() is some(object)
          and @objects[object].identity is some(:file_text(known)) {
        known
      } else {
        [Ending {}]
      }

      for ending in path { found.push(file_at(ending)) }
      continue
    }

    for spelling in alternatives.of(@strings, id) {
      literals = spelling.filter_map(piece => if @strings.node(piece) is :literal(literal) {
        some(copy literal)
      } else {
        none
      })

      found.push(
        if literals.size == spelling.size { :found(:constant(literals), none) } else { :unknown }
      )
    }

    if not @strings.traits(id).has_value { @strings.supersede(id) }
  }

  found
}
