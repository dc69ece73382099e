// The files that a report can name: the scripts, and then each other file as it's first read. A
// template's expressions are listed as they're met, after those that a script has of its own.
import ./folders { Folders }
import ./python { Excerpt, Listing, Script }
import ./strings { Site }

// A file that has been read, with the index of its listing.
pub data File { listing: Int, text: Text }

// Where an expression of a template is written.
pub data Span {
  listing: Int,
  constant: Int?,  // the expression that it's in, if that's in a script
  offset: Int,     // in that constant, or else in the file
}

pub type Listings {
  added: List<Listing>,     // without the scripts' own excerpts, so that it's cheap to copy
  script_sizes: List<Int>,  // how many excerpts each script has of its own
  files: Map<Text, File> = Map(),
  span_ids: Map<(Span, Text), Int> = Map(),
  pub readonly failures: List<Text> = [],  // any of these stops the check, once the tracing is over
}

pub fn Listings.new(scripts: [Script], paths: [Text]) -> Listings {
  Listings {
    added: paths.map(path => Listing { path, excerpts: [] }),
    script_sizes: scripts.map(script => script.excerpts.size),
  }
}

// Returns none if it can't be read, which is a failure.
pub fn Listings.read_file(edit self, name: Str) -> File? {
  if @files.get(name) is some(file) { return copy file }
  match Folders.read(name) {
    :text(text) => {
      @files[name] = File { listing: @added.size, text }
      @added.push(Listing { path: name, excerpts: [], is_template: true })
      return @files[name]
    }
    :unreadable(message) => @failures.push(message)
    else => @failures.push("{name}: the file couldn't be read")
  }

  none
}

pub fn Listings.note_broken(edit self, listing: Int, line: Int, message: Str) {
  @failures.push("{@added[listing].path}:{line}: {message}")
}

fn Listings.own_size(self, listing: Int) -> Int { @script_sizes.get(listing) else 0 }

// An expression keeps its site, however many templates it's a part of.
pub fn Listings.site_of(edit self, span: Span, take excerpt: Excerpt) -> Site {
  key = (span, copy excerpt.text)
  if not @span_ids.has(key) {
    @span_ids[key] = @own_size(span.listing) + @added[span.listing].excerpts.size
    @added[span.listing].excerpts.push(excerpt)
  }

  Site { script: span.listing, expression: @span_ids[key], role: :template }
}

// Returns the line of a site that `site_of` gave.
pub fn Listings.line_of(self, site: Site) -> Int {
  @added[site.script].excerpts[site.expression - @own_size(site.script)].line
}

pub fn Listings.with_scripts(take self, scripts: [Script]) -> List<Listing> {
  var all = take @added
  for at, script in scripts { all[at].excerpts = script.excerpts + copy all[at].excerpts }
  all
}
