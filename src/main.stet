// escaped-once [--all] SCRIPT...
//
// Checks that each value which Python scripts put into HTML is escaped once, as its position
// requires.
import cli
import io
import system
import ./pages
import ./python { Parser, Script }
import ./report { Listing }
import ./tracer

type Paths = List<cli.File> where it.size > 0

// Checks that each value which the scripts put into HTML is escaped once, as its position requires.
data Options {
  scripts: Paths,  // Python scripts or folders of them, which are read and never run
  all: Bool,       // list the blanks that pass too
}

Options is cli.Cli { scripts as "SCRIPT", all as "-a --all" }

type Failure { message: Text }

fn parse(path: Path, name: Str) -> Script {
  source = io.read(path) catch e { fail Failure { message: "{e.unquoted()}" } }
  Parser.parse(source) catch e {
    line = if e.line is some(number) { ":{number}" } else { "" }
    fail Failure { message: "{name}{line}: {e.message}" }
  }
}

fn last_name(path: Str) -> Str { path.cut_last('/').1 else path }

fn is_searched(folder: Str) -> Bool {
  name = last_name(folder)
  not name.starts_with(".") and name != "site-packages"
}

data Found { path: Path, name: Text, stat: io.Stat? }  // The name is for reports.

// Returns whether it's one script that has been reached by two paths. Another name for a file makes
// another module.
fn Found.is_same_script(self, other: Found) -> Bool {
  @stat is some(one)
    and other.stat is some(another)
    and one.is_same_file(another)
    and last_name(@name) == last_name(other.name)
}

// Returns each script that's named, or is in a folder that is.
fn find_scripts(named: [cli.File]) -> List<Found> {
  var found = List<Found>()
  for file in named {
    stat = io.stat(file.path())
    if stat?.kind != :folder {
      found.push(Found { path: file.path(), name: file.text(), stat })
      continue
    }

    scripts = io.walk(file.path(), is_searched).filter(entry => {
      entry.stat.kind is not :folder and entry.name.ends_with(".py")
    })

    if scripts.is_empty() {
      fail Failure { message: "{file.text()}: the folder has no Python scripts" }
    }

    for entry in scripts {
      name = "{file.text().trim_suffix("/")}/{entry.name}"
      found.push(Found { path: entry.path, name, stat: entry.stat })
    }
  }

  found
}

fn check(options: Options) -> u8 {
  // The exit code is the verdict on all the fillings, and it's given only once they're reported.
  claim if succeeds {
    any pages.fillings(_) returned fillings {
      report.exit_code(fillings) returned result and report.text(_, fillings, _) returned _
    }
  }

  claim if succeeds { io.write_stdout returned _ }

  found = find_scripts(options.scripts) catch io.Error(e) {
    fail Failure { message: "{e.unquoted()}" }
  }

  var scripts = List<Script>(), listings = List<Listing>()
  for at, file in found {
    if found[..at].any(earlier => earlier.is_same_script(file)) { continue }
    script = parse(file.path, file.name)
    listings.push(Listing { path: file.name, excerpts: script.excerpts })
    scripts.push(script)
  }

  fillings = pages.fillings(tracer.trace(scripts, listings.map(listing => listing.path)))
  io.write_stdout(report.text(listings, fillings, options.all)) catch e {
    fail Failure { message: "the report is incomplete: {e}" }
  }

  report.exit_code(fillings)
}

fn main() -> u8 {
  // `cli.report` gives 0 for --help.
  claim if result == 0 { check returned 0 or cli.report returned 0 }

  options = cli.read<Options>("escaped-once") catch e { return cli.report(e) }
  check(options) catch failure {
    io.report(2, "escaped-once: {system.unquoted_line(failure.message)}")
  }
}
