// escaped-once [--all] SCRIPT...
//
// Checks that each value which Python scripts put into HTML is escaped once, as its position
// requires.
import cli
import io
import system
import ./pages
import ./python { Parser, Script }
import ./report { Listing }
import ./tracer

type Paths = List<cli.File> where it.size > 0

// Checks that each value which the scripts put into HTML is escaped once, as its position requires.
data Options {
  scripts: Paths,  // Python scripts or folders of them, which are read and never run
  all: Bool,       // list the blanks that pass too
}

Options is cli.Cli { scripts as "SCRIPT", all as "-a --all" }

type Failure { message: Text }

fn parse(path: Path, name: Str) -> Script {
  source = io.read(path) catch e { fail Failure { message: "{e.unquoted()}" } }
  Parser.parse(source) catch e {
    line = if e.line is some(number) { ":{number}" } else { "" }
    fail Failure { message: "{name}{line}: {e.message}" }
  }
}

fn is_searched(folder: Str) -> Bool {
  name = folder.cut_last('/').1 else folder
  not name.starts_with(".") and name != "site-packages"
}

// Returns the path of each script that's named, or is in a folder that is, with its name for
// reports.
fn find_scripts(named: [cli.File]) -> List<(Path, Text)> {
  var found = List<(Path, Text)>()
  for file in named {
    if io.stat(file.path())?.kind != :folder {
      found.push((file.path(), copy file.text()))
      continue
    }

    scripts = io.walk(file.path(), is_searched).filter(entry => {
      entry.stat.kind is not :folder and entry.name.ends_with(".py")
    })

    if scripts.is_empty() {
      fail Failure { message: "{file.text()}: the folder has no Python scripts" }
    }

    for entry in scripts {
      found.push((entry.path, "{file.text().trim_suffix("/")}/{entry.name}"))
    }
  }

  found
}

fn check(options: Options) -> u8 {
  // The exit code is the verdict on all the fillings, and it's given only once they're reported.
  claim if succeeds {
    any pages.fillings(_) returned fillings {
      report.exit_code(fillings) returned result and report.text(_, fillings, _) returned _
    }
  }

  claim if succeeds { io.write_stdout returned _ }

  found = find_scripts(options.scripts) catch io.Error(e) {
    fail Failure { message: "{e.unquoted()}" }
  }

  var scripts = List<Script>(), listings = List<Listing>(), seen = Set<Text>()
  for (path, name) in found {
    if seen.has(name.trim_prefix("./")) { continue }
    seen.add(name.trim_prefix("./"))
    script = parse(path, name)
    listings.push(Listing { path: name, excerpts: script.excerpts })
    scripts.push(script)
  }

  fillings = pages.fillings(tracer.trace(scripts, listings.map(listing => listing.path)))
  io.write_stdout(report.text(listings, fillings, options.all)) catch e {
    fail Failure { message: "the report is incomplete: {e}" }
  }

  report.exit_code(fillings)
}

fn main() -> u8 {
  // `cli.report` gives 0 for --help.
  claim if result == 0 { check returned 0 or cli.report returned 0 }

  options = cli.read<Options>("escaped-once") catch e { return cli.report(e) }
  check(options) catch failure {
    io.report(2, "escaped-once: {system.unquoted_line(failure.message)}")
  }
}
