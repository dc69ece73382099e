// escaped-once [--all] SCRIPT...
//
// Checks that each value which Python scripts put into HTML is escaped once, as its position
// requires.
import cli
import io
import system
import ./endings { last_name }
import ./folders { Folders, Found }
import ./pages
import ./python { Parser, Script }
import ./report
import ./tracer

type Paths = List<cli.File> where it.size > 0

// Checks that each value which the scripts put into HTML is escaped once, as its position requires.
data Options {
  scripts: Paths,  // Python scripts, or folders of scripts and templates, which are never run
  all: Bool,       // list the blanks that pass too
}

Options is cli.Cli { scripts as "SCRIPT", all as "-a --all" }

type Failure { message: Text }

fn parse(path: Path, name: Str) -> Script {
  source = io.read(path) catch e { fail Failure { message: "{e.unquoted()}" } }
  Parser.parse(source) catch e {
    line = if e.line is some(number) { ":{number}" } else { "" }
    fail Failure { message: "{name}{line}: {e.message}" }
  }
}

// Returns whether it's one script that has been reached by two paths. Another name for a file makes
// another module.
fn is_same_script(one: Found, other: Found) -> Bool {
  one.is_same_file(other) and last_name(one.name) == last_name(other.name)
}

// Returns each script that's named, or is in a folder that is.
fn find_scripts(named: [cli.File], edit listed: folders.Named) -> List<Found> {
  var found = List<Found>()
  for file in named {
    stat = io.stat(file.path())
    if stat?.kind != :folder {
      found.push(Found { path: file.path(), name: file.text(), stat })
      continue
    }

    found.append(listed.add(file.path(), file.text()))
  }

  found
}

fn follow(found: [Found], edit listed: folders.Named) -> tracer.Trace {
  var scripts = List<Script>(), names = List<Text>()
  for at, file in found {
    if found[..at].any(earlier => is_same_script(earlier, file)) { continue }
    scripts.push(parse(file.path, file.name))
    names.push(file.name)
  }

  traced = with Folders = edit listed {
    tracer.trace(scripts, names) catch e { fail Failure { message: e.message } }
  }

  if listed.unused() is some(folder) {
    fail Failure { message: "{folder}: the folder has no Python scripts" }
  }

  traced
}

fn check(options: Options) -> u8 {
  // The exit code is the verdict on all the fillings, and it's given only once they're reported.
  claim if succeeds {
    any pages.fillings(_) returned fillings {
      report.exit_code(fillings) returned result and report.text(_, fillings, _) returned _
    }
  }

  claim if succeeds { io.write_stdout returned _ }

  var listed = folders.Named.new()
  found = find_scripts(options.scripts, edit listed) catch io.Error(e) {
    fail Failure { message: "{e.unquoted()}" }
  }

  traced = follow(found, edit listed)
  fillings = pages.fillings(traced.strings)
  io.write_stdout(report.text(traced.listings, fillings, options.all)) catch e {
    fail Failure { message: "the report is incomplete: {e}" }
  }

  report.exit_code(fillings)
}

fn main() -> u8 {
  // `cli.report` gives 0 for --help.
  claim if result == 0 { check returned 0 or cli.report returned 0 }

  options = cli.read<Options>("escaped-once") catch e { return cli.report(e) }
  check(options) catch failure {
    io.report(2, "escaped-once: {system.unquoted_line(failure.message)}")
  }
}
