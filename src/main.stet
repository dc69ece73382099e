// escaped-once [--all] SCRIPT...
//
// Checks that each value which Python scripts put into HTML is escaped once, as its position
// requires.
import cli
import io
import system
import ./pages
import ./python { Parser, Script }
import ./report { Listing }
import ./tracer

type Paths = List<cli.File> where it.size > 0

// Checks that each value which the scripts put into HTML is escaped once, as its position requires.
data Options {
  scripts: Paths,  // Python scripts, which are read and never run
  all: Bool,       // list the blanks that pass too
}

Options is cli.Cli { scripts as "SCRIPT", all as "-a --all" }

type Failure { message: Text }

fn parse(path: Path) -> Script {
  source = io.read(path) catch e { fail Failure { message: "{e.unquoted()}" } }
  Parser.parse(source) catch e {
    line = if e.line is some(number) { ":{number}" } else { "" }
    fail Failure { message: "{path.display()}{line}: {e.message}" }
  }
}

fn check(options: Options) -> u8 {
  var scripts = List<Script>(), listings = List<Listing>()
  for file in options.scripts {
    script = parse(file.path())
    listings.push(Listing { path: file.text(), excerpts: script.excerpts })
    scripts.push(script)
  }

  fillings = pages.fillings(tracer.trace(scripts))
  io.write_stdout(report.text(listings, fillings, options.all)) catch e {
    fail Failure { message: "the report is incomplete: {e}" }
  }

  report.exit_code(fillings)
}

fn main() -> u8 {
  options = cli.read<Options>("escaped-once") catch e { return cli.report(e) }
  check(options) catch failure {
    io.report(2, "escaped-once: {system.unquoted_line(failure.message)}")
  }
}
