// The tests in this folder run the real main on a simulated machine, and each file has one subject.
import server/scenarios { CommandResult, run_command }
import /src/main

// Runs the command in a folder that has files of these names and texts.
pub fn run(files: [(Str, Str)], arguments: Str) -> CommandResult {
  var result = CommandResult {}
  scenarios.run(
    main.main,
    autostart: false,
    files: files.map(file => (file.0, file.1.bytes)),
    () => { result = run_command(arguments) },
  )

  result
}
