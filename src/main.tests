// These tests run the real main on a simulated machine.
import server/scenarios { CommandResult, run_command }

const good = "from html import escape\nprint(f'<h1>\{escape(title)}</h1>')\n"
const bad = "title = input()\nprint(f'<h1>\{title}</h1>')\n"

fn with_tool(scene: fn()) {
  files = [("good.py", good), ("bad.py", bad), ("broken.py", "a = 1\nb = (\n")]
  scenarios.run(main, autostart: false, files: files.map(x => (x.0, x.1.bytes)), scene)
}

test "the exit code says whether every blank passes" with scenarios {
  with_tool(() => {
    expect run_command("good.py")
      == CommandResult { stdout: "1 blank checked: 1 passed, 0 reported\n" }
    expect run_command("--all good.py bad.py") == CommandResult {
      exit_code: 1,
      stdout: """
        good.py:2: ok: `escape(title)` in text
        bad.py:2: missing: `title` in text isn't escaped
          value: `input()` at bad.py:1
          fix: escape the value once, with html.escape
        2 blanks checked: 1 passed, 1 reported

        """,
    }
  })
}

test "a script that can't be read stops the check" with scenarios {
  with_tool(() => {
    expect run_command("good.py x.py")
      == CommandResult { exit_code: 2, stderr: "escaped-once: x.py: no such file or folder\n" }
    expect run_command("good.py broken.py")
      == CommandResult { exit_code: 2, stderr: "escaped-once: broken.py:2: '(' was never closed\n" }
    expect run_command("").exit_code == 2
  })
}
