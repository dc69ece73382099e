// The command line and the exit codes. The folder command/ has the tests of whole reports.
import server/scenarios { CommandResult }
import ./command/running { run }

const good = "from html import escape\nprint(f'<h1>\{escape(title)}</h1>')\n"
const bad = "title = input()\nprint(f'<h1>\{title}</h1>')\n"

fn samples() -> List<(Str, Str)> {
  [("good.py", good), ("bad.py", bad), ("broken.py", "a = 1\nb = (\n")]
}

test "the exit code says whether every blank passes" with scenarios {
  expect run(samples(), "good.py")
    == CommandResult { stdout: "1 blank checked: 1 passed, 0 reported\n" }
  expect run(samples(), "--all good.py bad.py") == CommandResult {
    exit_code: 1,
    stdout: """
      good.py:2: ok: `escape(title)` in text
      bad.py:2: missing: `title` in text isn't escaped
        from `input()` at bad.py:1
        fix: escape the value once, with html.escape
      2 blanks checked: 1 passed, 1 reported

      """,
  }
}

test "a script that can't be read stops the check" with scenarios {
  expect run(samples(), "good.py x.py")
    == CommandResult { exit_code: 2, stderr: "escaped-once: x.py: no such file or folder\n" }
  expect run(samples(), "good.py broken.py")
    == CommandResult { exit_code: 2, stderr: "escaped-once: broken.py:2: '(' was never closed\n" }
  expect run(samples(), "").exit_code == 2
}

test "a folder without scripts isn't passed" with scenarios {
  expect run([("news/a.txt", "")], "news") == CommandResult {
    exit_code: 2,
    stderr: "escaped-once: news: the folder has no Python scripts\n",
  }
}
