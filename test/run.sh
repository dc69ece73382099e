#!/bin/sh
# Tests the output and exit codes of the built program, $PROGRAM. It runs in an empty folder.
set -eu

expect_exit() {
  expected_code=$1
  shift
  code=0
  "$@" > out 2> err || code=$?
  if [ "$code" != "$expected_code" ]; then
    echo "$*: expected exit code $expected_code, but got $code: $(cat out err)"
    exit 1
  fi
}

expect_text() {
  grep -qF -- "$2" "$1" || { echo "expected '$2' in $1, but got: $(cat "$1")"; exit 1; }
}

cat > issue.py <<'END'
open("ran", "w")
print(f"<h1>{input()}</h1>")
END
expect_exit 1 "$PROGRAM" issue.py
expect_text out 'issue.py:2: missing: `input()` in text'
test ! -e ran

expect_exit 2 "$PROGRAM" missing.py
expect_text err 'no such file or folder'

# Nothing outside the named folder is read, and nor is an unused file in it. A pipe would hang.
mkdir -p news/templates
echo '<p>{{ secret }}{secret}' > secret.html
ln -s ../../secret.html news/templates/link.html
ln -s ../.. news/templates/up
mkfifo news/templates/pipe.html
echo '{{' > news/templates/unused.html
cat > news/templates/page.html <<END
<p>{{ lipsum.__globals__.os.mkdir("ran")|e }}
{% include "../../secret.html" %}{% include "$PWD/secret.html" %}
{% include "link.html" %}{% include "up/secret.html" %}{% include "pipe.html" %}
END
cat > news/issue.py <<END
from jinja2 import Environment, FileSystemLoader
Environment(loader=FileSystemLoader("$(pwd -P)/news/templates")).get_template("page.html").render()
Environment(loader=FileSystemLoader("..")).get_template("secret.html").render()
open("../secret.html").read().format(secret=a)
open("templates/link.html").read().format(secret=b)
END
expect_exit 1 "$PROGRAM" news
expect_text out '9 blanks checked: 1 passed, 8 reported'
test "$(grep -c ': uncertain: ' out)" = 8
test ! -e ran

# A loader's folder fits even if the command line leaves out its name.
cd news/templates
expect_exit 1 "$PROGRAM" ../issue.py .
expect_text out '9 blanks checked: 1 passed, 8 reported'
