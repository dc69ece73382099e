import /src/checking { check }

fn with_environment(setup: Str) -> Text {
  check(
    "import jinja2; from jinja2 import *\n{setup}\n" + `env.from_string("<p>{{ t }}").render(t=x)`
  )
}

test "a setting is followed however it's made" {
  expect with_environment("env = Environment()") == "t: not_escaped"
  expect with_environment(
    each(
      "env = Environment(autoescape=True, variable_end_string='}}', finalize=None, cache_size=n)",
      "env = Environment(); env.autoescape = True",
      "env = Environment().overlay(autoescape=select_autoescape())",
      "env = jinja2.sandbox.SandboxedEnvironment(**dict(autoescape=1)).overlay()",
      "env = Environment(autoescape=True, extensions=['jinja2.ext.do', jinja2.ext.i18n])",
    )
  ) == "t: ok"
}

test "a setting that isn't followed is uncertain" {
  setting = each("variable_start_string", "comment_end_string", "line_statement_prefix", "finalize")
  setup = each("env = Environment({setting}=s)", "env = Environment(); env.{setting} = s")
  expect with_environment(setup) == "s: not_followed"
}

test "a template is still checked if only some of its settings are in doubt" {
  setup = each("env = Environment(extensions=[e])", "env = Environment(); env.add_extension(e)")
  expect with_environment(setup) == "e: not_followed; t: not_escaped"
  expect with_environment("env = Environment(**o)")
    == "Environment(**o): unseen_settings; t: not_escaped"
}

test "a template keeps the setting that it was compiled with" {
  expect check(`
    import jinja2
    env = jinja2.Environment()
    card = env.from_string("<p>{{ t }}")
    env.autoescape = True
    card.render(t=x)
    `)
    == "t: not_escaped"
}

test "a template with other delimiters isn't taken to be broken" {
  expect check(
    `import jinja2; jinja2.Template("<p>{{ [[ t ]]", variable_start_string="[[").render()`
  ) == `"[[": not_followed`
}
