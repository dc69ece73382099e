// The constant end of a path, which is all that's known of where a template is.

pub data Ending {
  text: Text = "",
  is_whole: Bool = false,  // nothing unknown comes before the text
}

pub fn whole(text: Str) -> Ending { Ending { text, is_whole: true } }

pub fn Ending.followed_by(self, later: Ending) -> Ending {
  if later.is_whole { Ending { ..self, text: @text + later.text } } else { later }
}

// Does what `os.path.join` does.
pub fn Ending.joined(self, later: Ending) -> Ending {
  if self == whole("") or later.text.starts_with("/") { return later }
  @followed_by(whole("/")).followed_by(later)
}

pub fn Ending.parent(self) -> Ending { @joined(whole("..")) }

pub fn Ending.with_suffix(self, suffix: Str) -> Ending {
  old_size = last_name(@text).cut_last('.').1.map(extension => extension.size + 1) else 0
  Ending { ..self, text: @text[..@text.size - old_size] + suffix }
}

pub fn Ending.is_html(self) -> Bool { @text.lower_ascii().cut_last('.').1 is some("html" | "htm") }

// Returns the text without any `.` or `..`. It starts with a slash if its first name is complete.
fn Ending.normalized(self) -> Text {
  parts = @text.split('/').list()
  var partial = if @is_whole { "" } else { copy parts[0] }, names = List<Text>()
  for name in parts[(if @is_whole { 0 } else { 1 })..] {
    match name {
      "" | "." => {}
      ".." => if names.pop() is none { partial = "" }
      else => names.push("/{name}")
    }
  }

  partial + names.join("")
}

// The file's own name has to be known in full, so `name + ".html"` fits nothing.
pub fn Ending.fits(self, path: Str) -> Bool {
  if not @text.contains(last_name(path)) { return false }  // This is much quicker.
  end = @normalized()
  "/{path}".ends_with(end) and end.size >= last_name(path).size
}

pub fn last_name(path: Str) -> Str { path.cut_last('/').1 else path }
