// The files under the named folders. A script or a template can only pick from this list, so no
// path that it spells is ever opened.
import io
import ./endings { Ending }

pub data Found { path: Path, name: Text, stat: io.Stat? }  // The name is for reports.

pub port Folders {
  find(ending: Ending) -> List<Text>
  read(name: Str) within forever -> text(Text) | unreadable(Text)
}

data Folder { name: Text, real_path: Text, files: List<Found>, is_used: Bool }

pub type Named {
  folders: List<Folder> = [],
  fits: Map<Ending, List<Text>> = Map(),
  found: Map<Text, Path> = Map(),
}

pub fn Named.new() -> Named { Named {} }

fn is_searched(folder: Str) -> Bool {
  name = endings.last_name(folder)
  not name.starts_with(".") and name != "site-packages"
}

// Lists a folder, and returns its scripts.
pub fn Named.add(edit self, path: Path, name: Str) -> List<Found> {
  var scripts = List<Found>(), files = List<Found>()
  for entry in io.walk(path, is_searched) {
    if entry.stat.kind is :folder { continue }
    var file = Found {
      path: entry.path,
      name: "{name.trim_suffix("/")}/{entry.name}",
      stat: entry.stat,
    }

    if entry.name.ends_with(".py") { scripts.push(file) }

    // A link that's broken, or that leads out of the named folders, isn't a file under them.
    if entry.stat.kind is :link {
      file.stat = io.stat(entry.path) catch _ { none }
    }

    if file.stat?.kind == :file { files.push(file) }
  }

  real_path = "{io.real_path(path)}"
  @folders.push(Folder { name, real_path, files, is_used: not scripts.is_empty() })
  scripts
}

// Returns a folder that has no scripts, and in which no template has been found.
pub fn Named.unused(self) -> Text? { @folders.first_where(folder => not folder.is_used)?.name }

// The real path has the names that the command line leaves out, as it does with `.`.
fn Folder.fits(self, file: Found, ending: Ending) -> Bool {
  below = file.name.trim_prefix(@name.trim_suffix("/"))
  ending.fits(file.name) or ending.fits(@real_path + below)
}

pub fn Found.is_same_file(self, other: Found) -> Bool {
  @stat is some(one) and other.stat is some(another) and one.is_same_file(another)
}

pub Named is Folders {
  fn find(edit self, ending: Ending) -> List<Text> {
    if @fits.get(ending) is some(names) { return copy names }

    var different = List<Found>()
    for edit folder in @folders {
      files = folder.files.filter(file => folder.fits(file, ending))
      if not files.is_empty() { folder.is_used = true }
      for file in files {
        if not different.any(earlier => earlier.is_same_file(file)) { different.push(file) }
      }
    }

    for file in different { @found[file.name] = file.path }
    @fits[ending] = different.map(file => file.name)
    @fits[ending]
  }

  fn read(self, name: Str) -> Folders.read {
    bytes = io.read(@found[name]) catch e { return :unreadable("{e.unquoted()}") }

    // Any encoding will do if it spells markup as ASCII does. UTF-16 would hide every blank.
    if bytes.has(0) { return :unreadable("{name}: the file isn't text in UTF-8") }
    :text(bytes.utf8_lossy().replace("\r\n", "\n").replace("\r", "\n"))
  }
}
