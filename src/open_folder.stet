// A folder that a run keeps to. Its files are reached through its handle and not by its path, so
// they're still the same folder's if another one takes its name.
import io

pub type OpenFolder { pub readonly path: Path, pub readonly files: io.Folder }

// The folder's path no longer leads to it.
pub data Moved { folder: Text }

pub fn to_read(path: Path) -> OpenFolder {
  OpenFolder { path, files: io.Folder.open_to_read("{path}/") }
}

// Makes the folder if it's missing.
pub fn to_edit(path: Path) -> OpenFolder {
  claim if succeeds { result.path == path }

  OpenFolder { path, files: io.Folder.open_or_create(path) }
}

pub fn OpenFolder.subfolder(self, name: Str) -> OpenFolder {
  OpenFolder { path: "{@path}/{name}", files: @files.subfolder(@follow(name)) }
}

pub fn OpenFolder.name_of(self, name: Str) -> Text { "{@path.display()}/{name}" }

pub spec fn OpenFolder.is_locked(self) -> Bool {
  any io.Folder.lock(locked, _, is_shared) returned _ {
    identical(locked, @files) and not is_shared
  }
}

// If the disk can't say, it's taken to be in place.
pub fn OpenFolder.is_moved(self) -> Bool {
  {
    (now, held) = (io.stat(@path), @files.stat())
    not (now is some(found) and held is some(own) and found.is_same_file(own))
  } catch _ {
    false
  }
}

pub fn OpenFolder.fail_if_moved(self) {
  if @is_moved() { fail Moved { folder: @path.display() } }
}

// A handle follows no link, so this returns the name below the folder that one leads to.
pub fn OpenFolder.follow(self, name: Str) -> Text {
  if @files.stat(name)?.kind != :link { return name }
  target = io.real_path("{@path}/{name}")
  target.strip_prefix("{io.real_path(@path)}/") else fail @files.error(name, :link)
}

// Describes what the name leads to, as `io.stat` does.
pub fn OpenFolder.stat(self, name: Str) -> io.Stat? {
  @files.stat(@follow(name) catch io.Error { reason: :missing | :not_folder, .. } { return none })
}

// The first line of a run's report is far shorter than this.
const start_bytes = 4096

// Reads enough of a file to tell whose it is. The user's own may be huge, or not be text, or be a
// pipe that would never end.
pub fn OpenFolder.start_of(self, name: Str) -> Text {
  if @stat(name)?.kind != :file { return "" }
  var start = [u8(0); start_bytes]
  size = @files.open(@follow(name)).read_at(0, edit start)
  start[..size].utf8_lossy()
}
