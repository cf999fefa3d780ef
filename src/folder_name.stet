// Makes a folder's name durable, so that a power failure can't turn it back to another folder.
//
// package.stet grants access only to the name that was given and to the folder's real path. So a
// link is out of reach if only another link leads to it, or the name has a `..` after another part.
import io
import system

// `stet check` can't trace these paths to the command line, and warns. But each is on the way to
// the folder that was named there, so the sync is granted.
pub fn sync(path: Path) {
  claim never uses files except [files.read, io.sync_parent]

  for name in names_as_given(path) + real_names(path) { io.sync_parent(name) }
}

// The name itself, and each folder or link on the way there.
fn names_as_given(path: Path) -> List<Path> {
  [path] + leading_parts(path.display()).map(part => system.any_path(part))
}

// The folder's real name, and each above it. Those differ if it was given as `.` or by a link.
fn real_names(path: Path) -> List<Path> {
  var names = List<Path>(), name = system.any_path(io.real_path(path))
  loop {
    names.push(name)
    name = name.parent() else return names
  }
}

// For a/b/c, these are a and a/b. There are none if a `..` comes after a name, since a sync of any
// folder that's off the real path is then denied.
fn leading_parts(name: Str) -> List<Text> {
  var parts = List<Text>(), so_far = ""
  for part in name.split('/') {
    if part == ".." and not parts.is_empty() { return [] }
    so_far.add(part)
    if part is not ("" | "." | "..") { parts.push(so_far) }
    so_far.push('/')
  }

  _ = parts.pop()
  parts
}
