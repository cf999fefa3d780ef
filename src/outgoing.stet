// Frees a file a piece at a time. Linux frees a whole file as it loses its last name or handle,
// which would hold up updates for a time that grows with the file. So a file that's about to lose
// its name is kept open, and cut down afterward.
import file_details
import io

// What's left of it is freed when this is dropped, or the program ends.
pub type Outgoing { file: io.File, pub readonly full_size: Size, pub readonly size: Size }

pub fn hold_outgoing(folder: io.Folder, name: Str) -> Outgoing {
  file = folder.open_to_write(name, create: false)
  size = file.size()
  Outgoing { file, full_size: size, size }
}

pub fn Outgoing.cut_to(edit self, size: Size) {
  claim before io.File.resize(_, _) {
    any file_details.metadata_of<io.File> returned found { found.links == 0 }
  }

  if size >= @size { return }

  // If it still has a name, such as a backup's hard link, it isn't ours to cut.
  if file_details.metadata_of(@file).links == 0 { @file.resize(size) }
  @size = size
}
