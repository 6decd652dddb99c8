// The files that layouts are kept in.
import io
import system
import ./layout { Layout }

// How long to wait for another garden that's saving under the same new name.
const turn_time = 1s

pub fn open(path: Path) -> Layout {
  claim never uses files except [files.read]

  var decoder = layout.Decoder.new()
  io.open(path).read_with(piece => decoder.add(piece))
  decoder.finish()
}

// If the current folder is removed and made again, only a full path leads to the new one. A pipe
// has no full path, so it keeps the name that it was given.
pub fn full_path(path: Path) -> Path {
  system.any_path(io.real_path(path)) catch io.Error { reason: :missing, .. } { path }
}

// Replaces `file`, or takes a new name if that's none. Returns where it saved.
pub fn save(items: Layout, file: Path?) -> Path {
  // Both of these write all of a file or none of it, and only the first can replace one.
  claim never uses files except [files.read, io.save, io.save_new]
  claim before io.save(path, _, _) { file is some(own) and identical(path, own) }
  claim before io.save(_, bytes, _) { layout.encode(items) returned bytes }
  claim before io.save_new(_, bytes, _) { layout.encode(items) returned bytes }

  text = layout.encode(items)
  path = file else return save_under_new_name(text)
  io.save(path, text)
  path
}

fn save_under_new_name(text: [u8]) -> Path {
  var number = 0
  loop {
    number += 1
    path: Path = "garden-{number}.txt"

    // Looking first is only for speed, since another program may take the name just after.
    if io.exists(path) { continue }
    io.save_new(path, text, wait: turn_time) catch io.Error { reason: :exists, .. } { continue }
    return path
  }
}
