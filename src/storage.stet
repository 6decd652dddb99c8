// The files that layouts are kept in.
import io
import system
import ./layout { Layout }

// How long to wait for another garden that's saving under the same name.
const turn_time = 1s

// A file, and the bytes that this garden last read or wrote there.
pub type OwnFile { pub readonly path: Path, bytes: List<u8> }

// A layout that came from a pipe has no file.
pub data Opened { items: Layout, file: OwnFile? }

pub fn open(path: Path) -> Opened {
  claim never uses files except [files.read]

  input = io.open(path)
  var decoder = layout.Decoder.new(), bytes = List<u8>()
  input.read_with(piece => {
    decoder.add(piece)
    if bytes.size < layout.longest_text { bytes.extend(piece) }
  })

  items = decoder.finish()
  if input.stat().kind is not :file { return Opened { items, file: none } }
  Opened { items, file: OwnFile { path: full_path(path), bytes } }
}

// If the current folder is removed and made again, only a full path leads to the new one. A file
// that's been removed has no full path, so it keeps the name that it was given.
fn full_path(path: Path) -> Path {
  system.any_path(io.real_path(path)) catch io.Error { reason: :missing, .. } { path }
}

// `left_alone` is the garden's old name, if something else has that now.
pub data Saved { file: OwnFile, left_alone: Path? }

// Saves to `file`, or takes a new name if that's none or is no longer this garden's.
pub fn save(items: Layout, file: OwnFile?) -> Saved {
  // Both of these write all of a file or none of it, and only the first can replace one.
  claim never uses files except [files.read, io.update, io.save_new]
  claim before io.update(path, _, _, _) {
    file is some(own) and identical(path, own.path) and last OwnFile.is_intact returned true
  }

  claim before OwnFile.replace(_, bytes) { layout.encode(items) returned bytes }
  claim before io.save_new(_, bytes, _) { layout.encode(items) returned bytes }

  text = layout.encode(items)
  if file is some(own) and (create(own.path, text) or own.replace(text)) {
    return Saved { file: OwnFile { path: own.path, bytes: text }, left_alone: none }
  }

  Saved { file: OwnFile { path: save_under_new_name(text), bytes: text }, left_alone: file?.path }
}

// Returns whether the name is still an ordinary file with just the same bytes. One that this garden
// may not read could be anyone's.
fn OwnFile.is_intact(self) -> Bool {
  found = io.stat_no_follow(@path) else return false
  if found.kind is not :file or found.size != @bytes.size { return false }
  contents = io.read(@path) catch io.Error { reason: :denied, .. } { return false }
  contents == @bytes
}

type Changed {}

// Returns false, and writes nothing, if the file isn't intact.
fn OwnFile.replace(self, text: [u8]) -> Bool {
  // `io.update` would follow a link. It may also wait for another garden, so it has to look again.
  if not @is_intact() { return false }
  io.update(@path, wait: turn_time, _ => {
    claim if succeeds { result == text }

    if not @is_intact() { fail Changed {} }
    copy text
  }) catch Changed(_) {
    return false
  }

  true
}

// Returns false, and writes nothing, if anything has the name.
fn create(path: Path, text: [u8]) -> Bool {
  // Looking first is only for speed, since another program may take the name just after.
  if io.exists(path) { return false }
  io.save_new(path, text, wait: turn_time) catch io.Error { reason: :exists, .. } { return false }
  true
}

fn save_under_new_name(text: [u8]) -> Path {
  var number = 0
  loop {
    number += 1
    path: Path = "garden-{number}.txt"
    if create(path, text) { return path }
  }
}
