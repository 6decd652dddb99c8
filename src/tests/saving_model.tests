// Compares v with a plain model, while two gardens and other programs share a folder.
import file_details
import io
import system { FakeDisk }
import ../layout
import ../view { Player }

with Fs, Disk, FileInfo, FileControl = FakeDisk.new()

type Entry = file(Text) | link(List<u8>) | other

// Returns all that's in the current folder, without following links.
fn entries() -> Map<Text, Entry> {
  var found = Map<Text, Entry>()
  for name in io.list_names(".") {
    path: Path = "./{name}"
    found[name] = match io.stat_no_follow(path)?.kind {
      some(:file) => :file(io.read_text(path))
      some(:link) => :link(file_details.link_target(path))
      else => :other
    }
  }

  found
}

type Name = maze | first | second

fn Name.path(self) -> Path {
  match self {
    :maze => "maze.txt"
    :first => "garden-1.txt"
    :second => "garden-2.txt"
  }
}

// What someone else may put under a name.
type Intruder = nothing | longer | edited | copy_of(Name) | link_to(Name) | folder | pipe

fn intrude(name: Name, intruder: Intruder) {
  path = name.path()
  source = if intruder is :copy_of(other) { other.path() } else { path }
  is_file = io.stat_no_follow(source)?.kind is some(:file)
  text: Text = if is_file { io.read_text(source) } else { "diary" }
  io.remove(path)
  match intruder {
    :nothing => {}
    :longer => io.save(path, text + "\n")
    :edited => io.save(path, "x" + text[1..])
    :copy_of(_) => io.save(path, text)
    :link_to(other) => file_details.make_symlink(other.path(), path)
    :folder => io.make_folders(path)
    :pipe => file_details.make_pipe(path, 0o600)
  }
}

type Garden = Int where 0 <= it <= 1
type Happening = save(Garden) | draw(Garden) | start_over(Garden) | intrude(Name, Intruder)

test "whatever happens in the folder, v replaces only what that garden last read or wrote" (
  happenings: List<Happening>,
) {
  set_time_limit(120s)
  for name in io.list_names(".") { io.remove("./{name}") }
  io.save("maze.txt", "*.\r\n.o")
  var players = [Player.opening("maze.txt", (8, 4)), Player.opening("maze.txt", (8, 4))]
  var owned: List<(Text, Text)?> = List.filled(2, ("maze.txt", "*.\r\n.o"))
  for happening in happenings.first_items(20) + [:save(0), :save(1)] {
    match happening {
      :draw(garden) => players[garden].press("sl")
      :intrude(name, intruder) => intrude(name, intruder)
      :start_over(garden) => {
        players[garden].press("r")
        owned[garden] = none
      }
      :save(garden) => {
        var expected = entries(), number = 1
        while expected.has("garden-{number}.txt") { number += 1 }
        name = match owned[garden] {
          some((own, text)) if not expected.has(own) or expected[own] == :file(text) => own
          else => "garden-{number}.txt"
        }

        text = layout.encode(players[garden].app.dish.layout).utf8_lossy()
        expected[name] = :file(text)
        owned[garden] = (name, text)
        players[garden].press("v")
        expect entries() == expected
      }
    }
  }
}
