// What each key does. This is the only place that decides it.
import extra/tui { Key, Mods }
import ./app { Action, Nudge }

pub type Command =
  | act(Action)
  | save
  | toggle_help
  | scroll_help(Nudge)  // by this many rows down
  | quit
  | no_job   // All that it does is close the help, and clear the notice.
  | pass_on  // The key is left to term_ui, which has jobs for Ctrl-C and its like.

// The letters are those of vi and of roguelikes. A number pad's digits work too, as do its corners
// when Num Lock is off.
table direction_of(key: Key) -> (Nudge, Nudge)? {
  :left or :char('h') or :char('4')      => (-1, 0)
  :right or :char('l') or :char('6')     => (1, 0)
  :up or :char('k') or :char('8')        => (0, -1)
  :down or :char('j') or :char('2')      => (0, 1)
  :home or :char('y') or :char('7')      => (-1, -1)
  :page_up or :char('u') or :char('9')   => (1, -1)
  :end or :char('b') or :char('1')       => (-1, 1)
  :page_down or :char('n') or :char('3') => (1, 1)
  else                                   => none
}

table job_of(key: Key) -> Command {
  :char('o')               => :act(:drop_oat)
  :char('i')               => :act(:mark_start)
  :char('s')               => :act(:pour_salt)
  :char('d')               => :act(:toggle_line)
  :char('w')               => :act(:wipe)
  :char('m')               => :act(:change_temperament)
  :char(' ') or :char('p') => :act(:toggle_pause)
  :char('g')               => :act(:grow_again)
  :char('r')               => :act(:start_over)
  :char('v')               => :save
  :char('?')               => :toggle_help
  :char('q')               => :quit
  else                     => :no_job
}

table scroll_of(key: Key, mods: Mods) -> Nudge? {
  :up or :char('k')   | :plain => -1
  :down or :char('j') | :plain => 1
  _                   | _      => none
}

// Shift makes a move long, and changes nothing else. It may come as a capital letter.
fn usual_command(key: Key, has_shift: Bool) -> Command {
  plain_key: Key = if key is :char(letter) { :char(letter.lower_ascii()) } else { key }
  (right, down) = direction_of(plain_key) else return job_of(plain_key)
  :act(if has_shift or plain_key != key { :move_far(right, down) } else { :move(right, down) })
}

// The help scrolls while it's open and doesn't all fit.
pub fn command_for(key: Key, mods: Mods, help_scrolls: Bool = false) -> Command {
  if help_scrolls and scroll_of(key, mods) is some(rows) { return :scroll_help(rows) }
  if mods.has_ctrl { return :pass_on }
  command = usual_command(key, mods.has_shift)

  // With Alt or Super, only the keys that quit and show the help keep their jobs.
  if (mods.has_alt or mods.has_super) and command is not :quit | :toggle_help { return :no_job }
  command
}

expect command_for(:left, :plain) == :act(:move(-1, 0))
expect command_for(:up, :shift) == :act(:move_far(0, -1))
expect command_for(:char('n'), :plain) == :act(:move(1, 1))
expect command_for(:char('B'), :plain) == :act(:move_far(-1, 1))
expect command_for(:char('O'), :plain) == :act(:drop_oat)
expect command_for(:char('l'), :ctrl) == :pass_on and command_for(:char('z'), :plain) == :no_job
