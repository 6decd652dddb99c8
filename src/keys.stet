// What each key does to the garden, or to the help.
import extra/tui { Key, Mods }
import ./app { Action, Nudge }

// The letters are those of vi and of roguelikes. A number pad's digits work too, as do its corners
// when Num Lock is off.
table direction_of(key: Key) -> (Nudge, Nudge)? {
  :left or :char('h') or :char('4')      => (-1, 0)
  :right or :char('l') or :char('6')     => (1, 0)
  :up or :char('k') or :char('8')        => (0, -1)
  :down or :char('j') or :char('2')      => (0, 1)
  :home or :char('y') or :char('7')      => (-1, -1)
  :page_up or :char('u') or :char('9')   => (1, -1)
  :end or :char('b') or :char('1')       => (-1, 1)
  :page_down or :char('n') or :char('3') => (1, 1)
  else                                   => none
}

table command_of(key: Key) -> Action? {
  :char('o')               => :drop_oat
  :char('i')               => :mark_start
  :char('s')               => :pour_salt
  :char('d')               => :toggle_line
  :char('w')               => :wipe
  :char('m')               => :change_temperament
  :char(' ') or :char('p') => :toggle_pause
  :char('g')               => :grow_again
  :char('r')               => :start_over
  else                     => none
}

// Shift makes a move long, and changes nothing else. Keys with Ctrl or Alt are left to the
// terminal.
pub fn action_for(key: Key, mods: Mods) -> Action? {
  if mods is not :plain | :shift { return none }
  plain_key: Key = if key is :char(letter) { :char(letter.lower_ascii()) } else { key }
  (right, down) = direction_of(plain_key) else return command_of(plain_key)
  if mods is :shift or plain_key != key { :move_far(right, down) } else { :move(right, down) }
}

// How many rows down a key scrolls the help, if that doesn't fit.
pub table scroll_for(key: Key, mods: Mods) -> Nudge? {
  :up or :char('k')   | :plain => -1
  :down or :char('j') | :plain => 1
  _                   | _      => none
}

expect action_for(:left, :plain) == :move(-1, 0) and action_for(:up, :shift) == :move_far(0, -1)
expect action_for(:char('n'), :plain) == :move(1, 1)
expect action_for(:char('B'), :plain) == :move_far(-1, 1)
expect action_for(:char('O'), :plain) == :drop_oat
expect action_for(:char('l'), :ctrl) is none and action_for(:char('z'), :plain) is none
