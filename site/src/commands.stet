// The keyboard shortcuts.
import widgets/shortcuts { Command }
import ./history
import ./hunting
import ./office
import ./rules/ledger { Group }
import ./rules/loads { load_count }
import ./viewer

pub type Order =
  | next_filter
  | previous_filter
  | everyone
  | zoom_in
  | zoom_out
  | close_up
  | pause
  | hurry
  | undo
  | redo

pub const all: List<Command<Order>> = [
  Command { id: :next_filter, label: "Next filter", keys: "]" },
  Command { id: :previous_filter, label: "Previous filter", keys: "[" },
  Command { id: :everyone, label: "Show everyone", keys: "0" },
  Command { id: :zoom_in, label: "Zoom in", keys: "plus" },
  Command { id: :zoom_out, label: "Zoom out", keys: "-" },
  Command { id: :close_up, label: "Meet the staff, or step back", keys: "m" },
  Command { id: :pause, label: "Pause or resume", keys: "p" },
  Command { id: :hurry, label: "Hurry, or stop hurrying", keys: "h" },
  Command { id: :undo, label: "Undo", keys: "mod+z" },
  Command { id: :redo, label: "Redo", keys: "mod+shift+z" },
]

// Many keyboards type a plus with Shift, which counts as another shortcut.
pub const heard = all + [Command { id: Order.zoom_in, label: "Zoom in", keys: "shift+plus" }]

pub fn run(order: Order) {
  // No key that zooms or filters reaches the staff or their clock.
  claim before toggle_pause() { order == :pause }
  claim before office.toggle_hurry() { order == :hurry }
  claim before take_back() { order == :undo }
  claim before send_again() { order == :redo }

  match order {
    :next_filter => step_filter(1)
    :previous_filter => step_filter(-1)
    :everyone => hunting.show_only(:all_staff)
    :zoom_in => viewer.zoom_by(2.0)
    :zoom_out => viewer.zoom_by(0.5)
    :close_up => viewer.toggle_close_up()
    :pause => toggle_pause()
    :hurry => office.toggle_hurry()
    :undo => take_back()
    :redo => send_again()
  }
}

fn toggle_pause() { office.set_paused(not office.is_paused) }

fn take_back() {
  if not hunting.is_on { history.undo_step() }
}

fn send_again() {
  if not hunting.is_on { history.redo_step() }
}

fn step_filter(step: Int) {
  hunting.show_only(Group.numbered((viewer.filter.number() + step).floor_mod(load_count + 1)))
}
