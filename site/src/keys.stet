// Keyboard shortcuts.
import widgets/shortcuts { Command }

import ./rules/moves { bed_count }
import ./session

pub type Shortcut = previous_bed | next_bed | water | taste | end_month | undo

pub const commands: List<Command<Shortcut>> = [
  Command { id: :previous_bed, label: "Previous bed", keys: "a" },
  Command { id: :next_bed, label: "Next bed", keys: "d" },
  Command { id: :water, label: "Water this bed", keys: "w" },
  Command { id: :taste, label: "Taste its fruit", keys: "t" },
  Command { id: :end_month, label: "End the month", keys: "n" },
  Command { id: :undo, label: "Take back a move", keys: "u" },
]

var listener = shortcuts.Listener()

pub fn press(event: KeyEvent) {
  shortcut = @listener.press(event, commands) else return
  match shortcut {
    :previous_bed => session.select((session.selected_bed - 1).floor_mod(bed_count))
    :next_bed => session.select((session.selected_bed + 1) % bed_count)
    :water => session.play(:water(session.selected_bed))
    :taste => session.taste(session.selected_bed)
    // A month can't be taken back, so a held key mustn't run through several.
    :end_month => if not event.repeat { session.end_month() }
    :undo => session.take_back()
  }
}
