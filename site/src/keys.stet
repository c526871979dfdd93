// The keyboard shortcuts, which the guide lists too.
import widgets/shortcuts { Command }
import ./bench
import ./pet

type Shortcut = wind_back | wind_on | cut | protect | deselect | undo

pub view KeyList() {
  <shortcuts.Sheet commands={commands()}/>
}

fn commands() -> List<Command<Shortcut>> {
  [
    Command { id: Shortcut.wind_back, label: "Wind back", keys: "[" },
    Command { id: Shortcut.wind_on, label: "Wind on", keys: "]" },
    Command { id: Shortcut.cut, label: "Splice the selection", keys: "x" },
    Command { id: Shortcut.protect, label: "Protect or unprotect it", keys: "p" },
    Command { id: Shortcut.deselect, label: "Let go of it", keys: "escape" },
    Command { id: Shortcut.undo, label: "Undo an edit", keys: "mod+z" },
  ]
}

var listener = shortcuts.Listener()

pub fn press(event: KeyEvent) {
  shortcut = @listener.press(event, commands()) else return
  match shortcut {
    :wind_back => pet.edit_tape(:wind(-1))
    :wind_on => pet.edit_tape(:wind(1))
    :cut => if not event.repeat { bench.toggle_cut() }
    :protect => if not event.repeat { bench.toggle_protection() }
    :deselect => bench.deselect()
    :undo => bench.undo()
  }
}
