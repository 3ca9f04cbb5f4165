// The keyboard shortcuts.
import widgets/shortcuts { Command }
import ./editor
import ./help
import ./playback

pub type Action = street | ramp | bridge | remove | ride | undo | redo | cancel | help

// As a constant, this would keep the claim in app.stet from being proved.
pub live all: List<Command<Action>> = [
  Command { id: :street, label: "Street", keys: "1" },
  Command { id: :ramp, label: "Ramp", keys: "2" },
  Command { id: :bridge, label: "Bridge", keys: "3" },
  Command { id: :remove, label: "Remove", keys: "4" },
  Command { id: :ride, label: "Ride or pause", keys: "r" },
  Command { id: :undo, label: "Undo", keys: "mod+z" },
  Command { id: :redo, label: "Redo", keys: "mod+shift+z" },
  Command { id: :cancel, label: "Cancel", keys: "escape" },
  Command { id: :help, label: "How to play", keys: "?" },
]

pub fn run(chosen: Action) {
  match chosen {
    :street => editor.pick(:road(:street))
    :ramp => editor.pick(:road(:ramp))
    :bridge => editor.pick(:road(:bridge))
    :remove => editor.pick(:bulldozer)
    :ride => playback.toggle()
    :undo => editor.change_game(:undo)
    :redo => editor.change_game(:redo)
    :cancel => editor.put_down()
    :help => help.open()
  }
}
