// The keyboard's shortcuts, and whether the guide is open.
import widgets/shortcuts { Command, Listener }
import ./planning
import ./replay

pub type Action = undo | redo | start | play | day_before | day_after | help

const while_planning: List<Command<Action>> = [
  Command { id: :start, label: "Start the seasons", keys: "s" },
  Command { id: :undo, label: "Undo", keys: "mod+z" },
  Command { id: :redo, label: "Redo", keys: "mod+shift+z" },
]

const while_watching: List<Command<Action>> = [
  Command { id: :play, label: "Play or pause", keys: "p" },
  Command { id: :day_before, label: "Back a day", keys: "," },
  Command { id: :day_after, label: "On a day", keys: "." },
]

const at_any_time: List<Command<Action>> = [Command { id: :help, label: "How to play", keys: "?" }]

pub const all = while_planning + while_watching + at_any_time

pub var is_guide_open = false
var listener = Listener()

live available = match replay.phase {
  :planning => while_planning + at_any_time
  :starting => at_any_time
  :watching => while_watching + at_any_time
}

pub fn show_guide(is_open: Bool) { @is_guide_open = is_open }

pub fn press(key: KeyEvent) {
  chosen = @listener.press(key, @available) else return
  match chosen {
    :undo => planning.undo_change()
    :redo => planning.redo_change()
    :start => replay.start()
    :play => replay.play_or_pause()
    :day_before => replay.seek(replay.day - 1)
    :day_after => replay.seek(replay.day + 1)
    :help => show_guide(true)
  }
}
