// The keyboard's shortcuts.
import widgets/shortcuts { Command }

pub type Order = undo | start_over | hint | focus_map | help

pub const commands: List<Command<Order>> = [
  Command { id: :undo, label: "Undo", keys: "z" },
  Command { id: :undo, label: "Undo, as in other programs", keys: "mod+z" },
  Command { id: :start_over, label: "Start over", keys: "r" },
  Command { id: :hint, label: "Hint", keys: "h" },
  Command { id: :focus_map, label: "Go to the map, then use the arrows and Enter", keys: "m" },
  Command { id: :help, label: "How to play", keys: "?" },
]
