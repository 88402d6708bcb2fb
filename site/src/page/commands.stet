// What the keys and the toolbar's buttons do.
import shading { vec2 }
import widgets/shortcuts { Command }
import ../stage

pub type Action =
  | up
  | down
  | left
  | right
  | plant
  | uproot
  | crumb
  | hide
  | find
  | overview
  | pause
  | hurry
  | roster
  | guide

pub type Panel = roster | guide

pub var open_panel: Panel? = none

pub const all: List<Command<Action>> = [
  Command { id: :up, label: "Walk the frogfish up", keys: "up" },
  Command { id: :down, label: "Walk it down", keys: "down" },
  Command { id: :left, label: "Walk it left", keys: "left" },
  Command { id: :right, label: "Walk it right", keys: "right" },
  Command { id: :plant, label: "Plant a sponge ahead of it", keys: "s" },
  Command { id: :uproot, label: "Pull up the sponge nearest it", keys: "u" },
  Command { id: :crumb, label: "Drop a crumb in the middle of the window", keys: "c" },
  Command { id: :hide, label: "Hide wild frogfish", keys: "w" },
  Command { id: :find, label: "Find the frogfish", keys: "f" },
  Command { id: :overview, label: "Show the whole reef", keys: "escape" },
  Command { id: :pause, label: "Pause", keys: "p" },
  Command { id: :hurry, label: "Hurry", keys: "h" },
  Command { id: :roster, label: "Meet the shoal", keys: "m" },
  Command { id: :guide, label: "Field guide", keys: "?" },
]

pub fn run(action: Action) {
  match action {
    :up => stage.nudge_frogfish(vec2(0, -1))
    :down => stage.nudge_frogfish(vec2(0, 1))
    :left => stage.nudge_frogfish(vec2(-1, 0))
    :right => stage.nudge_frogfish(vec2(1, 0))
    :plant => stage.plant_by_frogfish()
    :uproot => stage.uproot_by_frogfish()
    :crumb => stage.drop_crumb_in_middle()
    :hide => stage.start_round()
    :find => stage.toggle_frogfish()
    :overview => stage.watch(:reef)
    :pause => stage.toggle_pause()
    :hurry => stage.toggle_hurry()
    :roster => @open_panel = :roster
    :guide => @open_panel = :guide
  }
}

// A key that's held down keeps the frogfish walking, and does anything else just once.
pub fn press(action: Action, event: KeyEvent) {
  if not event.repeat or action is :up | :down | :left | :right { run(action) }
}

pub fn close_panel() { @open_panel = none }
