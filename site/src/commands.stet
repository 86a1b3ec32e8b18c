// The keyboard's shortcuts.
import widgets/shortcuts { Command }
import ./dialogs { Popup }
import ./play
import ./rules/dye { Dye }

pub type Order = one_more | undo | redo | skip_replay | choose(Dye?) | open(Popup)

pub fn all() -> List<Command<Order>> {
  var commands: List<Command<Order>> = [
    Command { id: Order.one_more, label: "One more, Yaw", keys: "y" },
    Command { id: Order.undo, label: "Undo", keys: "mod+z" },
    Command { id: Order.redo, label: "Redo", keys: "mod+shift+z" },
    Command { id: Order.skip_replay, label: "Skip the replay", keys: "escape" },
    Command { id: Order.open(:trophy), label: "Trophy shot", keys: "t" },
    Command { id: Order.open(:cabinet), label: "Cabinet", keys: "c" },
    Command { id: Order.open(:keys), label: "These keys", keys: "?" },
  ]
  for i, dye in Dye.all {
    commands.push(Command { id: Order.choose(dye), label: dye.label, keys: "{i + 1}" })
  }

  commands.push(Command { id: Order.choose(none), label: "Just water", keys: "9" })
  commands
}

pub fn run(order: Order, is_repeat: Bool) {
  match order {
    // A dialog only keeps a key to itself while it has the focus.
    :one_more => if not is_repeat and dialogs.showing is none { play.ask() }
    :undo => play.undo()
    :redo => play.redo()
    :skip_replay => play.skip_replay()
    :choose(dye) => play.choose_dye(dye)
    :open(popup) => dialogs.open(popup)
  }
}
