// The keyboard's shortcuts, and the dialogs that they can open.
import widgets/shortcuts { Command }
import widgets/toasts
import ./play
import ./rules/dye { Dye }

pub type Popup = trophy | cabinet | keys
pub type Order = one_more | undo | redo | skip_replay | choose(Dye?) | open(Popup)

pub var open_dialog: Popup? = none

// What the open dialog has to say about the latest request.
pub var notice = ""

pub fn all() -> List<Command<Order>> {
  var commands: List<Command<Order>> = [
    Command { id: Order.one_more, label: "One more, Yaw", keys: "y" },
    Command { id: Order.undo, label: "Undo", keys: "mod+z" },
    Command { id: Order.redo, label: "Redo", keys: "mod+shift+z" },
    Command { id: Order.skip_replay, label: "Skip the replay", keys: "escape" },
    Command { id: Order.open(:trophy), label: "Trophy shot", keys: "t" },
    Command { id: Order.open(:cabinet), label: "Cabinet", keys: "c" },
    Command { id: Order.open(:keys), label: "These keys", keys: "?" },
  ]
  for i, dye in Dye.all {
    commands.push(Command { id: Order.choose(dye), label: dye.label, keys: "{i + 1}" })
  }

  commands.push(Command { id: Order.choose(none), label: "Just water", keys: "9" })
  commands
}

pub fn run(order: Order, is_repeat: Bool) {
  match order {
    // A dialog only keeps a key to itself while it has the focus.
    :one_more => if not is_repeat and @open_dialog is none { play.ask() }
    :undo => play.undo()
    :redo => play.redo()
    :skip_replay => play.skip_replay()
    :choose(dye) => play.choose_dye(dye)
    :open(popup) => open(popup)
  }
}

// No dialog opens over a hand that's still in the bowl.
pub fn open(popup: Popup) {
  if play.game.pestle.sees_hand() or (popup == :trophy and not play.has_drawing) { return }
  @open_dialog = popup
  @notice = ""
}

pub fn close_dialog() { @open_dialog = none }

pub fn say(words: Str) { @notice = words }

// Bad news has to be heard, even if its dialog has closed by the time that it comes.
pub fn warn(words: Str) {
  if @open_dialog is none { toasts.show(words, kind: :error, duration: 0s) } else { say(words) }
}
