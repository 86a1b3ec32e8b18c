// Which dialog is open, and how it answers what's asked of it.
import widgets/toasts
import ./play

pub type Popup = trophy | cabinet | keys

pub var showing: Popup? = none

// What the open dialog has to say about the latest request.
pub var answer = ""

// No dialog opens over a hand that's still in the bowl.
pub fn open(popup: Popup) {
  if play.game.pestle.sees_hand() or (popup == :trophy and not play.has_drawing) { return }
  @showing = popup
  clear_answer()
}

pub fn close() { @showing = none }

// A request begins with this, so that an earlier answer can't be mistaken for its own, and so that
// a screen reader announces the same answer again.
pub fn clear_answer() { @answer = "" }

pub fn say(words: Str) { @answer = words }

// Bad news has to be heard, even if its dialog has closed by the time that it comes.
pub fn warn(words: Str) {
  if @showing is none { toasts.show(words, kind: :error, duration: 0s) } else { say(words) }
}
