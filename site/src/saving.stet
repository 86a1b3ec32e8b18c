// Keeps the mound between visits, and shares it with the browser's other tabs.
import browser
import json
import storage
import ./cabinet
import ./play
import ./rules/bench
import ./rules/leftovers { Leftovers }
import ./rules/picture { Picture }

const saved_key = "leftovers"

// This area outlasts a crash, after which the drawing comes back as an outside change.
live leftovers =
  storage.slot(saved_key, Leftovers(Picture {}), area: :unsent, on.outside_change: take_newer())

// Earlier versions of the page kept the drawing here.
live old_leftovers = storage.slot(saved_key, Leftovers(Picture {}))

// The last saved copy that was on this tab's mound, and how much had been played here by then.
var shown_copy = @leftovers.found
var changes_at_copy = 0

// A tab only saves what has been played in it since then, so one that's merely looked at or closed
// can't replace another tab's drawing.
live has_unsaved_play = play.changes_played > @changes_at_copy

// A save is blocked by another tab's drawing that would be lost, until that has been benched.
pub type Outcome = saved | nothing_to_save | storage_failed | blocked(by: Leftovers)

task resume_on_opening { play.resume(@leftovers.found else @old_leftovers.value) }

// A busy picture takes a while to save, so this waits for a pause and doesn't upset a rhythm.
task save_at_pause {
  run while @has_unsaved_play and not play.game.pestle.sees_hand()
  restart on play.game.picture

  await sleep(700ms)
  if save() is :blocked(_) { bench_and_save() }
}

// A phone may discard a hidden tab without telling it, and not every browser hides a closing one.
task save_on_leaving {
  window.on_pagehide(_ => save())
  document.on_visibilitychange(_ => save())
}

// A tab that's frozen, or left behind by the Back button, isn't told what other tabs save.
task check_on_waking {
  document.on_visibilitychange(_ => if not document.hidden { @leftovers.read_again() })
}

// `benched` is a drawing that the cabinet is known to hold.
pub fn save(benched: Leftovers? = none) -> ignorable Outcome {
  if not @has_unsaved_play { return :nothing_to_save }
  stored = stored_copy()

  // Looking may have led to a substitution.
  if not @has_unsaved_play { return :nothing_to_save }
  if bench.before_saving(play.game, stored, @shown_copy) is some(drawing) and drawing != benched {
    return :blocked(by: drawing)
  }

  overwrite(stored, benched)
}

// After a failed save, a slot ignores other tabs, so only the browser knows what's there.
fn stored_copy() -> Leftovers? {
  if @leftovers.has_failed {
    return json.try_decode<Leftovers>(try Storage.get(:unsent, saved_key))
  }

  @leftovers.read_again()
  @leftovers.found
}

// If storage fails, the slot tells the person, and the play is still unsaved for the next try.
fn overwrite(stored: Leftovers?, benched: Leftovers?) -> Outcome {
  proved require bench.before_saving(play.game, stored, @shown_copy) is not some(lost)
    or lost == benched

  drawing = Leftovers.from_game(play.game)
  @leftovers.set(drawing)
  if @leftovers.has_failed { return :storage_failed }
  note_shown(drawing)
  :saved
}

// Benching takes time, in which another tab may save again.
action bench_and_save() {
  queue if running

  await cabinet.one_tab_at_a_time(() => {
    var outcome = save()
    while outcome is :blocked(drawing) and await cabinet.make_safe(drawing) {
      outcome = save(benched: drawing)
    }
  })
}

// A tab that kept its old picture would save it over the newer one at its next turn.
fn take_newer() {
  newer = @leftovers.found else return
  play.substitute(newer)
  note_shown(newer)
}

// The mound is now just what storage has.
fn note_shown(saved: Leftovers) {
  @shown_copy = saved
  @changes_at_copy = play.changes_played
}
