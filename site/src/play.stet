// The match that's on the screen. Every change to it goes through this file.
import browser
import json
import storage
import ./cabinet
import ./commentary/booth { Booth }
import ./commentary/moment
import ./rules/bench
import ./rules/dough { Dough }
import ./rules/dye { Dye }
import ./rules/game { Game }
import ./rules/leftovers { Leftovers }
import ./rules/picture { Picture }
import ./rules/point { Point }
import ./rules/replay { Replay }
import ./rules/swell { Swell }
import ./rules/turn { Dab, Helping }
import ./sound

const saved_key = "leftovers"

// This area outlasts a crash, after which the drawing comes back as an outside change.
live leftovers =
  storage.slot(saved_key, Leftovers(Picture {}), area: :unsent, on.outside_change: catch_up())

// Earlier versions of the page kept the drawing here.
live old_leftovers = storage.slot(saved_key, Leftovers(Picture {}))

pub var game = (@leftovers.found else @old_leftovers.value).game()
pub var booth = Booth()
pub var dab = Dab { dye: :sobolo }
pub var ms_since_thump = 0
pub var replay: Replay? = none
var swell: Swell? = none

// This goes up whenever the dough needs painting again.
pub var revision = 0

// A page that hears of a release a whole swing late may not have heard of the next press. So Yaw
// sits out the frame that paints the fold, and the next, which brings the time that all this took.
const late_release_ms = 150.0
var frames_to_catch_up = 0

pub live has_drawing = @game.picture.tally.turns > 0

// A tab only saves what has been played in it since it last saved, so one that's merely looked at
// or closed can't replace another tab's drawing.
var has_new_play = false

// The last saved copy that was on this tab's mound.
var shown_copy = @leftovers.found

// A busy picture takes a while to save, so this waits for a pause and doesn't upset a rhythm.
task keep_at_pause {
  run while @has_new_play and not @game.pestle.sees_hand()
  restart on @game.picture

  await sleep(700ms)
  if keep_leftovers() is not none { bench_and_keep() }
}

// A phone may discard a hidden tab without telling it, and not every browser hides a closing one.
task keep_on_leaving {
  window.on_pagehide(_ => keep_leftovers())
  document.on_visibilitychange(_ => keep_leftovers())
}

// A tab that's frozen, or left behind by the Back button, isn't told what other tabs save.
task check_on_waking {
  document.on_visibilitychange(_ => if not document.hidden { @leftovers.read_again() })
}

// Saves nothing if that would lose another tab's drawing, and returns that drawing instead.
// `benched` is one that the cabinet is known to hold.
fn keep_leftovers(benched: Leftovers? = none) -> ignorable Leftovers? {
  if not @has_new_play { return none }
  stored = stored_copy()

  // Looking may have brought on a substitution.
  if not @has_new_play { return none }
  in_the_way = bench.before_saving(@game, stored, @shown_copy)
  if in_the_way is not none and in_the_way != benched { return in_the_way }
  overwrite(stored, benched)
  none
}

fn overwrite(stored: Leftovers?, benched: Leftovers?) {
  proved require bench.before_saving(@game, stored, @shown_copy) is not some(lost)
    or lost == benched

  drawing = Leftovers.from_game(@game)
  @leftovers.set(drawing)
  @has_new_play = @leftovers.has_failed
  if not @has_new_play { @shown_copy = drawing }
}

// Benching takes time, in which another tab may save again.
action bench_and_keep() {
  queue if running

  await cabinet.one_tab_at_a_time(() => {
    var in_the_way = keep_leftovers()
    while in_the_way is some(drawing) and await cabinet.make_safe(drawing) {
      in_the_way = keep_leftovers(benched: drawing)
    }
  })
}

// After a failed save, a slot ignores other tabs, so only the browser knows what's there.
fn stored_copy() -> Leftovers? {
  if @leftovers.has_failed {
    return json.try_decode<Leftovers>(try Storage.get(:unsent, saved_key))
  }

  @leftovers.read_again()
  @leftovers.found
}

// A tab that kept its old picture would save it over the newer one at its next turn.
fn catch_up() {
  newer = @leftovers.found else return
  newer.substitute_into(edit @game)
  @shown_copy = newer
  @has_new_play = false
  cut_to_picture()
  @booth.notice(:substitution)
}

pub fn shown_dough() -> Dough {
  @replay?.dough() else @swell?.dough() else @game.picture.dough
}

// The beat goes by the event's own time stamp, since a busy page hears of a press late.
pub fn press(id: Int, at: Point, time_stamp: F64) {
  before = @game.picture.dough
  if @game.pestle.is_falling() { @booth.notice(:close_call) }
  if @game.press(id, at, @dab, time_stamp.to_int_clamped(low: 0)) {
    swell_from(before, 120)
    sound.dab()
  } else {
    @booth.notice(:two_hands)
  }
}

pub fn drag(id: Int, to: Point) {
  if @game.folding_hand != id { return }
  steps = @game.picture.turn?.steps.size
  @game.drag(id, to)
  if @game.picture.turn?.steps.size != steps { show_new_play() }
}

pub fn release(id: Int, time_stamp: F64) {
  @game.release(id)
  if window.performance.now() - time_stamp > late_release_ms { @frames_to_catch_up = 2 }
}

pub fn interrupt(id: Int) { @game.interrupt(id) }

pub fn choose_dye(dye: Dye?) { @dab.dye = dye }

pub fn choose_helping(helping: Helping) { @dab.helping = helping }

pub fn ask() {
  if @game.ask() { skip_replay() }
}

pub fn undo() {
  (undone, was_extra_due) = (@game.picture, @game.is_extra_due)

  // An extra thump that hadn't landed leaves nothing to replay.
  if not @game.undo() or was_extra_due { return }
  show_new_play()
  turn = undone.turn else return
  @replay = Replay(@game.picture.dough, turn, undone.dough)
  @booth.notice(:replay)
  sound.rewind()
}

pub fn skip_replay() {
  if @replay is not none { cut_to_picture() }
}

pub fn redo() {
  if not @game.redo() { return }
  show_new_play()
  @booth.notice(if @has_drawing { :redo } else { :fresh_mound })
}

pub fn clear() {
  if not @game.clear() { return }
  show_new_play()
  @booth.notice(:fresh_mound)
}

// Returns false if the mound has a drawing other than the one that was benched.
pub fn bring_on(trophy: Leftovers, benched: Leftovers?) -> Bool {
  claim if result { bench.swap(benched: benched) returned true }

  if not bench.swap(edit @game, trophy, benched) { return false }
  show_new_play()
  keep_leftovers()
  @booth.notice(:trophy_on)
  true
}

pub fn celebrate_trophy() { @booth.notice(:trophy_in) }

pub fn advance(ms: Size) {
  @ms_since_thump += ms
  advance_swell(ms)
  advance_replay(ms)
  before = @game.picture.dough
  if @frames_to_catch_up > 0 {
    @frames_to_catch_up -= 1
  } else if @game.tick(ms) {
    show_thump(before)
  }

  @booth.watch(@game, ms)
}

fn show_thump(before: Dough) {
  @ms_since_thump = 0
  swell_from(before, 300)
  sound.thump(@game.picture.turn?.beat else 0)
  highlight = moment.of_thump(@game)
  @booth.notice(highlight)
  if highlight is :first_thump | :full_bloom | :long_rally { sound.cheer() }
}

// Ends any animation, and shows the picture as it really is.
fn cut_to_picture() {
  @swell = none
  @replay = none
  @revision += 1
}

fn show_new_play() {
  @has_new_play = true
  cut_to_picture()
}

fn swell_from(before: Dough, length_ms: Size) {
  show_new_play()
  step = @game.picture.turn?.steps.last() else return
  @swell = Swell { before, step, length_ms }
}

fn advance_swell(ms: Size) {
  if edit @swell is some(swell) { swell.age_ms += ms } else { return }
  @revision += 1
  if @swell?.is_over() == true { @swell = none }
}

fn advance_replay(ms: Size) {
  if edit @replay is some(replay) { replay.advance(ms) }
  if @replay?.is_rewinding() == true { @revision += 1 }
  if @replay?.is_over() == true { @replay = none }
}
