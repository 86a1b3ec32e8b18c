// The match that's on the screen. Every change to it goes through this file, and saving.stet keeps
// it between visits.
import browser
import ./commentary/booth { Booth }
import ./commentary/moment { Moment }
import ./rules/bench
import ./rules/dough { Dough }
import ./rules/dye { Dye }
import ./rules/game { Game }
import ./rules/leftovers { Leftovers }
import ./rules/point { Point }
import ./rules/replay { Replay }
import ./rules/swell { Swell }
import ./rules/turn { Dab, Helping }
import ./sound

pub var game = Game()
pub var booth = Booth()
pub var dab = Dab { dye: :sobolo }
pub var ms_since_thump = 0
pub var replay: Replay? = none
var swell: Swell? = none

// This goes up whenever the dough needs painting again.
pub var revision = 0

// This goes up whenever play in this tab changes the picture. Another tab's drawing doesn't count.
pub var changes_played = 0

// A page that hears of a release a whole swing late may not have heard of the next press. So Yaw
// sits out the frame that paints the fold, and the next, which brings the time that all this took.
const late_release_ms = 150.0
var frames_to_sit_out = 0

pub live has_drawing = @game.picture.has_drawing()

// This is only for the page's opening, since it can't be undone.
pub fn resume(saved: Leftovers) { @game = saved.game() }

pub fn shown_dough() -> Dough {
  @replay?.dough() else @swell?.dough() else @game.picture.dough
}

// The beat goes by the event's own time stamp, since a busy page hears of a press late.
pub fn press(id: Int, at: Point, time_stamp: F64) {
  before = @game.picture.dough
  if @game.pestle.is_falling() { @booth.notice(:close_call) }
  if @game.press(id, at, @dab, time_stamp.to_int_clamped(low: 0)) {
    swell_from(before, 120)
    sound.dab()
  } else {
    @booth.notice(:two_hands)
  }
}

pub fn drag(id: Int, to: Point) {
  if @game.folding_hand != id { return }
  steps = @game.picture.turn?.steps.size
  @game.drag(id, to)
  if @game.picture.turn?.steps.size != steps { show_new_play() }
}

pub fn release(id: Int, time_stamp: F64) {
  @game.release(id)
  if window.performance.now() - time_stamp > late_release_ms { @frames_to_sit_out = 2 }
}

pub fn interrupt(id: Int) { @game.interrupt(id) }

pub fn choose_dye(dye: Dye?) { @dab.dye = dye }

pub fn choose_helping(helping: Helping) { @dab.helping = helping }

pub fn ask() {
  if @game.ask() { skip_replay() }
}

pub fn undo() {
  (undone, was_extra_due) = (@game.picture, @game.is_extra_due)

  // An extra thump that hadn't landed leaves nothing to replay.
  if not @game.undo() or was_extra_due { return }
  show_new_play()
  turn = undone.turn else return
  @replay = Replay(@game.picture.dough, turn, undone.dough)
  @booth.notice(:replay)
  sound.rewind()
}

pub fn skip_replay() {
  if @replay is not none { cut_to_picture() }
}

pub fn redo() {
  if not @game.redo() { return }
  show_new_play()
  @booth.notice(if @has_drawing { :redo } else { :fresh_mound })
}

pub fn clear() {
  if not @game.clear() { return }
  show_new_play()
  @booth.notice(:fresh_mound)
}

// Returns false if the mound has a drawing other than the one that was benched.
pub fn bring_on(trophy: Leftovers, benched: Leftovers?) -> Bool {
  claim if result { bench.swap(benched: benched) returned true }

  if not bench.swap(edit @game, trophy, benched) { return false }
  show_new_play()
  true
}

// Takes a drawing that another tab has saved.
pub fn substitute(newer: Leftovers) {
  newer.substitute_into(edit @game)
  cut_to_picture()
  @booth.notice(:substitution)
}

pub fn announce(news: Moment) { @booth.notice(news) }

pub fn advance(ms: Size) {
  @ms_since_thump += ms
  advance_swell(ms)
  advance_replay(ms)
  before = @game.picture.dough
  if @frames_to_sit_out > 0 {
    @frames_to_sit_out -= 1
  } else if @game.tick(ms) {
    show_thump(before)
  }

  @booth.watch(@game, ms)
}

fn show_thump(before: Dough) {
  @ms_since_thump = 0
  swell_from(before, 300)
  sound.thump(@game.picture.turn?.beat else 0)
  highlight = moment.of_thump(@game)
  @booth.notice(highlight)
  if highlight is :first_thump | :full_bloom | :long_rally { sound.cheer() }
}

// Ends any animation, and shows the picture as it really is.
fn cut_to_picture() {
  @swell = none
  @replay = none
  @revision += 1
}

fn show_new_play() {
  @changes_played += 1
  cut_to_picture()
}

fn swell_from(before: Dough, length_ms: Size) {
  show_new_play()
  step = @game.picture.turn?.steps.last() else return
  @swell = Swell { before, step, length_ms }
}

fn advance_swell(ms: Size) {
  if edit @swell is some(swell) { swell.age_ms += ms } else { return }
  @revision += 1
  if @swell?.is_over() == true { @swell = none }
}

fn advance_replay(ms: Size) {
  if edit @replay is some(replay) { replay.advance(ms) }
  if @replay?.is_rewinding() == true { @revision += 1 }
  if @replay?.is_over() == true { @replay = none }
}
