// The slow-motion replay of a turn that has been undone. It's only for show, since the picture has
// already gone back, so it can be cut short at any moment.
import ./dough { Dough }
import ./lasso { Lasso }
import ./pestle { Height, top }
import ./picture { after_step }
import ./point { Point }
import ./swell { partway }
import ./turn { Step, Turn }

const circling_ms = 600
const unspread_ms = 600
const swing_ms = 250
const stride_ms = 60
const longest_fold_ms = 1800
const dab_ms = 400

// A very long fold is shown by skipping some of its strides.
const most_shots = 80

// The shots are worked out a few at a time, while the fold is being circled.
const steps_cued_at_once = 6

// If that would take longer than this, only the turn's last steps are shown.
const longest_cue_ms = 1100
const ending_steps = 40

data Shot { before: Dough, step: Step, is_thump: Bool, length_ms: Size, left_ms: Size }

pub type Replay {
  pub readonly turn: Turn,
  pub readonly lasso: Lasso,
  freeze_frame: Dough,
  shots: List<Shot> = [],
  shows_only_ending: Bool = false,
  steps_cued: Size = 0,
  cued_dough: Dough,
  age_ms: Size = 0,
}

pub fn Replay.new(before: Dough, turn: Turn, after: Dough) -> Replay {
  lasso = Lasso.round(turn.steps.map(step => step.hand), 95.0 * turn.scale())
  Replay { turn, lasso, freeze_frame: after, cued_dough: before }
}

pub fn Replay.advance(edit self, ms: Size) {
  // However long the turn, the picture isn't kept standing.
  claim @age_ms == old @age_ms + ms and if @age_ms >= 1100 { @is_rewinding() }

  if @is_rewinding() { @rewind(ms) }
  @age_ms += ms
  if not @shows_only_ending and @is_behind() { @settle_for_ending() }
  for _ in 0..min(steps_cued_at_once, @steps_shown() - @steps_cued) {
    if @shows_only_ending { @cue_earlier_step() } else { @cue_next_step() }
  }
}

pub fn Replay.is_rewinding(self) -> Bool {
  @age_ms >= circling_ms and (@shows_only_ending or @steps_cued >= @turn.steps.size)
}

pub fn Replay.is_over(self) -> Bool { @is_rewinding() and @shots.is_empty() }

// How much of the lasso has been drawn, from 0 to 1.
pub fn Replay.circled(self) -> F64 { min(F64(@age_ms) / F64(circling_ms), 1.0) }

pub fn Replay.dough(self) -> Dough {
  if not @is_rewinding() { return @freeze_frame }
  shot = @shots.last() else panic("a replay that's over isn't shown")
  lead_in_ms = if shot.is_thump { swing_ms } else { 0 }
  partway(shot.before, shot.step, F64(shot.left_ms - lead_in_ms) / F64(shot.length_ms - lead_in_ms))
}

// The hand and the pestle take turns in a replay too.
pub type Player = hand(Point) | pestle(Height)

pub fn Replay.player(self) -> Player {
  if not @is_rewinding() { return :pestle(top) }
  shot = @shots.last() else return :pestle(top)
  if not shot.is_thump { return :hand(shot.step.hand) }

  // It keeps out of the way while the ring closes, and dips at the moment of the thump.
  :pestle(min((shot.left_ms - swing_ms).abs() * top / swing_ms, top))
}

// Whether, at its pace so far, the whole turn would take too long to cue.
fn Replay.is_behind(self) -> Bool {
  (cued, count) = (@steps_cued + steps_cued_at_once, @turn.steps.size)
  @age_ms >= circling_ms and cued * longest_cue_ms < count * min(@age_ms, longest_cue_ms)
}

fn Replay.settle_for_ending(edit self) {
  @shows_only_ending = true
  @shots.clear()
  @steps_cued = 0
  @cued_dough = @freeze_frame
}

fn Replay.steps_shown(self) -> Size {
  if @shows_only_ending { min(@turn.steps.size, ending_steps) } else { @turn.steps.size }
}

// Works on from the picture before the turn.
fn Replay.cue_next_step(edit self) {
  at = @steps_cued
  if @is_thump(at) or at % @spacing() == 0 { @shots.push(@shot_of(at)) }
  @cued_dough = after_step(@cued_dough, @turn.steps[at])
  @steps_cued += 1
}

// Works back from the finished picture, so the first shots that are needed are the first to be
// ready. They stray a little from the real ones, and more so the further back they go.
fn Replay.cue_earlier_step(edit self) {
  at = @turn.steps.size - 1 - @steps_cued
  for move in reverse @turn.steps[at].moves { @cued_dough = @cued_dough.after(move.reversed()) }
  @shots.insert(0, @shot_of(at))
  @steps_cued += 1
}

fn Replay.shot_of(self, at: Size) -> Shot {
  is_thump = @is_thump(at)
  length_ms = if is_thump {
    unspread_ms + swing_ms
  } else if at == 0 {
    dab_ms
  } else {
    min(stride_ms, longest_fold_ms * @spacing() / @steps_shown())
  }

  Shot { before: @cued_dough, step: @turn.steps[at], is_thump, length_ms, left_ms: length_ms }
}

fn Replay.spacing(self) -> Size { @steps_shown().ceil_div(most_shots) }

fn Replay.is_thump(self, at: Size) -> Bool { @turn.has_landed and at == @turn.steps.size - 1 }

fn Replay.rewind(edit self, ms: Size) {
  var left_ms = ms
  while @shots.pop() is some(shot) {
    if shot.left_ms > left_ms {
      @shots.push(Shot { ..shot, left_ms: shot.left_ms - left_ms })
      return
    }

    left_ms -= shot.left_ms
  }
}
