// The slow-motion replay of a turn that has been undone. It's only for show, since the picture has
// already gone back, so it can be cut short at any moment.
import ./dough { Dough }
import ./lasso { Lasso }
import ./pestle { Height, top }
import ./picture { after_step }
import ./point { Point }
import ./swell { partway }
import ./turn { Step, Turn }

const circling_ms = 600
const unspread_ms = 600
const swing_ms = 250
const stride_ms = 60
const longest_fold_ms = 1800
const dab_ms = 400

// A very long fold is shown by skipping some of its strides.
const most_shots = 80

// The shots are worked out a few at a time, while the fold is being circled.
const steps_cued_at_once = 6

data Shot { before: Dough, step: Step, is_thump: Bool, length_ms: Size, left_ms: Size }

pub type Replay {
  pub readonly turn: Turn,
  pub readonly lasso: Lasso,
  freeze_frame: Dough,
  shots: List<Shot> = [],
  steps_cued: Size = 0,
  cued_dough: Dough,
  age_ms: Size = 0,
}

pub fn Replay.new(before: Dough, turn: Turn, after: Dough) -> Replay {
  lasso = Lasso.round(turn.steps.map(step => step.hand), 95.0 * turn.scale())
  Replay { turn, lasso, freeze_frame: after, cued_dough: before }
}

pub fn Replay.advance(edit self, ms: Size) {
  if @is_rewinding() { @rewind(ms) }
  for _ in 0..min(steps_cued_at_once, @turn.steps.size - @steps_cued) { @cue_step() }
  @age_ms += ms
}

pub fn Replay.is_rewinding(self) -> Bool {
  @age_ms >= circling_ms and @steps_cued == @turn.steps.size
}

pub fn Replay.is_over(self) -> Bool { @is_rewinding() and @shots.is_empty() }

// How much of the lasso has been drawn, from 0 to 1.
pub fn Replay.circled(self) -> F64 { min(F64(@age_ms) / F64(circling_ms), 1.0) }

pub fn Replay.dough(self) -> Dough {
  if not @is_rewinding() { return @freeze_frame }
  shot = @shots.last() else panic("a replay that's over isn't shown")
  lead_in_ms = if shot.is_thump { swing_ms } else { 0 }
  partway(shot.before, shot.step, F64(shot.left_ms - lead_in_ms) / F64(shot.length_ms - lead_in_ms))
}

// The hand and the pestle take turns in a replay too.
pub type Player = hand(Point) | pestle(Height)

pub fn Replay.player(self) -> Player {
  if not @is_rewinding() { return :pestle(top) }
  shot = @shots.last() else return :pestle(top)
  if not shot.is_thump { return :hand(shot.step.hand) }

  // It keeps out of the way while the ring closes, and dips at the moment of the thump.
  :pestle(min((shot.left_ms - swing_ms).abs() * top / swing_ms, top))
}

fn Replay.cue_step(edit self) {
  count = @turn.steps.size
  step = @turn.steps[@steps_cued]
  is_thump = @turn.has_landed and @steps_cued == count - 1
  spacing = count.ceil_div(most_shots)
  if is_thump or @steps_cued % spacing == 0 {
    fold_ms = min(stride_ms, longest_fold_ms * spacing / count)
    length_ms = if is_thump {
      unspread_ms + swing_ms
    } else if @steps_cued == 0 {
      dab_ms
    } else {
      fold_ms
    }

    @shots.push(Shot { before: @cued_dough, step, is_thump, length_ms, left_ms: length_ms })
  }

  @cued_dough = after_step(@cued_dough, step)
  @steps_cued += 1
}

fn Replay.rewind(edit self, ms: Size) {
  var left_ms = ms
  while @shots.pop() is some(shot) {
    if shot.left_ms > left_ms {
      @shots.push(Shot { ..shot, left_ms: shot.left_ms - left_ms })
      return
    }

    left_ms -= shot.left_ms
  }
}
