// Decides what the commentators say and when, so that there's time to read it.
import ../rules/game { Game }
import ./moment { Moment }
import ./script { Line, exchange_for }

const reply_ms = 1700
const exchange_ms = 5000
const caption_ms = 3200
const remarks_kept = 6
const rally_worth_noting = 4

// The commentators notice when a hand has been in the bowl for these times.
const lingering: List<(Int, Moment)> = [(4000, :linger), (12_000, :long_linger), (30_000, :vigil)]

pub data Remark { key id: Int, line: Line }
pub data Caption { moment: Moment, shown_ms: Int }

pub type Booth {
  pub readonly remarks: List<Remark> = [],
  pub readonly caption: Caption? = none,
  pub readonly tissues: Int = 0,
  reply: Line? = none,
  topic: Moment? = none,
  topic_began_ms: Int = 0,
  times_heard: Map<Moment, Size> = Map(),
  now_ms: Int = 0,
  hand_in_ms: Int = 0,
  rally: Int = 0,
}

pub fn Booth.new() -> Booth {
  var booth = Booth {}
  booth.notice(:welcome)
  booth
}

pub fn Booth.notice(edit self, moment: Moment) {
  @show_caption(moment)
  is_talking = @topic is not none and @now_ms - @topic_began_ms < exchange_ms
  if is_talking and (not moment.is_big or @topic == moment) { return }

  @say_reply()
  heard = @times_heard.get(moment) else 0
  @times_heard[moment] = heard + 1
  exchange = exchange_for(moment, heard)
  @say(exchange.opener)
  @reply = exchange.reply
  @topic = moment
  @topic_began_ms = @now_ms
}

// Lets time pass, and notices the things that happen by waiting.
pub fn Booth.watch(edit self, game: Game, ms: Size) {
  @now_ms += ms
  if @now_ms - @topic_began_ms >= reply_ms { @say_reply() }
  if @caption is some(caption) and @now_ms - caption.shown_ms >= caption_ms { @caption = none }

  before_ms = @hand_in_ms
  @hand_in_ms = if game.pestle.sees_hand() { before_ms + ms } else { 0 }
  for (mark_ms, moment) in lingering {
    if before_ms < mark_ms <= @hand_in_ms { @notice(moment) }
  }

  if game.is_resting() and @rally >= rally_worth_noting { @notice(:rally_over) }
  @rally = game.rally
}

// A caption doesn't slide in again for a repeat, and a big one gets a while to be read.
fn Booth.show_caption(edit self, moment: Moment) {
  if @caption is some(shown) {
    is_fresh = @now_ms - shown.shown_ms < caption_ms / 2
    if shown.moment == moment or (is_fresh and shown.moment.is_big and not moment.is_big) { return }
  }

  @caption = if moment.headline.is_empty() { none } else { Caption { moment, shown_ms: @now_ms } }
}

fn Booth.say_reply(edit self) {
  if @reply.take() is some(line) { @say(line) }
}

fn Booth.say(edit self, line: Line) {
  @remarks.push(Remark { id: (@remarks.last()?.id else 0) + 1, line })
  if @remarks.size > remarks_kept { _ = @remarks.remove(0) }
  if line.is_moved { @tissues += 1 }
}
