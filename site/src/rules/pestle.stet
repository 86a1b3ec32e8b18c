// The pestle and the hands that it watches for. This file alone decides when it may come down.

// The pestle touches the dough at 0, and is held ready at `top`.
pub const top = 1000
pub type Height = Int where 0 <= it <= top

// There's room for a hand under the pestle at this height.
pub const clearance = 800

// These are in heights a millisecond, so a swing takes 143 ms and a lift takes 250.
const fall_speed = 7
const lift_speed = 4

// A hurried swing takes 59 ms. Five taps a second leave 120, of which a slow frame may waste half.
const hurried_fall_speed = 17

// The pestle stays in the dough for a moment, so that the thump can be seen.
const dwell_ms = 90

// A mouse, a key and each finger are all hands, and each has its own id.
pub type Pestle {
  pub readonly hands: List<Int> = [],
  pub readonly height: Height = top,
  pub readonly is_due: Bool = false,
  is_hurried: Bool = false,
  dwell_left: Size = 0,
}
  claim @hands.is_empty() or @height >= clearance

claim 5 * clearance >= 4 * top

pub fn Pestle.new() -> Pestle { Pestle {} }

pub fn Pestle.sees_hand(self) -> Bool {
  claim result == (@hands.size > 0)

  not @hands.is_empty()
}

pub fn Pestle.is_falling(self) -> Bool {
  claim result == (@is_due and @hands.size == 0)

  @is_due and not @sees_hand()
}

// A hand goes into the bowl. If the pestle is low, it's snatched clear at once.
pub fn Pestle.hand_in(edit self, id: Int) {
  claim @hands.has(id) and every other in old @hands { @hands.has(other) }
  claim @height >= old @height and @is_due == old @is_due

  @height = max(@height, clearance)
  @dwell_left = 0
  if not @hands.has(id) { @hands.push(id) }
}

pub fn Pestle.hand_out(edit self, id: Int) {
  claim not @hands.has(id) and every other in old @hands { other == id or @hands.has(other) }
  claim @height == old @height and @is_due == old @is_due

  @hands.retain(other => other != id)
}

// Asks for one thump, which will come once the bowl is empty.
pub fn Pestle.call(edit self, is_hurried: Bool = false) {
  @is_due = true
  @is_hurried = is_hurried
}

// A pestle that's still low from its last thump would otherwise land again without a swing.
pub fn Pestle.call_from_top(edit self) {
  @height = top
  @dwell_left = 0
  @call()
}

pub fn Pestle.call_off(edit self) { @is_due = false }

// Lets time pass, and returns true if the pestle has just landed.
pub fn Pestle.swing(edit self, ms: Size) -> Bool {
  // However long a hand lingers, the pestle doesn't land, or even dip.
  claim if old @sees_hand() { not result and @height >= old @height }

  // It lands once for each call, and never unasked.
  claim if result { old @is_due and not @is_due and @height == 0 } else { @is_due == old @is_due }

  // Over an empty bowl, a pestle that's been called gets lower until it lands.
  claim if old @is_due and not old @sees_hand() and ms > 0 { result or @height < old @height }
  claim @hands == old @hands

  if not @is_falling() {
    @lift(ms)
    return false
  }

  fallen = if @is_hurried { ms * hurried_fall_speed } else { ms * fall_speed }
  @height = max(@height - fallen, 0)
  if @height > 0 { return false }
  @is_due = false
  @dwell_left = dwell_ms
  true
}

fn Pestle.lift(edit self, ms: Size) {
  dwelt = min(ms, @dwell_left)
  @dwell_left -= dwelt
  @height = min(@height + (ms - dwelt) * lift_speed, top)
}
