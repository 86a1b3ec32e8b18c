// Listens for a steady beat in the times at which the hand goes in.

const slowest_beat_ms = 1600

// After a gap of less than this, the next press may be only a fifth of a second away.
const quick_beat_ms = 300

// A gap may differ from the one before it by this much, and still be in time.
const leeway_percent = 30

// `beat` counts the presses in a row that have been in time. It takes two to set the tempo.
pub type Rhythm { pub readonly beat: Size = 0, last_ms: Size? = none, gap_ms: Int? = none }

pub fn Rhythm.new() -> Rhythm { Rhythm {} }

pub fn Rhythm.hear(edit self, now_ms: Size) {
  gap_ms = @last_ms.map(last => now_ms - last)
  @beat = if gap_ms is some(gap) and @is_in_time(gap) { @beat + 1 } else { 0 }
  @last_ms = now_ms
  @gap_ms = gap_ms
}

pub fn Rhythm.is_quick(self) -> Bool { @beat > 0 and @gap_ms is some(gap) and gap < quick_beat_ms }

fn Rhythm.is_in_time(self, gap: Int) -> Bool {
  expected = @gap_ms else return false
  gap <= slowest_beat_ms and (gap - expected).abs() * 100 <= expected * leeway_percent
}
