// A dab or a thump changes the picture at once. This lets it be seen to spread.
import ./dough { Dough }
import ./turn { Step }

pub data Swell { before: Dough, step: Step, length_ms: Size, age_ms: Size = 0 }

pub fn Swell.is_over(self) -> Bool { @age_ms >= @length_ms }

// It starts fast and settles slowly.
pub fn Swell.dough(self) -> Dough {
  partway(@before, @step, 1.0 - (1.0 - F64(@age_ms) / F64(@length_ms)).powi(3))
}

pub fn partway(before: Dough, step: Step, share: F64) -> Dough {
  if share <= 0.0 { return before }
  before.after_all(step.moves.map(move => move.part(share)))
}
