import ./point { middle }
import ./turn { Dab, Turn }

test "a swell grows from the dough before the step to the dough after it" {
  step = Turn(Dab { dye: :pepper }, middle).steps[0]
  swell = Swell { before: Dough(), step, length_ms: 100 }
  whole = Dough().after_all(step.moves)
  expect swell.dough().is_plain()
  expect 0.0 < Swell { ..swell, age_ms: 30 }.dough().area_of(:pepper) < whole.area_of(:pepper)
  expect Swell { ..swell, age_ms: 100 }.dough() == whole
}
