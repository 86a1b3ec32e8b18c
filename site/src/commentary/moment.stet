// The things that are worth a remark.
import ../rules/game { Game }
import ../rules/point { middle }

// A big moment interrupts whatever is being said. A moment with a headline gets a caption.
pub table Moment | is_big: Bool | headline: Str         | detail: Str {
  welcome        | true         | ""                    | ""
  first_thump    | true         | "And we're off"       | "Your turn, my turn"
  ring           | false        | "Soft ring"           | "Right where your hand was"
  petal          | false        | "Petal"               | "A quick tuck, neatly answered"
  feather        | false        | "Feather"             | "The long turn, marbled all the way"
  swirl          | false        | "Wet hand"            | "No colour, all technique"
  edge           | false        | "On the line"         | "The pestle got there"
  rose           | true         | "In rhythm"           | "Keep the beat, and the rose grows"
  growing        | false        | "Rose"                | "Two more petals with every beat"
  full_bloom     | true         | "Full bloom"          | "Five beats as one"
  one_more       | true         | "One more"            | "You only had to ask"
  linger         | true         | "No hurry"            | "The pestle will wait"
  long_linger    | true         | "Still waiting"       | "And happy to"
  vigil          | true         | "Extra time"          | "As much as you need"
  close_call     | true         | "What a save"         | "The pestle pulls out of the swing"
  two_hands      | true         | "Extra hand"          | "The pestle waits for every one"
  long_rally     | true         | "What a rally"        | "Nobody wants it to end"
  rally_over     | false        | "Water break"         | "Nobody lost that rally"
  replay         | true         | ""                    | ""
  redo           | true         | "Decision overturned" | "The fold stands"
  fresh_mound    | true         | "Fresh mound"         | "Undo brings the last one back"
  substitution   | true         | "Substitution"        | "Your latest drawing comes on"
  trophy_in      | true         | "Silverware"          | "One more for the cabinet"
  trophy_on      | true         | "Substitution"        | "An old champion comes back on"
}

const full_bloom_age = 5

// What stands out about the thump that has just landed.
pub fn of_thump(game: Game) -> Moment {
  turn = game.picture.turn else return :ring
  if game.picture.tally.thumps == 1 { return :first_thump }
  if turn.rose_age() == full_bloom_age { return :full_bloom }
  if game.rally % 10 == 0 { return :long_rally }
  if turn.is_extra { return :one_more }
  match turn.shape() {
    :rose => if turn.rose_age() == 1 { :rose } else { :growing }
    :ring => if turn.hand.distance(middle) > 450.0 { :edge } else { :ring }
    :petal => :petal
    :feather => :feather
    :swirl => :swirl
  }
}
