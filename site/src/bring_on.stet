// Bring it on: the mound's drawing goes on the bench, and a trophy takes its place.
import ./cabinet { storage_trouble }
import ./dialogs { clear_answer, warn }
import ./play
import ./rules/bench
import ./saving

pub action trophy(id: Text) {
  skip if running

  clear_answer()

  // A thump may land just after the cabinet has opened.
  await until not play.game.pestle.is_due
  await cabinet.one_tab_at_a_time(() => await bench_and_swap(id))
}

fn bench_and_swap(id: Str) {
  drawing = await cabinet.read_drawing(id) else return

  // If a turn is begun meanwhile, the trophy stays where it is. If another tab changes the mound,
  // that drawing has to be benched too.
  while not play.game.pestle.sees_hand() and not play.game.pestle.is_due {
    benched = bench.to_bench(play.game)
    if benched is some(mound) and not await cabinet.make_safe(mound) {
      return warn("The mound couldn't be put in the cabinet, so nothing came on. {storage_trouble}")
    }

    if play.bring_on(drawing, benched) {
      saving.save()
      play.announce(:trophy_on)
      return dialogs.close()
    }
  }
}
