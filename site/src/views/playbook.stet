// Shows how to make each shape, and counts those that have been made.
import browser
import ../art/bowl { paint_dough }
import ../art/pen { start_over }
import ../play
import ../rules/set_piece { SetPiece }
import ./wipes

pub view Playbook() {
  <section class="playbook">
    <h2>"The playbook"</h2>
    <ul>
      for piece in SetPiece.all {
        count = piece.count_in(play.game.picture.tally)
        <li class.scored={count > 0}>
          <canvas
            key={wipes.count}
            width="240"
            height="240"
            aria-hidden="true"
            on.mount={paint_sample(element, piece)}
          ></canvas>
          <b>{count.with_noun(piece.noun, piece.plural)}</b>
          <span>{piece.how}</span>
        </li>
      }
    </ul>
  </section>
}

fn paint_sample(canvas: HTMLCanvasElement, piece: SetPiece) {
  pen = canvas.get_context("2d") else return
  start_over(pen, piece.span)
  paint_dough(pen, piece.picture().dough)
}
