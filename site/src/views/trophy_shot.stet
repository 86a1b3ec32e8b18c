// The presentation, where a drawing is named and saved.
import browser
import icons { Icon }
import widgets/dialog
import ../art/trophy { honours_line, paint_trophy, result_line }
import ../cabinet
import ../dialogs
import ../play
import ../rules/leftovers { Leftovers }
import ../rules/trophy as rules { Trophy, engraved, longest_name, usual_name }
import ./wipes

var name = ""

// It shows the mound, unless it's given a trophy from the cabinet.
pub view TrophyShot(on.close, trophy: Trophy? = none) {
  live title = trophy?.name else engraved(@name)
  live picture = trophy?.drawing.picture() else play.game.picture
  live tally = @picture.tally

  task develop {
    restart on @title, @picture, wipes.count

    await next_draw()
    pen = trophy_canvas()?.get_context("2d") else return
    paint_trophy(pen, @picture, @title)
  }

  fn save() {
    canvas = trophy_canvas() else return
    if await canvas.blob("image/png") is some(png) {
      Files.download(File([png], "{@title}.png", type: "image/png"))
      dialogs.say("It's on its way to your downloads. Ayekoo!")
    } else {
      dialogs.say("This browser couldn't make the picture.")
    }
  }

  <dialog.Dialog class="presentation" aria-label="The presentation" on.close={on.close()}>
    <canvas
      id="trophy"
      width="1680"
      height="2100"
      role="img"
      aria-label="{@title}. {result_line(@tally)}. {honours_line(@tally)}."
    ></canvas>
    <form on.submit={await save()}>
      <h2>"It takes two to lift it"</h2>
      <blockquote>
        "“They're each insisting that the other one holds it. I can't look, Efua.”"
        <cite>"Uncle Kojo"</cite>
      </blockquote>
      if trophy is none {
        <label>
          "Name on the cup"
          <input maxlength={longest_name} placeholder={usual_name} value={edit @name}/>
        </label>
      }
      <button class="primary" autofocus><Icon name={icons.download}/>"Save the picture"</button>
      if trophy is none {
        <button
          type="button"
          disabled={not play.has_drawing}
          on.click={cabinet.put_in(@title, Leftovers(@picture))}
        >
          <Icon name={icons.shelving_unit}/>"Put it in the cabinet"
        </button>
      }
      <button type="button" on.click={on.close()}>
        if trophy is none { "Play on" } else { "Back to the cabinet" }
      </button>
      <p role="status">{dialogs.answer}</p>
    </form>
  </dialog.Dialog>
}

fn trophy_canvas() -> HTMLCanvasElement? { document.element("canvas#trophy") }
