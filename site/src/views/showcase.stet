// The trophy cabinet, with its doors open.
import icons { Icon }
import uploads
import widgets/dialog
import ../cabinet
import ../dialogs
import ../rules/trophy { Trophy }
import ./niche { Niche }
import ./trophy_shot { TrophyShot }

pub view Showcase(on.close) {
  var posing: Trophy? = none

  task check_shelves { cabinet.look_again() }

  fn stop_posing() {
    @posing = none
    dialogs.clear_answer()
  }

  <dialog.Dialog class="cabinet" aria-label="The trophy cabinet" on.close={on.close()}>
    <header>
      <h2><small>"Fufu United"</small> "The trophy cabinet"</h2>
      <uploads.FileButton multiple={false} on.files={for file in value { cabinet.open_file(file) }}>
        <Icon name={icons.folder_open}/>"Open a file"
      </uploads.FileButton>
      <button autofocus on.click={on.close()}>"Play on"</button>
    </header>
    <div id="shelves" tabindex="-1">
      match cabinet.contents {
        :loading => <p class="bare">"Finding the key…"</p>
        :unavailable => <p class="bare">"This browser won't let the page read its cabinet."</p>
        :showing([]) => {
          <p class="bare">
            <strong>"No silverware yet"</strong>
            "Make a drawing, go to Trophy shot, and press “Put it in the cabinet”. "
            "Or open a file that holds a copy of a trophy."
          </p>
        }
        :showing(exhibits) => {
          <ul>
            for place, exhibit in exhibits {
              <Niche
                id={exhibit.id}
                plaque={exhibit.plaque}
                on.shot={@posing = value}
                on.keydown={walk(event, place, exhibits.size)}
              />
            }
          </ul>
        }
      }
    </div>
    <p role="status">{dialogs.answer}</p>
  </dialog.Dialog>
  if @posing is some(trophy) { <TrophyShot trophy={trophy} on.close={stop_posing()}/> }
}

// Tab stops at every button, so these keys go from one trophy to the next.
fn walk(event: KeyEvent, place: Int, count: Int) {
  if event.in_text_field or event.ctrl or event.alt or event.meta { return }
  next = match event.key {
    "ArrowLeft" => max(place - 1, 0)
    "ArrowRight" => min(place + 1, count - 1)
    "Home" => 0
    "End" => count - 1
    else => return
  }

  event.prevent_default()
  Window.focus_match("#shelves li:nth-child({next + 1}) button", 0)
}
