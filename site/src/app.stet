import widgets/dialog
import widgets/shortcuts
import widgets/toasts
import ./commands
import ./views/showcase { Showcase }
import ./views/commentators { Commentators }
import ./views/keys_help { KeysHelp }
import ./views/kit { Kit }
import ./views/overlay { Overlay }
import ./views/playbook { Playbook }
import ./views/stage { Stage }
import ./views/trophy_shot { TrophyShot }

var listener = shortcuts.Listener()

view Page() {
  <main
    class="dark"
    on.keydown={
      if @listener.press(event, commands.all()) is some(command) { commands.run(command) }
    }
  >
    <header class="masthead">
      <p>"The Fufu Cup Final"</p>
      <h1>"Your Turn, " <em>"My Turn"</em></h1>
    </header>
    <div class="screen"><Stage/><Overlay/></div>
    <Kit/>
    <Commentators/>
    <Playbook/>
    if commands.open_dialog == :trophy { <TrophyShot on.close={commands.close_dialog()}/> }
    if commands.open_dialog == :cabinet { <Showcase on.close={commands.close_dialog()}/> }
    if commands.open_dialog == :keys { <KeysHelp on.close={commands.close_dialog()}/> }
    <dialog.ConfirmDialog/>
    <toasts.ToastList/>
  </main>
}
