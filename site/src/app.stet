import widgets/dialog
import widgets/shortcuts
import widgets/toasts
import ./cabinet
import ./commands
import ./dialogs
import ./play
import ./saving
import ./sound
import ./vault
import ./views/showcase { Showcase }
import ./views/commentators { Commentators }
import ./views/double_clicks
import ./views/keys_help { KeysHelp }
import ./views/kit { Kit }
import ./views/overlay { Overlay }
import ./views/playbook { Playbook }
import ./views/stage { Stage }
import ./views/trophy_shot { TrophyShot }

// A trophy only replaces a drawing that the cabinet holds, and only leaves if the person agrees.
claim before play.bring_on(_, benched) {
  benched is not some(mound) or cabinet.make_safe(mound) returned true
}

// The same goes for a save that replaces another tab's drawing.
claim before saving.overwrite(_, benched) {
  benched is not some(drawing) or cabinet.make_safe(drawing) returned true
}

claim before vault.remove(_) { dialog.confirm returned true }

// Nothing else can write to the cabinet. Taking a lock counts as using storage, but the work that's
// done under it isn't let off.
claim never uses Storage.set_file except [
  vault.add,
  vault.rename,
  vault.remove,
  cabinet.one_tab_at_a_time,
]

// Nor is there any other way to save the mound.
claim never uses Storage.set except [
  saving.overwrite,
  sound.toggle,
  vault.add,
  vault.rename,
  vault.remove,
  cabinet.one_tab_at_a_time,
]

var listener = shortcuts.Listener()

view Page() {
  task mind_double_clicks { double_clicks.ignore_strays() }

  <main
    class="dark"
    on.keydown={
      if @listener.press(event, commands.all()) is some(command) {
        commands.run(command, event.repeat)
      }
    }
  >
    <header class="masthead">
      <p>"The Fufu Cup Final"</p>
      <h1>"Your Turn, " <em>"My Turn"</em></h1>
    </header>
    <div class="screen"><Stage/><Overlay/></div>
    <Kit/>
    <Commentators/>
    <Playbook/>
    if dialogs.showing == :trophy { <TrophyShot on.close={dialogs.close()}/> }
    if dialogs.showing == :cabinet { <Showcase on.close={dialogs.close()}/> }
    if dialogs.showing == :keys { <KeysHelp on.close={dialogs.close()}/> }
    <dialog.ConfirmDialog/>
    <toasts.ToastList/>
  </main>
}
