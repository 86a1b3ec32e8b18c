import widgets/dialog
import widgets/shortcuts
import ../commands

pub view KeysHelp(on.close) {
  <dialog.Dialog aria-label="Playing by keyboard" on.close={on.close()}>
    <header class="row">
      <h2>"Playing by keyboard"</h2>
      <button class="end" on.click={on.close()}>"Play on"</button>
    </header>
    <p>
      "Tab to the mortar, and steer with the arrow keys. Your hand is in the bowl for as long as "
      "you hold Space. In the cabinet, Left, Right, Home and End go from one trophy to another."
    </p>
    <shortcuts.Sheet commands={commands.all()}/>
  </dialog.Dialog>
}
