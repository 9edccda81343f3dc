import widgets/dialog
import widgets/shortcuts
import ../commands

pub view HelpDialog(on.close) {
  <dialog.Dialog
    aria-label="Help"
    on.close={on.close()}
    on.keydown={_ = commands.count_if_space(event)}
  >
    <div class="stack">
      <h2>"At the bench"</h2>
      <p>
        "A spell, or wet, lasts from a fresh charge of grit until it goes quiet. Put the keyboard in a clear bag, and hit the space bar after each one."
      </p>
      <p>
        "For the best forecast, enter the depth just before you change the grit, the stroke or the side."
      </p>
      <shortcuts.Sheet commands={commands.with_keys}/>
      <div class="big-buttons"><button on.click={on.close()}>"Close"</button></div>
    </div>
  </dialog.Dialog>
}
