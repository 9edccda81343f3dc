import widgets/shortcuts
import ../commands
import ../presses/bench_dialog { BenchDialog }

pub view HelpDialog() {
  <BenchDialog aria-label="Help">
    <div class="stack">
      <h2>"At the bench"</h2>
      <p>
        "A spell, or wet, lasts from a fresh charge of grit until it goes quiet. Put the keyboard in a clear bag, and hit the space bar after each one."
      </p>
      <p>
        "For the best forecast, enter the depth just before you change the grit, the stroke or the side."
      </p>
      <shortcuts.Sheet commands={commands.with_keys}/>
      <div class="big-buttons"><button on.click={commands.close_dialog()}>"Close"</button></div>
    </div>
  </BenchDialog>
}
