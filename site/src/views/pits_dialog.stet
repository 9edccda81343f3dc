// Takes an inspection, as a choice among three views through a magnifier.
import widgets/shortcuts
import ../commands
import ../presses/bench_dialog { BenchDialog }
import ../rules/journal { Inspection, Pits }
import ../rules/mirror { Mirror }
import ../store
import ./speckle

const choices = [
  shortcuts.Command { id: Pits.clean, label: "The same all over, right to the edge", keys: "1" },
  shortcuts.Command { id: Pits.few, label: "The odd one is larger than the rest", keys: "2" },
  shortcuts.Command { id: Pits.many, label: "Large ones wherever you look", keys: "3" },
]

table pits_drawn(pits: Pits) -> Int {
  :clean => 0
  :few   => 3
  :many  => 18
}

pub view PitsDialog(current: Mirror) {
  var listener = shortcuts.Listener()

  fn save(pits: Pits) {
    store.record_inspection(current.id, Inspection { grit: current.in_use.grit, pits })
    commands.close_dialog()
  }

  <BenchDialog aria-label="Inspection">
    <div
      class="stack"
      tabindex="-1"
      on.keydown={if @listener.press(event, choices) is some(pits) { save(pits) }}
    >
      <hgroup>
        <h2>"What's under the magnifier?"</h2>
        <p class="muted">
          "Rinse and dry the glass. Look for pits that are too large for {current.in_use.grit.label} to have made."
        </p>
      </hgroup>
      for choice in choices key choice.keys {
        <button class="plain keycap" aria-label={choice.id.label} on.click={save(choice.id)}>
          <Loupe pits={choice.id}/>
          <span><strong>{choice.id.label}</strong><small>{choice.label}</small></span>
          <shortcuts.KeyCaps keys={choice.keys}/>
        </button>
      }
      // The focus starts here, so that a stray Enter can't pass the glass as clean.
      <div class="big-buttons">
        <button autofocus on.click={commands.close_dialog()}>"Cancel"</button>
      </div>
    </div>
  </BenchDialog>
}

view Loupe(pits: Pits) {
  <svg viewBox="-50 -50 100 100" aria-hidden="true">
    <circle r="47"/>
    <path class="ground" d={speckle.dots(900, 44.0)}/>
    <path class="pits" d={speckle.dots(pits_drawn(pits), 38.0)}/>
  </svg>
}
