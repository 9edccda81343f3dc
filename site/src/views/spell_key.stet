// The one big key, which shows the count for the stage in hand.
import widgets/shortcuts
import ../commands { Command }
import ../rules/mirror { Mirror }
import ../rules/rhythm

pub view SpellKey(current: Mirror) {
  live grit = current.in_use.grit
  live count = current.journal.stage_count(@grit)

  <button
    class="plain spell-key"
    aria-label={Command.count_spell.label}
    aria-describedby="stage-count"
    on.click={commands.run(:count_spell)}
  >
    <span id="stage-count">
      // A new key replays the animation, so each tap can be seen from across the bench.
      <span class="count" key={@count}>"{@count}"</span>
      <span class="stage">"{if @count == 1 { "spell" } else { "spells" }} with {@grit.label}"</span>
    </span>
    <span class="hint">
      if rhythm.ends_with_double_tap(current.journal.entries) {
        "Two taps in quick succession. A slip?"
      }
    </span>
    <span class="legend">
      {Command.count_spell.label}
      <shortcuts.KeyCaps keys={Command.count_spell.keys()}/>
    </span>
  </button>
}
