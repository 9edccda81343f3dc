// The keys that are used now and then, which are still big enough for a knuckle.
import icons { Icon }
import widgets/shortcuts
import ../commands { Command }
import ../figures
import ../rules/forecast { Estimate }
import ../rules/inspections
import ../rules/mirror { Mirror }
import ./setup_pictures { StackPicture, StrokePicture }

pub view KeyRow(current: Mirror, estimate: Estimate?) {
  live seen = inspections.latest(current.journal.entries)

  <div id="key-row" class="key-row" role="group" aria-label="Keys" tabindex="-1">
    <Key
      command={:enter_depth}
      detail={estimate.map(it => "Last {figures.depth(it.measured)}") else "No reading yet"}
    >
      <Icon name={icons.ruler}/>
    </Key>
    <Key
      command={:enter_pits}
      detail={@seen.map(it => "{it.pits.label} at {it.grit.label}") else "Not inspected yet"}
    >
      <Icon name={icons.search}/>
    </Key>
    <Key command={:flip} detail={current.in_use.top.label}>
      <StackPicture top={current.in_use.top}/>
    </Key>
    <Key command={:next_stroke} detail={current.in_use.stroke.label}>
      <StrokePicture stroke={current.in_use.stroke}/>
    </Key>
    <Key
      command={:remove_tap}
      detail="{current.journal.spell_count().with_noun("spell", "spells")} in all"
      disabled={current.journal.spell_count() == 0}
    >
      <Icon name={icons.undo_2}/>
    </Key>
  </div>
}

view Key(command: Command, detail: Str, children: view(), ...button) {
  <button
    class="plain keycap"
    aria-label={command.label}
    aria-describedby="detail-{command.name}"
    on.click={commands.run(command)}
    ...
  >
    <span class="picture">children()</span>
    <shortcuts.KeyCaps keys={command.keys()}/>
    <strong>{command.label}</strong>
    <small id="detail-{command.name}">{detail}</small>
  </button>
}
