// The keys that are used now and then, which are still big enough for a knuckle.
import icons { Icon }
import widgets/shortcuts
import ../commands { Command }
import ../figures
import ../presses/steady_row { SteadyRow, row_place }
import ../rules/forecast { Estimate }
import ../rules/inspections
import ../rules/mirror { Mirror }
import ./setup_pictures { StackPicture, StrokePicture }

pub view KeyRow(current: Mirror, estimate: Estimate?) {
  live seen = inspections.latest(current.journal.entries)
  live place = row_place(current, commands.open_dialog is not none)

  fn press(command: Command) {
    @place.hold()
    commands.run(command)
  }

  <SteadyRow place={@place} class="key-row" role="group" aria-label="Keys">
    <Key
      command={:enter_depth}
      on.press={press(value)}
      detail={estimate.map(it => "Last {figures.depth(it.measured)}") else "No reading yet"}
    >
      <Icon name={icons.ruler}/>
    </Key>
    <Key
      command={:enter_pits}
      on.press={press(value)}
      detail={@seen.map(it => "{it.pits.label} at {it.grit.label}") else "Not inspected yet"}
    >
      <Icon name={icons.search}/>
    </Key>
    <Key command={:flip} on.press={press(value)} detail={current.in_use.top.label}>
      <StackPicture top={current.in_use.top}/>
    </Key>
    <Key command={:next_stroke} on.press={press(value)} detail={current.in_use.stroke.label}>
      <StrokePicture stroke={current.in_use.stroke}/>
    </Key>
    <Key
      command={:remove_tap}
      on.press={press(value)}
      detail="{current.journal.spell_count().with_noun("spell", "spells")} in all"
      disabled={current.journal.spell_count() == 0}
    >
      <Icon name={icons.undo_2}/>
    </Key>
  </SteadyRow>
}

view Key(command: Command, detail: Str, on.press: Command, children: view(), ...button) {
  <button
    class="plain keycap"
    aria-label={command.label}
    aria-describedby="detail-{command.name}"
    on.click={on.press(command)}
    ...
  >
    <span class="picture">children()</span>
    <shortcuts.KeyCaps keys={command.keys()}/>
    <strong>{command.label}</strong>
    <small id="detail-{command.name}">{detail}</small>
  </button>
}
