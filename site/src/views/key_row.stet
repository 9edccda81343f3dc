// The keys that are used now and then, which are still big enough for a knuckle.
import browser
import icons { Icon }
import widgets/shortcuts
import ../commands { Command }
import ../figures
import ../rules/forecast { Estimate }
import ../rules/inspections
import ../rules/mirror { Mirror }
import ./setup_pictures { StackPicture, StrokePicture }

pub view KeyRow(current: Mirror, estimate: Estimate?) {
  live seen = inspections.latest(current.journal.entries)

  var top_when_pressed: F64? = none
  var slack = 0.0  // Pixels left empty above the row, when the page couldn't scroll up far enough.

  fn press(command: Command) {
    @top_when_pressed = row_top()
    commands.run(command)
  }

  task drop_slack {
    restart on current

    @slack = 0.0
  }

  // A press, or the dialog that it opens, may change the height of the advice and the forecast. The
  // page scrolls to make up for that, so that a second touch on the same spot finds the same key.
  task stay_under_finger {
    run while @top_when_pressed is not none and commands.open_dialog is none

    await next_draw()
    top = @top_when_pressed.take() else return
    window.scroll_by(0, row_top() - top)
    @slack += max(0.0, top - row_top())
  }

  <div
    id="key-row"
    class="key-row"
    role="group"
    aria-label="Keys"
    tabindex="-1"
    style.margin-top="{@slack}px"
  >
    <Key
      command={:enter_depth}
      on.press={press(value)}
      detail={estimate.map(it => "Last {figures.depth(it.measured)}") else "No reading yet"}
    >
      <Icon name={icons.ruler}/>
    </Key>
    <Key
      command={:enter_pits}
      on.press={press(value)}
      detail={@seen.map(it => "{it.pits.label} at {it.grit.label}") else "Not inspected yet"}
    >
      <Icon name={icons.search}/>
    </Key>
    <Key command={:flip} on.press={press(value)} detail={current.in_use.top.label}>
      <StackPicture top={current.in_use.top}/>
    </Key>
    <Key command={:next_stroke} on.press={press(value)} detail={current.in_use.stroke.label}>
      <StrokePicture stroke={current.in_use.stroke}/>
    </Key>
    <Key
      command={:remove_tap}
      on.press={press(value)}
      detail="{current.journal.spell_count().with_noun("spell", "spells")} in all"
      disabled={current.journal.spell_count() == 0}
    >
      <Icon name={icons.undo_2}/>
    </Key>
  </div>
}

fn row_top() -> F64 { document.element("#key-row").get_bounding_client_rect().top }

view Key(command: Command, detail: Str, on.press: Command, children: view(), ...button) {
  <button
    class="plain keycap"
    aria-label={command.label}
    aria-describedby="detail-{command.name}"
    on.click={on.press(command)}
    ...
  >
    <span class="picture">children()</span>
    <shortcuts.KeyCaps keys={command.keys()}/>
    <strong>{command.label}</strong>
    <small id="detail-{command.name}">{detail}</small>
  </button>
}
