// Takes a depth reading, as of now or some spells ago, from the keyboard or from a pad of big keys.
import browser
import icons { Icon }
import widgets/toasts
import ../commands
import ../figures
import ../presses/bench_dialog { BenchDialog }
import ../rules/curve { Curve }
import ../rules/forecast { Estimate }
import ../rules/mirror { Mirror }
import ../store
import ../typed_reading { TypedReading }

const pad_keys: List<Text> = ["7", "8", "9", "4", "5", "6", "1", "2", "3", "0", "."]

pub view DepthDialog(current: Mirror, estimate: Estimate?) {
  var typed = TypedReading {}
  live spells_ago = @typed.spells_ago()

  // Where the reading will stand in the log. It's none while "Spells ago" is refused.
  live position: Size? = current.journal.end_of_pause(try @spells_ago)
  live is_late = @typed.is_late()
  live estimate_then: Estimate? = if @is_late {
    current.estimate_before(try @position)
  } else {
    estimate
  }

  fn save() {
    if store.record_reading(current.id, @typed.depth() else return, @spells_ago else return) {
      commands.close_dialog()
    }
  }

  fn warn_if_unsaved() {
    if @typed.has_figure() {
      toasts.show("Space counted a spell. The reading wasn't saved.", kind: :warning)
    }
  }

  <BenchDialog
    aria-label="Depth reading"
    has_entry={@typed.has_entry()}
    on.spell={warn_if_unsaved()}
  >
    <form on.submit={save()}>
      <hgroup>
        <h2>"How deep is the hollow?"</h2>
        <p class="muted">
          "Lay a straightedge across the whole face, and gauge the gap at the center."
        </p>
      </hgroup>
      <DepthField typed={edit @typed}/>
      <SpellsAgoField typed={edit @typed} current={current} is_ago_refused={@position is none}/>
      <Remark
        typed={@typed}
        current={current}
        is_ago_refused={@position is none}
        estimate_then={@estimate_then}
      />
      <Pad typed={edit @typed}/>
      <div class="big-buttons">
        <button type="button" on.click={commands.close_dialog()}>"Cancel"</button>
        <button class="primary" disabled={@typed.depth() is none or @position is none}>
          "Save reading"
        </button>
      </div>
    </form>
  </BenchDialog>
}

view DepthField(edit typed: TypedReading) {
  <div class="readout">
    <input
      id="depth"
      aria-label="Depth in mm"
      inputmode="none"
      autocomplete="off"
      autofocus
      value={edit @typed.depth_text}
      on.focus={@typed.chosen = :depth}
      on.keydown={ignore_held_key(event)}
    />
    "mm"
  </div>
}

view SpellsAgoField(edit typed: TypedReading, current: Mirror, is_ago_refused: Bool) {
  fn step(change: Int) {
    @typed.step_spells_ago(change, current.journal.spell_count())
    refocus(@typed)
  }

  <div class="ago">
    <label for="spells_ago">"Spells ago"</label>
    <StepKey aria-label="One spell fewer" on.click={step(-1)}><Icon name={icons.minus}/></StepKey>
    <input
      id="spells_ago"
      inputmode="none"
      autocomplete="off"
      aria-invalid={is_ago_refused}
      value={edit @typed.spells_ago_text}
      on.focus={@typed.chosen = :spells_ago}
      on.click={if @typed.spells_ago_text == "0" { select_field(event) }}
      on.keydown={ignore_held_key(event)}
    />
    <StepKey aria-label="One spell more" on.click={step(1)}><Icon name={icons.plus}/></StepKey>
  </div>
}

// Tab passes over it, and so goes straight from the depth to "Spells ago".
view StepKey(children: view(), ...button) {
  <button type="button" class="keycap" tabindex="-1" ...>children()</button>
}

view Remark(typed: TypedReading, current: Mirror, is_ago_refused: Bool, estimate_then: Estimate?) {
  <p class="remark" role="status">
    if is_ago_refused {
      <span class="warning">{figures.spells_ago_hint(current.journal.spell_count())}</span>
    } else if typed.depth() is some(microns) {
      if estimate_then is some(expected) {
        <Comparison
          microns={microns}
          expected={expected}
          goal={current.goal}
          is_late={typed.is_late()}
        />
      }
    } else if typed.depth_text.trim() is "" | "." | "," {
      if estimate_then is some(expected) {
        which = if typed.is_late() { "The last reading before then" } else { "The last reading" }
        "{which} was {figures.depth(expected.measured)}."
      }
    } else {
      <span class="warning">{figures.depth_hint}</span>
    }
  </p>
}

view Comparison(microns: Int, expected: Estimate, goal: Curve, is_late: Bool) {
  change = microns - expected.measured

  if expected.is_far_from(microns, goal) {
    <span class="warning">"That's a big jump, so check the decimal point. "</span>
  }
  if not expected.since.is_empty() {
    "{figures.change(change)} over {expected.since.size.with_noun("spell", "spells")}."
  } else if change != 0 {
    other = if is_late { "the one before" } else { "the last" }
    "No spells lie between this reading and {other}. If that one was wrong, remove it from the log."
  }
}

view Pad(edit typed: TypedReading) {
  fn add_key(key: Str) {
    @typed.add_key(key)
    refocus(@typed)
  }

  fn erase() {
    @typed.erase()
    refocus(@typed)
  }

  <div class="pad">
    for digit in pad_keys {
      <button type="button" class="keycap" on.click={add_key(digit)}>{digit}</button>
    }
    <button type="button" class="keycap" aria-label="Erase" on.click={erase()}>
      <Icon name={icons.delete}/>
    </button>
  </div>
}

// The focus goes back to the field, so that Enter saves and doesn't press the same key again.
fn refocus(typed: TypedReading) { Window.focus(typed.chosen.name) }

// The key that opened the dialog may still be down, and would fill the field with its letter.
fn ignore_held_key(event: KeyEvent) {
  if event.repeat and event.key.char_count() == 1 { event.prevent_default() }
}

// A click may leave the caret before the 0, where typing 5 would make it 50.
fn select_field(event: PointerEvent) {
  if browser.event_of(event.handle)?.target?.as<HTMLInputElement>() is some(field) {
    field.select()
  }
}
