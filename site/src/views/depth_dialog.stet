// Takes a depth reading, as of now or some spells ago, from the keyboard or from a pad of big keys.
import browser
import icons { Icon }
import widgets/toasts
import ../commands
import ../figures
import ../presses/bench_dialog { BenchDialog }
import ../rules/curve { Curve }
import ../rules/forecast { Estimate }
import ../rules/mirror { Mirror }
import ../store

const pad_keys: List<Text> = ["7", "8", "9", "4", "5", "6", "1", "2", "3", "0", "."]

// Each name is also its field's id.
type Field = depth | spells_ago

pub view DepthDialog(current: Mirror, estimate: Estimate?) {
  var typed = ""
  var typed_ago = "0"
  var chosen = Field.depth  // The pad types into the field that last had the focus.
  live depth = figures.read_depth(@typed)
  live spells_ago = figures.read_spells_ago(@typed_ago)
  live position: Size? = current.journal.end_of_pause(try @spells_ago)
  live is_late = @spells_ago != 0
  live estimate_then: Estimate? = if @is_late {
    current.estimate_before(try @position)
  } else {
    estimate
  }

  // The focus goes back to the field, so that Enter saves and doesn't press the same key again.
  fn refocus() { Window.focus(@chosen.name) }

  fn add_key(key: Str) {
    match @chosen {
      :depth => @typed += key
      :spells_ago => @typed_ago = if @typed_ago == "0" { key } else { @typed_ago + key }
    }

    refocus()
  }

  fn erase() {
    match @chosen {
      :depth => @typed = without_last_character(@typed)
      :spells_ago => @typed_ago = without_last_character(@typed_ago)
    }

    refocus()
  }

  // These keys stop at either end, and bring a figure that was refused back into range.
  fn step_ago(step: Int) {
    most = current.journal.spell_count()
    from = min(@spells_ago else 0, most + 1)
    @typed_ago = "{(from + step).clamp(0, most)}"
    refocus()
  }

  fn save() {
    if store.record_reading(current.id, @depth else return, @spells_ago else return) {
      commands.close_dialog()
    }
  }

  fn warn_if_unsaved() {
    has_figure = @typed.bytes.any(byte => byte.is_digit()) or (@spells_ago else 0) > 0
    if has_figure {
      toasts.show("Space counted a spell. The reading wasn't saved.", kind: :warning)
    }
  }

  <BenchDialog
    aria-label="Depth reading"
    has_entry={not @typed.is_blank() or @is_late}
    on.spell={warn_if_unsaved()}
  >
    <form on.submit={save()}>
      <hgroup>
        <h2>"How deep is the hollow?"</h2>
        <p class="muted">
          "Lay a straightedge across the whole face, and gauge the gap at the center."
        </p>
      </hgroup>
      <div class="readout">
        <input
          id="depth"
          aria-label="Depth in mm"
          inputmode="none"
          autocomplete="off"
          autofocus
          value={edit @typed}
          on.focus={@chosen = :depth}
          on.keydown={ignore_held_key(event)}
        />
        "mm"
      </div>
      <div class="ago">
        <label for="spells_ago">"Spells ago"</label>
        <StepKey aria-label="One spell fewer" on.click={step_ago(-1)}>
          <Icon name={icons.minus}/>
        </StepKey>
        <input
          id="spells_ago"
          inputmode="none"
          autocomplete="off"
          aria-invalid={@position is none}
          value={edit @typed_ago}
          on.focus={@chosen = :spells_ago}
          on.click={if @typed_ago == "0" { select_field(event) }}
          on.keydown={ignore_held_key(event)}
        />
        <StepKey aria-label="One spell more" on.click={step_ago(1)}>
          <Icon name={icons.plus}/>
        </StepKey>
      </div>
      <p class="remark" role="status">
        if @position is none {
          <span class="warning">{figures.spells_ago_hint(current.journal.spell_count())}</span>
        } else if @depth is some(microns) {
          if @estimate_then is some(expected) {
            <Comparison
              microns={microns}
              expected={expected}
              goal={current.goal}
              is_late={@is_late}
            />
          }
        } else if @typed.trim() is "" | "." | "," {
          if @estimate_then is some(expected) {
            which = if @is_late { "The last reading before then" } else { "The last reading" }
            "{which} was {figures.depth(expected.measured)}."
          }
        } else {
          <span class="warning">{figures.depth_hint}</span>
        }
      </p>
      <div class="pad">
        for digit in pad_keys {
          <button type="button" class="keycap" on.click={add_key(digit)}>{digit}</button>
        }
        <button type="button" class="keycap" aria-label="Erase" on.click={erase()}>
          <Icon name={icons.delete}/>
        </button>
      </div>
      <div class="big-buttons">
        <button type="button" on.click={commands.close_dialog()}>"Cancel"</button>
        <button class="primary" disabled={@depth is none or @position is none}>
          "Save reading"
        </button>
      </div>
    </form>
  </BenchDialog>
}

// Tab passes over it, and so goes straight from the depth to "Spells ago".
view StepKey(children: view(), ...button) {
  <button type="button" class="keycap" tabindex="-1" ...>children()</button>
}

view Comparison(microns: Int, expected: Estimate, goal: Curve, is_late: Bool) {
  change = microns - expected.measured

  if expected.is_far_from(microns, goal) {
    <span class="warning">"That's a big jump, so check the decimal point. "</span>
  }
  if not expected.since.is_empty() {
    "{figures.change(change)} over {expected.since.size.with_noun("spell", "spells")}."
  } else if change != 0 {
    other = if is_late { "the one before" } else { "the last" }
    "No spells lie between this reading and {other}. If that one was wrong, remove it from the log."
  }
}

// The key that opened the dialog may still be down, and would fill the field with its letter.
fn ignore_held_key(event: KeyEvent) {
  if event.repeat and event.key.char_count() == 1 { event.prevent_default() }
}

// A click may leave the caret before the 0, where typing 5 would make it 50.
fn select_field(event: PointerEvent) {
  if browser.event_of(event.handle)?.target?.as<HTMLInputElement>() is some(field) {
    field.select()
  }
}

fn without_last_character(text: Str) -> Text { text.first_bytes(max(0, text.size - 1)) }
