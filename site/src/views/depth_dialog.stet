// Takes a depth reading, as of now or some spells ago, from the keyboard or from a pad of big keys.
import icons { Icon }
import widgets/dialog
import widgets/toasts
import ../commands
import ../figures
import ../rules/curve { Curve }
import ../rules/forecast { Estimate }
import ../rules/mirror { Mirror }
import ../store

const pad_keys: List<Text> = ["7", "8", "9", "4", "5", "6", "1", "2", "3", "0", "."]

pub view DepthDialog(current: Mirror, estimate: Estimate?, on.close) {
  var typed = ""
  var typed_ago = "0"
  live depth = figures.read_depth(@typed)
  live spells_ago = figures.read_spells_ago(@typed_ago)
  live position: Size? = current.journal.end_of_pause(try @spells_ago)
  live is_late = @spells_ago != 0
  live estimate_then: Estimate? = if @is_late {
    current.estimate_before(try @position)
  } else {
    estimate
  }

  // The focus goes back to the field, so that Enter saves and doesn't press the same key again.
  fn set_typed(text: Str) {
    @typed = text
    Window.focus("depth")
  }

  fn save() {
    if store.record_reading(current.id, @depth else return, @spells_ago else return) { on.close() }
  }

  fn hear_tap(event: KeyEvent) {
    has_figure = @typed.bytes.any(byte => byte.is_digit()) or (@spells_ago else 0) > 0
    if commands.count_if_space(event) and has_figure {
      toasts.show("Space counted a spell. The reading wasn't saved.", kind: :warning)
    }
  }

  <dialog.Dialog aria-label="Depth reading" on.close={on.close()} on.keydown={hear_tap(event)}>
    <form on.submit={save()}>
      <hgroup>
        <h2>"How deep is the hollow?"</h2>
        <p class="muted">
          "Lay a straightedge across the whole face, and gauge the gap at the center."
        </p>
      </hgroup>
      <div class="readout">
        <input
          id="depth"
          aria-label="Depth in mm"
          inputmode="none"
          autocomplete="off"
          autofocus
          value={edit @typed}
          on.keydown={ignore_held_key(event)}
        />
        "mm"
      </div>
      <div class="ago">
        <label for="spells-ago">"Spells ago"</label>
        <input
          id="spells-ago"
          inputmode="none"
          autocomplete="off"
          aria-invalid={@position is none}
          value={edit @typed_ago}
          on.keydown={ignore_held_key(event)}
        />
      </div>
      <p class="remark" role="status">
        if @position is none {
          <span class="warning">{figures.spells_ago_hint(current.journal.spell_count())}</span>
        } else if @depth is some(microns) {
          if @estimate_then is some(expected) {
            <Comparison microns={microns} expected={expected} goal={current.goal}/>
          }
        } else if @typed.trim() is "" | "." | "," {
          if @estimate_then is some(expected) {
            which = if @is_late { "The last reading before then" } else { "The last reading" }
            "{which} was {figures.depth(expected.measured)}."
          }
        } else {
          <span class="warning">{figures.depth_hint}</span>
        }
      </p>
      <div class="pad">
        for digit in pad_keys {
          <button type="button" class="keycap" on.click={set_typed(@typed + digit)}>{digit}</button>
        }
        <button
          type="button"
          class="keycap"
          aria-label="Erase"
          on.click={set_typed(without_last_character(@typed))}
        >
          <Icon name={icons.delete}/>
        </button>
      </div>
      <div class="big-buttons">
        <button type="button" on.click={on.close()}>"Cancel"</button>
        <button class="primary" disabled={@depth is none or @position is none}>
          "Save reading"
        </button>
      </div>
    </form>
  </dialog.Dialog>
}

view Comparison(microns: Int, expected: Estimate, goal: Curve) {
  change = microns - expected.measured

  if expected.is_far_from(microns, goal) {
    <span class="warning">"That's a big jump, so check the decimal point. "</span>
  }
  if expected.spells_since > 0 {
    "{figures.change(change)} over {expected.spells_since.with_noun("spell", "spells")}."
  } else if change != 0 {
    "No spells lie between this reading and the last. If that one was wrong, remove it from the log."
  }
}

// The key that opened the dialog may still be down, and would fill the field with its letter.
fn ignore_held_key(event: KeyEvent) {
  if event.repeat and event.key.char_count() == 1 { event.prevent_default() }
}

fn without_last_character(text: Str) -> Text { text.first_bytes(max(0, text.size - 1)) }
