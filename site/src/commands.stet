// What can be done at the bench. The keyboard and the keys on the screen both come through here.
import widgets/dialog
import widgets/shortcuts
import widgets/toasts
import ./presses/steady_row
import ./rules/inspections
import ./rules/journal { Entry, Event }
import ./rules/mirror { Mirror }
import ./rules/setup { Grit }
import ./screen
import ./store
import ./voice
import ./wording

pub table Command | label: Str                      | shortcut: Str {
  count_spell     | "Spell done"                    | "space"
  enter_depth     | "Enter depth"                   | "d"
  enter_pits      | "Enter pits"                    | "p"
  flip            | "Flip the pieces"               | "f"
  next_stroke     | "Change stroke"                 | "s"
  go_finer        | "Go finer, when that's advised" | "g"
  remove_tap      | "Remove last tap"               | "backspace"
  show_mirrors    | "Your mirrors"                  | "m"
  toggle_voice    | "Spoken prompts"                | "v"
  show_help       | "Help and keys"                 | "?"
}

pub fn Command.keys(self) -> shortcuts.Keys {
  shortcuts.Keys.of(@shortcut) else panic("the table has a shortcut that isn't a key")
}

pub live with_keys =
  Command.all.map(it => shortcuts.Command { id: it, label: it.label, keys: it.keys() })

pub type DialogKind = depth | pits | mirrors | help

pub var open_dialog: DialogKind? = none

live bench_id = store.on_bench?.id

// Another tab may change the mirror on the bench, and a half-entered reading isn't meant for that
// one.
task close_dialog_with_its_mirror {
  restart on @bench_id

  close_dialog()
}

fn show_dialog(kind: DialogKind) {
  steady_row.leave_key()
  @open_dialog = kind
}

pub fn close_dialog() { @open_dialog = none }

pub fn run(command: Command) {
  current = store.on_bench else return
  match command {
    :count_spell => count_spell(current.id)
    :enter_depth => show_dialog(:depth)
    :enter_pits => show_dialog(:pits)
    :flip => store.flip(current.id)
    :next_stroke => store.next_stroke(current.id)
    :go_finer => if current.outlook().advice is :go_finer(next) { change_grit(next) }
    :remove_tap => remove_last_tap(current.id)
    :show_mirrors => show_dialog(:mirrors)
    :toggle_voice => voice.toggle()
    :show_help => show_dialog(:help)
  }
}

fn count_spell(mirror_id: Str) {
  store.record_spell(mirror_id)
  if store.on_bench is some(counted) { voice.announce(wording.spoken_prompt(counted)) }
  screen.keep_awake()
}

// The log has to say what she really did, so she may go finer against advice.
pub action change_grit(grit: Grit) {
  skip if running

  current = store.on_bench else return
  has_pits = inspections.latest(current.journal.entries)?.pits is some(:few | :many)
  if has_pits and grit.is_finer_than(current.in_use.grit) {
    steady_row.leave_key()
    is_sure = await dialog.confirm(
      "The last inspection showed leftover pits",
      detail: "A finer grit takes far longer to grind them out, and may never do it.",
      accept: "Go finer anyway",
      decline: "Stay with {current.in_use.grit.label}",
      is_destructive: true,
    )
    if not is_sure { return }
  }

  store.set_grit(current.id, grit)
}

fn remove_last_tap(mirror_id: Str) {
  offer_to_put_back(mirror_id, store.remove_last_tap(mirror_id) else return)
}

pub fn remove_entry(mirror_id: Str, entry_id: Int) {
  offer_to_put_back(mirror_id, store.remove_entry(mirror_id, entry_id) else return)
}

action offer_to_put_back(mirror_id: Text, removed: Entry) {
  overlap if running

  if await toasts.show_with_button(removal_notice(removed.event), "Put it back") {
    store.restore_entry(mirror_id, removed)
  }
}

fn removal_notice(event: Event) -> Text {
  match event {
    :spell(used) => "Removed a spell from {used.grit.label}."
    :reading(_) => "Removed a depth reading."
    :inspection(_) => "Removed an inspection."
  }
}
