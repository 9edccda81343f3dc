// The frame of each dialog at the bench. It keeps a stray press from losing a tap, or from taking
// the keyboard or what she has typed away from her.
import browser
import widgets/dialog
import ../commands
import ./keyboard

// - `has_entry` says that she has typed something, so a press outside doesn't close the dialog.
// - `keeps_space` leaves Space to the dialog's own fields, so it counts nothing.
// - `on.spell` is sent when Space has closed the dialog and counted a spell.
pub view BenchDialog(
  has_entry: Bool = false,
  keeps_space: Bool = false,
  on.spell,
  children: view(),
  ...dialog,
) {
  // A keydown never leaves a dialog, so keyboard.press wouldn't hear Space.
  <dialog.Dialog
    class.has-entry={has_entry}
    on.close={commands.close_dialog()}
    on.keydown={if not keeps_space and keyboard.count_if_space(event) { on.spell() }}
    ...
  >
    children()
  </dialog.Dialog>
}

// A click outside a dialog goes to the dialog itself, and would close it. One that has an entry
// never hears the click.
task keep_entry_through_near_misses {
  document.on_click(event => {
    if event.target?.as<Element>()?.matches("dialog.has-entry") == true { event.stop_propagation() }
  }, capture: true)
}

const dialog_controls = "dialog :is(button, input):not(.toasts *)"

var last_focused: Element? = none

// This covers a yes-or-no question too.
task keep_focus_through_near_misses {
  document.on_focusin(event => @last_focused = event.target?.as<Element>(), capture: true)

  // The browser would move the focus to the dialog itself, where her keys do nothing. The control
  // is focused again in case Tab has left the page since.
  document.on_mousedown(event => {
    is_on_control = event.target?.as<Element>()?.closest(dialog_controls) is not none
    if is_on_control or document.query_selector("dialog") is none { return }
    event.prevent_default()
    if @last_focused is some(control) { control.focus(prevent_scroll: true) }
  }, capture: true)
}
