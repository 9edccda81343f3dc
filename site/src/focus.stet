// Keeps a stray press from taking the keyboard, or what she has typed, away from her.
import browser

const dialog_controls = "dialog :is(button, input):not(.toasts *)"

var last_focused: Element? = none

task ignore_near_misses {
  document.on_focusin(event => @last_focused = event.target?.as<Element>(), capture: true)

  // The browser would move the focus to the dialog itself, where her keys do nothing. The control
  // is focused again in case Tab has left the page since.
  document.on_mousedown(event => {
    is_on_control = event.target?.as<Element>()?.closest(dialog_controls) is not none
    if is_on_control or document.query_selector("dialog") is none { return }
    event.prevent_default()
    if @last_focused is some(control) { control.focus(prevent_scroll: true) }
  }, capture: true)

  // A click outside a dialog goes to the dialog itself, and would close it. One that holds
  // something she has typed says so by this class, and never hears the click.
  document.on_click(event => {
    if event.target?.as<Element>()?.matches("dialog.has-entry") == true { event.stop_propagation() }
  }, capture: true)
}

// Call this before opening a dialog. The browser gives the focus back when that closes, and if it
// went to a key, a second Enter would press it. The row itself takes no Enter, and Tab goes on from
// there to its keys.
pub fn leave_key() {
  if document.query_selector("#key-row") is some(row) { row.focus(prevent_scroll: true) }
}
