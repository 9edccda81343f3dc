// Decides which control the keyboard is on, where the browser's own choice would lead her astray.
import browser

// A press on anything else would move the focus to the dialog itself, where her keys do nothing.
const dialog_controls = "dialog :is(button, input):not(.toasts *)"

task ignore_near_misses {
  document.on_mousedown(event => {
    is_on_control = event.target?.as<Element>()?.closest(dialog_controls) is not none
    if document.query_selector("dialog") is not none and not is_on_control {
      event.prevent_default()
    }
  }, capture: true)
}

// Call this before opening a dialog. The browser gives the focus back when that closes, and if it
// went to a key, a second Enter would press it. The row itself takes no Enter, and Tab goes on from
// there to its keys.
pub fn leave_key() {
  if document.query_selector("#key-row") is some(row) { row.focus(prevent_scroll: true) }
}
