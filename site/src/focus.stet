// Keeps a second Enter from pressing a key.
import browser

// Call this before opening a dialog. The browser gives the focus back when that closes, and if it
// went to a key, a second Enter would press it. The row itself takes no Enter, and Tab goes on from
// there to its keys.
pub fn leave_key() {
  if document.query_selector("#key-row") is some(row) { row.focus(prevent_scroll: true) }
}
