// The frame of the row of keys. It keeps a second touch on the same spot, or a second Enter after a
// dialog, from pressing the wrong key.
import browser
import ../rules/mirror { Mirror }

const row_id = "key-row"

pub view SteadyRow(place: row_place, children: view(), ...div) {
  <div id={row_id} tabindex="-1" style.margin-top="{place.slack}px" ...>children()</div>
}

// Call this before opening a dialog. The browser gives the focus back when that closes, and if it
// went to a key, a second Enter would press it. The row itself takes no Enter, and Tab goes on from
// there to its keys.
pub fn leave_key() {
  if document.query_selector("#{row_id}") is some(row) { row.focus(prevent_scroll: true) }
}

// Where the row is on the screen. A press, or the dialog that it opens, may change the height of
// the advice and the forecast above it. The page scrolls to make up for that.
pub helper row_place(current: Mirror, is_dialog_open: Bool) {
  var top_when_pressed: F64? = none

  // Pixels left empty above the row, when the page couldn't scroll up far enough.
  pub var slack = 0.0

  // Call this just before doing what a key of the row asks for.
  pub fn hold() { @top_when_pressed = row_top() }

  task drop_slack {
    restart on current

    @slack = 0.0
  }

  task stay_under_finger {
    run while @top_when_pressed is not none and not is_dialog_open

    await next_draw()
    top = @top_when_pressed.take() else return
    window.scroll_by(0, row_top() - top)
    @slack += max(0.0, top - row_top())
  }
}

fn row_top() -> F64 { document.element("#{row_id}").get_bounding_client_rect().top }
